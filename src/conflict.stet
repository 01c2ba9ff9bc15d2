// What undo had to leave as it was, and why.
import ./content { SessionId }
import ./range { Range }
import ./tree { Obstacle }

pub type Reason =
  | overwritten(by: SessionId)
  // The session added these bytes, and removing them would cut off or shift someone else's.
  | other_bytes_follow
  | moved(by: SessionId)
  // The file or folder has been removed, and this undo couldn't bring it back.
  | gone
  // The session created the file, and another has written to it.
  | holds_other_work
  | blocked(Obstacle)

// `number` is the change's. A conflict with no range is about a name.
pub data Conflict { number: u32, range: Range? = none, reason: Reason }

// Appends a conflict, or extends the last one if this continues it.
pub fn add(edit conflicts: List<Conflict>, next: Conflict) {
  if edit conflicts.last() is some(last)
      and last.number == next.number
      and last.reason == next.reason
      and last.range is some(before)
      and next.range is some(after)
      and before.end == after.start {
    last.range = Range { start: before.start, end: after.end }
  } else {
    conflicts.push(next)
  }
}
