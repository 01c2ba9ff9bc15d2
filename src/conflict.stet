// What undo had to leave as it was, and why.
import ./content { SessionId }
import ./range { Range, include }
import ./tree { Obstacle }

pub type Reason =
  | overwritten(by: SessionId)
  // The session added these bytes, and removing them would cut off or shift someone else's.
  | other_bytes_follow
  | moved(by: SessionId)
  // The file or folder has been removed, and this undo couldn't bring it back.
  | gone
  // The session created the file, and another has written to it.
  | holds_other_work
  | blocked(Obstacle)

// `number` is the change's. A conflict with no range is about a name.
pub data Conflict { number: u32, range: Range? = none, reason: Reason }

pub spec fn lists(conflicts: [Conflict], number: u32) -> Bool {
  any conflict in conflicts { conflict.number == number }
}

pub spec fn Conflict.is_about(self, number: u32, offset: Int) -> Bool {
  @number == number and @range is some(range) and range.has(offset)
}

// Whether this byte of this write is listed.
pub spec fn lists_byte(conflicts: [Conflict], number: u32, offset: Int) -> Bool {
  any conflict in conflicts { conflict.is_about(number, offset) }
}

// Whether each byte that was listed `before` still is.
pub spec fn keep_listing(conflicts: [Conflict], before: [Conflict]) -> Bool {
  every number: u32, offset: Size {
    if lists_byte(before, number, offset) { lists_byte(conflicts, number, offset) }
  }
}

// Appends a conflict, or extends the last one if this continues it.
pub fn add(edit conflicts: List<Conflict>, next: Conflict) {
  claim every number: u32, offset: Size {
    lists_byte(conflicts, number, offset)
      == (lists_byte(old conflicts, number, offset) or next.is_about(number, offset))
  }

  if edit conflicts.last() is some(last)
      and last.number == next.number
      and last.reason == next.reason
      and last.range is some(before)
      and next.range is some(after)
      and before.end == after.start {
    last.range = Range { start: before.start, end: after.end }
  } else {
    conflicts.push(next)
  }
}

// Lists these parts of one write.
pub fn add_each(edit conflicts: List<Conflict>, number: u32, parts: [Range], reason: Reason) {
  claim keep_listing(conflicts, old conflicts)
  claim every offset: Size {
    if include(parts, offset) { lists_byte(conflicts, number, offset) }
  }

  for range in parts { add(edit conflicts, Conflict { number, range, reason }) }
}
