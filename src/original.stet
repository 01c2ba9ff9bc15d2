// Pieces together what one file held before a session changed it. Like undo, it only works on
// extent maps, so none of the file's data is read or copied.
import ./change { Change }
import ./content { Cell, Content, Extent, Stamp }

// The file had `size` bytes. Those that are absent from `content` are lost.
pub data Original { size: Size, content: Content, is_exact: Bool }

// `changes` are the session's writes to the file and its removals of it, oldest first. `now` is
// empty if the file is gone.
pub fn piece_together(changes: [Change], now: Content, has_expired: Bool) -> Original {
  require changes.size > 0

  first = changes[0]
  content = laid_over(first_displaced(changes), without_gaps(now, first.stamp))
  known_size = size_before(first)

  // If an older record doesn't tell, the file ends at the last byte that could have been in it.
  size = known_size else content.end_of_data_before(first_past_end(first) else content.size())
  is_exact = not has_expired and known_size is not none and displaces_all(first, size)
  Original { size, content, is_exact }
}

pub fn Original.lost_bytes(self) -> Int {
  @content.extents(0, @size)
    .filter(extent => not extent.cell.source.is_present())
    .sum(extent => extent.range.size())
}

// The file's size just before a change, if the change's record can tell.
fn size_before(change: Change) -> Size? {
  if change.effect is :removed(node) { return node.content?.size() }
  if change.old_size is some(size) { return size }

  // An older record only shows it if the write began inside the file, or at 0, and ran past its
  // end.
  end = try first_past_end(change)
  if end == 0 or change.displaced_extents()[0].range.start < end { end } else { none }
}

// The first offset that a write found to be past the end of the file.
fn first_past_end(change: Change) -> Size? {
  :wrote(displaced) = change.effect else return none
  displaced.first_where(extent => extent.cell.source is :absent)?.range.start
}

fn displaces_all(change: Change, size: Size) -> Bool {
  :wrote(displaced) = change.effect else return true
  size == 0
    or (displaced.first()?.range.start == 0 and (displaced.last()?.range.end else 0) >= size)
}

// Each byte that the changes touched, as the oldest to touch it found it. Merging halves keeps this
// fast for a file that has been patched many times, in whatever order.
fn first_displaced(changes: [Change]) -> Content {
  require changes.size > 0

  if changes.size == 1 { return displaced_by(changes[0]) }
  middle = changes.size / 2
  laid_over(first_displaced(changes[..middle]), first_displaced(changes[middle..]))
}

// Stamps each byte that a change touched. One that was past the file's end stays absent.
fn displaced_by(change: Change) -> Content {
  if change.effect is :removed(node) and node.content is some(file) {
    return without_gaps(file, change.stamp)
  }

  var found = Content.new()
  for extent in change.displaced_extents() {
    source = if extent.cell.source is :hole { :zeros } else { extent.cell.source }
    found.paint(Extent { ..extent, cell: Cell { stamp: change.stamp, source } })
  }

  found
}

// Stamps each byte of a file, and nothing past its end. Its gaps become zeros, as they aren't lost.
fn without_gaps(file: Content, stamp: Stamp) -> Content {
  var filled = Content.new()
  for extent in file.extents(0, file.size()) {
    filled.paint(Extent { ..extent, cell: Cell { stamp, source: extent.cell.source.or_zeros() } })
  }

  filled
}

// Takes each byte from `top` if it has a stamp there, and otherwise from `bottom`.
fn laid_over(top: Content, bottom: Content) -> Content {
  var merged = Content.new()
  for extent in top.extents(0, max(top.reach(), bottom.reach())) {
    if extent.cell.stamp is not none {
      merged.paint(extent)
    } else {
      for below in bottom.extents(extent.range.start, extent.range.end) { merged.paint(below) }
    }
  }

  merged
}
