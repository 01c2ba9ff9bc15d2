// Pieces together what one file held before a session changed it. Like undo, it only works on
// extent maps, so none of the file's data is read or copied.
import ./change { Change }
import ./content { Cell, Content, Extent, Source, Stamp, covers, untouched }
import ./stamps

// The file had `size` bytes. Those that are absent from `content` are lost.
pub data Original { size: Size, content: Content, is_exact: Bool }

// Whether it's the file that this change was made to, byte for byte and in length, with none lost.
pub spec fn Original.is_file_before(self, change: Change) -> Bool {
  every file: Content {
    if stamps.was_made_to(change, file) {
      @size == file.size() and every offset in 0..@size {
        @content.cell_at(offset).source == file.cell_at(offset).source.or_zeros()
      }
    }
  }
}

spec fn touches(change: Change, offset: Int) -> Bool {
  match change.effect {
    :wrote(displaced) => covers(displaced, offset)
    :removed(node) => node.content is some(file) and offset < file.size()
    :created | :moved(_) => false
  }
}

// Whether this is the byte that the change found. It's only absent if it was past the file's end.
spec fn has_found(change: Change, offset: Int, source: Source) -> Bool {
  match change.effect {
    :wrote(displaced) => any extent in displaced {
      extent.range.has(offset)
        and source
          == if extent.cell.source is :absent { :absent } else { extent.cell.source.or_zeros() }
    }
    :removed(node) =>
      node.content is some(file) and source == file.cell_at(offset).source.or_zeros()
    :created | :moved(_) => false
  }
}

spec fn are_touching(changes: [Change], offset: Int) -> Bool {
  any change in changes { touches(change, offset) }
}

// Whether this is the byte that the first of the changes to touch it found.
spec fn is_first_found(changes: [Change], offset: Int, source: Source) -> Bool {
  any index, change in changes {
    touches(change, offset)
      and has_found(change, offset, source)
      and every older in 0..index { not touches(changes[older], offset) }
  }
}

// `changes` are the session's writes to the file and its removals of it, oldest first. `now` is
// empty if the file is gone.
pub fn piece_together(changes: [Change], now: Content, has_expired: Bool) -> Original {
  require changes.size > 0
  claim if result.is_exact { not has_expired and result.is_file_before(changes[0]) }
  claim every file: Content {
    if stamps.was_made_to(changes[0], file) {
      covers_all = every offset in 0..file.size() { touches(changes[0], offset) }
      result.size == file.size() and result.is_exact == (covers_all and not has_expired)
    }
  }

  claim every offset: Size {
    source = result.content.cell_at(offset).source
    if are_touching(changes, offset) {
      is_first_found(changes, offset, source)
    } else {
      source == if offset < now.size() { now.cell_at(offset).source.or_zeros() } else { :absent }
    }
  }

  first = changes[0]
  content = laid_over(first_displaced(changes), without_holes(now, first.stamp))
  known_size = size_before(first)

  // If an older record doesn't tell, the file ends at the last byte that could have been in it.
  size = known_size else content.end_of_data_before(first_past_end(first) else content.size())
  is_exact = not has_expired and known_size is not none and displaces_all(first, size)
  Original { size, content, is_exact }
}

pub fn Original.lost_bytes(self) -> Int {
  @content.extents(0, @size)
    .filter(extent => not extent.cell.source.is_present())
    .sum(extent => extent.range.size())
}

// The file's size just before a change, if the change's record can tell.
fn size_before(change: Change) -> Size? {
  if change.effect is :removed(node) { return node.content?.size() }
  if change.old_size is some(size) { return size }

  // An older record only shows it if the write began inside the file, or at 0, and ran past its
  // end.
  end = try first_past_end(change)
  if end == 0 or change.displaced_extents()[0].range.start < end { end } else { none }
}

// The first offset that a write found to be past the end of the file.
fn first_past_end(change: Change) -> Size? {
  :wrote(displaced) = change.effect else return none
  displaced.first_where(extent => extent.cell.source is :absent)?.range.start
}

fn displaces_all(change: Change, size: Size) -> Bool {
  :wrote(displaced) = change.effect else return true
  size == 0
    or (displaced.first()?.range.start == 0 and (displaced.last()?.range.end else 0) >= size)
}

// Each byte that the changes touched, as the oldest to touch it found it. Merging halves keeps this
// fast for a file that has been patched many times, in whatever order.
fn first_displaced(changes: [Change]) -> Content {
  require changes.size > 0
  claim every offset: Size {
    cell = result.cell_at(offset)
    (cell.stamp is not none) == are_touching(changes, offset)
      and (cell.stamp is none or is_first_found(changes, offset, cell.source))
  }

  if changes.size == 1 { return displaced_by(changes[0]) }
  middle = changes.size / 2
  laid_over(first_displaced(changes[..middle]), first_displaced(changes[middle..]))
}

// Stamps each byte that a change touched. One that was past the file's end stays absent.
fn displaced_by(change: Change) -> Content {
  claim every offset: Size {
    cell = result.cell_at(offset)
    (cell.stamp is not none) == touches(change, offset)
      and (cell.stamp is none or has_found(change, offset, cell.source))
  }

  if change.effect is :removed(node) and node.content is some(file) {
    return without_holes(file, change.stamp)
  }

  var found = Content.new()
  for extent in change.displaced_extents() {
    source = if extent.cell.source is :hole | :kept_hole { :zeros } else { extent.cell.source }
    found.paint(Extent { ..extent, cell: Cell { stamp: change.stamp, source } })
  }

  found
}

// Stamps each byte of a file, and nothing past its end. Its holes aren't lost, so they're zeros.
fn without_holes(file: Content, stamp: Stamp) -> Content {
  claim every offset: Size {
    cell = Cell { stamp, source: file.cell_at(offset).source.or_zeros() }
    result.cell_at(offset) == if offset < file.size() { cell } else { untouched }
  }

  var filled = Content.new()
  extents = file.extents(0, file.size())
  for index, extent in extents {
    invariant every offset: Size {
      cell = Cell { stamp, source: file.cell_at(offset).source.or_zeros() }
      filled.cell_at(offset) == if covers(extents[..index], offset) { cell } else { untouched }
    }

    filled.paint(Extent { ..extent, cell: Cell { stamp, source: extent.cell.source.or_zeros() } })
  }

  filled
}

spec fn uppermost(top: Content, bottom: Content, offset: Int) -> Cell {
  if top.cell_at(offset).stamp is none { bottom.cell_at(offset) } else { top.cell_at(offset) }
}

// Takes each byte from `top` if it has a stamp there, and otherwise from `bottom`.
fn laid_over(top: Content, bottom: Content) -> Content {
  claim every offset: Size {
    cell = uppermost(top, bottom, offset)
    result.cell_at(offset) == cell or (cell.stamp is none and result.cell_at(offset) == untouched)
  }

  var merged = Content.new()
  extents = top.extents(0, max(top.reach(), bottom.reach()))
  for index, extent in extents {
    invariant every offset: Size {
      merged.cell_at(offset)
        == if covers(extents[..index], offset) { uppermost(top, bottom, offset) } else { untouched }
    }

    if extent.cell.stamp is none {
      merged.paint_from(bottom, extent.range)
    } else {
      merged.paint(extent)
    }
  }

  merged
}
