// Reverses one session's writes to one file. It only edits the extent map: the displaced bytes are
// still where they were in the image, so none is read or copied.
part undo_bytes_size

import ./conflict { Conflict, lists_byte }
import ./content { Cell, Content, Extent, SessionId, Stamp, covers, holds, tile }
import ./range as ranges { Range }

pub data Write { number: u32, displaced: List<Extent>, old_size: Size? }

// What a byte goes back to: each write, newest first, is taken off it while that write is on top.
pub spec fn rewound(cell: Cell, offset: Int, session: SessionId, writes: [Write]) -> Cell {
  oldest = writes.last() else return cell
  before = rewound(cell, offset, session, writes[..writes.size - 1])
  uncovered(before, offset, Stamp { session, number: oldest.number }, oldest.displaced)
}

spec fn uncovered(cell: Cell, offset: Int, stamp: Stamp, displaced: [Extent]) -> Cell {
  extent = displaced.last() else return cell
  before = uncovered(cell, offset, stamp, displaced[..displaced.size - 1])
  if extent.range.has(offset) and before.stamp == stamp { extent.cell } else { before }
}

// Whether every byte has gone back as far as it can. An appended one may stay if others follow it.
pub spec fn is_rewound(
  file: Content,
  before: Content,
  session: SessionId,
  writes: [Write],
) -> Bool {
  every offset: Size {
    was = before.cell_at(offset)
    due = rewound(was, offset, session, writes)
    file.cell_at(offset).is_like(due)
      or (file.cell_at(offset).is_like(was)
        and due.source is :absent
        and offset + 1 < file.end_of_data())
  }
}

// Whether each byte of each write is listed, or is back to what it or an older write displaced.
pub spec fn are_reversed_or_listed(file: Content, writes: [Write], conflicts: [Conflict]) -> Bool {
  every index, write in writes {
    every offset: Size {
      not covers(write.displaced, offset)
        or lists_byte(conflicts, write.number, offset)
        or was_displaced(file.cell_at(offset), offset, writes, index)
    }
  }
}

// Whether one of the writes from `first` on displaced this cell.
spec fn was_displaced(cell: Cell, offset: Int, writes: [Write], first: Int) -> Bool {
  any index, write in writes {
    index >= first
      and any extent in write.displaced { extent.range.has(offset) and cell.is_like(extent.cell) }
  }
}

// Bytes of one write that have gone back to what it displaced, and whether that was a hole.
data Part { write_index: u32, range: Range, is_hole: Bool }

spec fn has_part(parts: [Part], write_index: Int, offset: Int) -> Bool {
  any part in parts { part.write_index == write_index and part.range.has(offset) }
}

// What came of taking writes off a file. Each of their bytes is in one list or the other.
data Tally { conflicts: List<Conflict> = [], restored: List<Part> = [] }

spec fn Tally.continues(self, before: Tally) -> Bool {
  conflict.keep_listing(@conflicts, before.conflicts) and before.restored.is_prefix_of(@restored)
}

// `writes` are newest first. Restoring a byte restores its stamp, which exposes it to the write
// before, whether that's in this list or belongs to a session that's undone later.
pub fn rewind(edit file: Content, session: SessionId, writes: [Write]) -> List<Conflict> {
  claim file.keeps_others_bytes(old file, session)
  claim is_rewound(file, old file, session, writes)
  claim are_reversed_or_listed(file, writes, result)
  claim ends_with_data_or_cut(file, old file, writes)

  before = copy file
  var tally = take_off_all(edit file, session, writes)

  // This has to wait until now, since an older write may restore what a newer one left absent.
  kept = keep_followed_appends(edit file, before)
  list_kept(edit tally.conflicts, writes, tally.restored, kept)
  settle_size(edit file, before.size(), writes, tally.restored)
  file.compact()
  tally.conflicts
}

fn take_off_all(edit file: Content, session: SessionId, writes: [Write]) -> Tally {
  claim every offset: Size {
    file.cell_at(offset) == rewound((old file).cell_at(offset), offset, session, writes)
  }

  claim file.keeps_others_bytes(old file, session)
  claim result.accounts_for(file, writes, writes.size)

  var tally = Tally {}, seams = Seams {}
  for index, write in writes {
    earlier = tally.restored.size
    take_off(
      edit file,
      Stamp { session, number: write.number },
      u32(index),
      write.displaced,
      edit tally,
    )
    seams.add(edit file, max(tally.restored.size - earlier - write.displaced.size, 0))
  }

  tally
}

// Whether each byte of the first `count` writes is listed, or has been restored.
spec fn Tally.accounts_for(self, file: Content, writes: [Write], count: Int) -> Bool {
  every index, write in writes {
    every offset: Size {
      index >= count
        or not covers(write.displaced, offset)
        or lists_byte(@conflicts, write.number, offset)
        or (has_part(@restored, index, offset)
          and was_displaced(file.cell_at(offset), offset, writes, index))
    }
  }
}

// Taking a write off leaves seams in the file's map, which every older write would have to cross.
// This counts those that have been left since the map was last compacted.
data Seams { count: Int = 0 }

// Crossing a seam takes about as long as compacting this many extents.
const seam_cost = 16

// Compacting takes a pass over the whole map, so it waits until the seams have cost about as much.
fn Seams.add(edit self, edit file: Content, count: Int) {
  claim every offset: Size { file.cell_at(offset) == (old file).cell_at(offset) }

  @count += count
  if @count * seam_cost > file.extent_count() {
    file.compact()
    @count = 0
  }
}

// Reverses one write, which has this stamp and is at this position in the list.
fn take_off(
  edit file: Content,
  stamp: Stamp,
  write_index: u32,
  displaced: [Extent],
  edit tally: Tally,
) {
  claim every offset: Size {
    file.cell_at(offset) == uncovered((old file).cell_at(offset), offset, stamp, displaced)
  }

  claim every offset: Size {
    file.cell_at(offset) == (old file).cell_at(offset)
      or ((old file).cell_at(offset).stamp == stamp
        and holds(displaced, offset, file.cell_at(offset)))
  }

  claim every offset: Size {
    not covers(displaced, offset)
      or lists_byte(tally.conflicts, stamp.number, offset)
      or (has_part(tally.restored, write_index, offset)
        and holds(displaced, offset, file.cell_at(offset)))
  }

  claim tally.continues(old tally)

  for extent in displaced {
    found = restore(edit file, stamp, extent)
    tally.sort_out(found, stamp, write_index, is_hole: extent.cell.source is :hole)
  }
}

// What `restore` found with the write's stamp has been restored, and the rest is in conflict.
fn Tally.sort_out(edit self, found: [Extent], stamp: Stamp, write_index: u32, is_hole: Bool) {
  claim every extent in found { @has_sorted_out(extent, stamp, write_index) }
  claim @continues(old self)

  for extent in found {
    latest = extent.cell.stamp else panic("a byte is stamped until its first write is undone")
    if latest == stamp {
      @restored.push(Part { write_index, range: extent.range, is_hole })
    } else {
      conflict.add(edit @conflicts, Conflict {
        number: stamp.number,
        range: extent.range,
        reason: :overwritten(latest.session),
      })
    }
  }
}

spec fn Tally.has_sorted_out(self, extent: Extent, stamp: Stamp, write_index: u32) -> Bool {
  every offset: Size {
    not extent.range.has(offset)
      or lists_byte(@conflicts, stamp.number, offset)
      or (extent.cell.stamp == stamp and has_part(@restored, write_index, offset))
  }
}

// Lists the restored parts that have had to be put back.
fn list_kept(edit conflicts: List<Conflict>, writes: [Write], restored: [Part], kept: [Range]) {
  proved require ranges.ascend(kept)
  claim conflict.keep_listing(conflicts, old conflicts)
  claim every index, write in writes {
    every offset: Size {
      if has_part(restored, index, offset) and ranges.include(kept, offset) {
        lists_byte(conflicts, write.number, offset)
      }
    }
  }

  for part in restored {
    conflict.add_each(
      edit conflicts,
      writes[part.write_index].number,
      ranges.clip(kept, part.range),
      :other_bytes_follow,
    )
  }
}

// Puts back the displaced bytes wherever the file still has `stamp`, and returns what was there.
fn restore(edit file: Content, stamp: Stamp, displaced: Extent) -> List<Extent> {
  claim every offset: Size {
    was = (old file).cell_at(offset)
    file.cell_at(offset)
      == if displaced.range.has(offset) and was.stamp == stamp { displaced.cell } else { was }
  }

  claim tile(result, displaced.range.start, displaced.range.end)
  claim every extent in result { (old file).has_extent(extent) }

  found = file.extents(displaced.range.start, displaced.range.end)
  for index, extent in found {
    invariant every offset: Size {
      was = (old file).cell_at(offset)
      file.cell_at(offset)
        == if covers(found[..index], offset) and was.stamp == stamp { displaced.cell } else { was }
    }

    if extent.cell.stamp == stamp {
      file.paint(Extent { range: extent.range, cell: displaced.cell })
    }
  }

  found
}

// Puts back the appended bytes that have been taken off though other data follows them, and returns
// their ranges.
fn keep_followed_appends(edit file: Content, before: Content) -> List<Range> {
  claim are_put_back(file, old file, before, result) and ranges.ascend(result)

  var kept = List<Range>()
  missing = file.extents(0, file.end_of_data()).filter(extent => extent.cell.source is :absent)
  for index, each in missing {
    // The bytes that have been put back so far are just those in `kept`.
    invariant are_put_back(file, old file, before, kept) and ranges.ascend(kept)
    invariant every later in missing[index..] { ranges.end_by(kept, later.range.start) }

    extents = before.extents(each.range.start, each.range.end)
    for at, extent in extents {
      invariant are_put_back(file, old file, before, kept) and ranges.ascend(kept)
      invariant ranges.end_by(kept, each.range.end)
      invariant every later in extents[at..] { ranges.end_by(kept, later.range.start) }

      if not extent.cell.source.is_present() { continue }
      file.paint(extent)
      ranges.append(edit kept, extent.range)
    }
  }

  kept
}

spec fn are_put_back(file: Content, stripped: Content, before: Content, kept: [Range]) -> Bool {
  every offset: Size {
    if ranges.include(kept, offset) {
      file.cell_at(offset) == before.cell_at(offset)
        and stripped.cell_at(offset).source is :absent
        and offset < stripped.end_of_data()
    } else {
      file.cell_at(offset) == stripped.cell_at(offset)
    }
  }
}
