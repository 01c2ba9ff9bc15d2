// Reverses one session's writes to one file. It only edits the extent map: the displaced bytes are
// still where they were in the image, so none is read or copied.
import ./conflict { Conflict, lists_byte }
import ./content { Cell, Content, Extent, SessionId, Stamp, covers, holds, tile }
import ./range as ranges { Range }

pub data Write { number: u32, displaced: List<Extent>, old_size: Size? }

// What a byte goes back to: each write, newest first, is taken off it while that write is on top.
pub spec fn rewound(cell: Cell, offset: Int, session: SessionId, writes: [Write]) -> Cell {
  oldest = writes.last() else return cell
  before = rewound(cell, offset, session, writes[..writes.size - 1])
  uncovered(before, offset, Stamp { session, number: oldest.number }, oldest.displaced)
}

spec fn uncovered(cell: Cell, offset: Int, stamp: Stamp, displaced: [Extent]) -> Cell {
  extent = displaced.last() else return cell
  before = uncovered(cell, offset, stamp, displaced[..displaced.size - 1])
  if extent.range.has(offset) and before.stamp == stamp { extent.cell } else { before }
}

// Whether every byte has gone back as far as it can. An appended one may stay if others follow it.
pub spec fn is_rewound(
  file: Content,
  before: Content,
  session: SessionId,
  writes: [Write],
) -> Bool {
  every offset: Size {
    was = before.cell_at(offset)
    due = rewound(was, offset, session, writes)
    file.cell_at(offset).is_like(due)
      or (file.cell_at(offset).is_like(was)
        and due.source is :absent
        and offset + 1 < file.end_of_data())
  }
}

// Whether each byte of each write is listed, or is back to what it or an older write displaced.
pub spec fn are_reversed_or_listed(file: Content, writes: [Write], conflicts: [Conflict]) -> Bool {
  every index, write in writes {
    every offset: Size {
      not covers(write.displaced, offset)
        or lists_byte(conflicts, write.number, offset)
        or was_displaced(file.cell_at(offset), offset, writes, index)
    }
  }
}

// Whether one of the writes from `first` on displaced this cell.
spec fn was_displaced(cell: Cell, offset: Int, writes: [Write], first: Int) -> Bool {
  any index, write in writes {
    index >= first
      and any extent in write.displaced { extent.range.has(offset) and cell.is_like(extent.cell) }
  }
}

// Parts of writes, each with its write's number.
type Parts = List<(u32, Range)>

spec fn has_part(parts: [(u32, Range)], number: u32, offset: Int) -> Bool {
  any part in parts { part.0 == number and part.1.has(offset) }
}

// Crossing a seam takes about as long as compacting this many extents.
const seam_cost = 16

// `writes` are newest first. Restoring a byte restores its stamp, which exposes it to the write
// before, whether that's in this list or belongs to a session that's undone later.
pub fn rewind(edit file: Content, session: SessionId, writes: [Write]) -> List<Conflict> {
  claim file.keeps_others_bytes(old file, session)
  claim is_rewound(file, old file, session, writes)
  claim are_reversed_or_listed(file, writes, result)

  before = copy file
  var conflicts = List<Conflict>(), restored: Parts = []
  var size = file.size(), holes = List<Range>(), seams = 0
  for index, write in writes {
    invariant every offset: Size {
      file.cell_at(offset) == rewound(before.cell_at(offset), offset, session, writes[..index])
    }

    invariant every done in 0..index {
      every offset: Size {
        not covers(writes[done].displaced, offset)
          or lists_byte(conflicts, writes[done].number, offset)
          or (has_part(restored, writes[done].number, offset)
            and was_displaced(file.cell_at(offset), offset, writes, done))
      }
    }

    earlier = restored.size
    take_off(
      edit file,
      Stamp { session, number: write.number },
      write.displaced,
      edit conflicts,
      edit restored,
      edit holes,
    )

    // If the write reached the end of the file, it decided the size, which goes back too.
    if restored.last() is some((number, part)) and number == write.number and part.end >= size {
      size = write.old_size else size
    }

    // Each write leaves seams in the map, which every older one would have to cross. Joining them
    // takes a pass over the whole map, so it waits until they've cost about as much as that.
    seams += max(restored.size - earlier - write.displaced.size, 0)
    if seams * seam_cost > file.extent_count() {
      file.compact()
      seams = 0
    }
  }

  // This has to wait until now, since an older write may restore a byte that a newer one left
  // absent.
  kept = keep_followed_appends(edit file, before)
  list_kept(edit conflicts, restored, kept)
  file.keep_last_hole(size, holes)
  file.compact()
  conflicts
}

// Reverses one write. Each of its bytes ends up in `conflicts` or in `restored`. `holes` gets
// those that it had found to be holes.
fn take_off(
  edit file: Content,
  stamp: Stamp,
  displaced: [Extent],
  edit conflicts: List<Conflict>,
  edit restored: Parts,
  edit holes: List<Range>,
) {
  claim every offset: Size {
    file.cell_at(offset) == uncovered((old file).cell_at(offset), offset, stamp, displaced)
  }

  claim every offset: Size {
    file.cell_at(offset) == (old file).cell_at(offset)
      or ((old file).cell_at(offset).stamp == stamp
        and holds(displaced, offset, file.cell_at(offset)))
  }

  claim every offset: Size {
    not covers(displaced, offset)
      or lists_byte(conflicts, stamp.number, offset)
      or (has_part(restored, stamp.number, offset)
        and holds(displaced, offset, file.cell_at(offset)))
  }

  claim conflict.keep_listing(conflicts, old conflicts) and (old restored).is_prefix_of(restored)

  for extent in displaced {
    found = restore(edit file, stamp, extent)
    sort_out(found, stamp, edit conflicts, edit restored)
    if extent.cell.source is :hole {
      holes.extend(found.filter(each => each.cell.stamp == stamp).map(each => each.range))
    }
  }
}

// What `restore` found with the write's stamp has been restored, and the rest is in conflict.
fn sort_out(found: [Extent], stamp: Stamp, edit conflicts: List<Conflict>, edit restored: Parts) {
  claim every extent in found { is_sorted_out(extent, stamp, conflicts, restored) }
  claim conflict.keep_listing(conflicts, old conflicts) and (old restored).is_prefix_of(restored)

  for extent in found {
    latest = extent.cell.stamp else panic("a byte is stamped until its first write is undone")
    if latest == stamp {
      restored.push((stamp.number, extent.range))
    } else {
      conflict.add(edit conflicts, Conflict {
        number: stamp.number,
        range: extent.range,
        reason: :overwritten(latest.session),
      })
    }
  }
}

spec fn is_sorted_out(
  extent: Extent,
  stamp: Stamp,
  conflicts: [Conflict],
  restored: [(u32, Range)],
) -> Bool {
  every offset: Size {
    not extent.range.has(offset)
      or lists_byte(conflicts, stamp.number, offset)
      or (extent.cell.stamp == stamp and has_part(restored, stamp.number, offset))
  }
}

// Lists the restored parts that have had to be put back.
fn list_kept(edit conflicts: List<Conflict>, restored: [(u32, Range)], kept: [Range]) {
  proved require ranges.ascend(kept)
  claim conflict.keep_listing(conflicts, old conflicts)
  claim every number: u32, offset: Size {
    if has_part(restored, number, offset) and ranges.include(kept, offset) {
      lists_byte(conflicts, number, offset)
    }
  }

  for (number, range) in restored {
    conflict.add_each(edit conflicts, number, ranges.clip(kept, range), :other_bytes_follow)
  }
}

// Puts back the displaced bytes wherever the file still has `stamp`, and returns what was there.
fn restore(edit file: Content, stamp: Stamp, displaced: Extent) -> List<Extent> {
  claim every offset: Size {
    was = (old file).cell_at(offset)
    file.cell_at(offset)
      == if displaced.range.has(offset) and was.stamp == stamp { displaced.cell } else { was }
  }

  claim tile(result, displaced.range.start, displaced.range.end)
  claim every extent in result { (old file).has_extent(extent) }

  found = file.extents(displaced.range.start, displaced.range.end)
  for index, extent in found {
    invariant every offset: Size {
      was = (old file).cell_at(offset)
      file.cell_at(offset)
        == if covers(found[..index], offset) and was.stamp == stamp { displaced.cell } else { was }
    }

    if extent.cell.stamp == stamp {
      file.paint(Extent { range: extent.range, cell: displaced.cell })
    }
  }

  found
}

// Puts back the appended bytes that have been taken off though other data follows them, and returns
// their ranges.
fn keep_followed_appends(edit file: Content, before: Content) -> List<Range> {
  claim are_put_back(file, old file, before, result) and ranges.ascend(result)

  var kept = List<Range>()
  missing = file.extents(0, file.end_of_data()).filter(extent => extent.cell.source is :absent)
  for index, each in missing {
    // The bytes that have been put back so far are just those in `kept`.
    invariant are_put_back(file, old file, before, kept) and ranges.ascend(kept)
    invariant every later in missing[index..] { ranges.end_by(kept, later.range.start) }

    extents = before.extents(each.range.start, each.range.end)
    for at, extent in extents {
      invariant are_put_back(file, old file, before, kept) and ranges.ascend(kept)
      invariant ranges.end_by(kept, each.range.end)
      invariant every later in extents[at..] { ranges.end_by(kept, later.range.start) }

      if not extent.cell.source.is_present() { continue }
      file.paint(extent)
      ranges.append(edit kept, extent.range)
    }
  }

  kept
}

spec fn are_put_back(file: Content, stripped: Content, before: Content, kept: [Range]) -> Bool {
  every offset: Size {
    if ranges.include(kept, offset) {
      file.cell_at(offset) == before.cell_at(offset)
        and stripped.cell_at(offset).source is :absent
        and offset < stripped.end_of_data()
    } else {
      file.cell_at(offset) == stripped.cell_at(offset)
    }
  }
}
