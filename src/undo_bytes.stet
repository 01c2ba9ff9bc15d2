// Reverses one session's writes to one file. It only edits the extent map: the displaced bytes are
// still where they were in the image, so none is read or copied.
import ./conflict { Conflict }
import ./content { Content, Extent, SessionId, Stamp }
import ./range as ranges { Range }

pub data Write { number: u32, displaced: List<Extent> }

// `writes` are newest first. Restoring a byte restores its stamp, which exposes it to the write
// before, whether that's in this list or belongs to a session that's undone later.
pub fn rewind(edit file: Content, session: SessionId, writes: [Write]) -> List<Conflict> {
  claim file.keeps_others_bytes(old file, session)

  before = copy file
  var conflicts = List<Conflict>(), restored = List<(u32, Range)>()
  for write in writes {
    invariant file.keeps_others_bytes(before, session)

    stamp = Stamp { session, number: write.number }
    for displaced in write.displaced {
      for found in restore(edit file, stamp, displaced) {
        latest = found.cell.stamp else panic("a byte is stamped until its first write is undone")
        if latest == stamp {
          restored.push((write.number, found.range))
        } else {
          conflict.add(edit conflicts, Conflict {
            number: write.number,
            range: found.range,
            reason: :overwritten(latest.session),
          })
        }
      }
    }
  }

  // This has to wait until now, since an older write may fill the gap that a newer one left.
  kept = refill_gaps(edit file, before)
  for (number, range) in restored {
    for part in ranges.clip(kept, range) {
      conflict.add(edit conflicts, Conflict { number, range: part, reason: :other_bytes_follow })
    }
  }

  file.compact()
  conflicts
}

// Puts back the displaced bytes wherever the file still has `stamp`, and returns what was there.
fn restore(edit file: Content, stamp: Stamp, displaced: Extent) -> List<Extent> {
  claim every offset: Size {
    file.cell_at(offset) == (old file).cell_at(offset)
      or ((old file).cell_at(offset).stamp == stamp and file.cell_at(offset) == displaced.cell)
  }

  found = file.extents(displaced.range.start, displaced.range.end)
  for extent in found {
    if extent.cell.stamp == stamp {
      file.paint(Extent { range: extent.range, cell: displaced.cell })
    }
  }

  found
}

// Puts back appended bytes whose removal has left a gap inside the file, and returns their ranges.
fn refill_gaps(edit file: Content, before: Content) -> List<Range> {
  claim is_mix(file, old file, before)

  var kept = List<Range>()
  gaps = file.extents(0, file.size()).filter(extent => extent.cell.source is :absent)
  for gap in gaps {
    for extent in before.extents(gap.range.start, gap.range.end) {
      if not extent.cell.source.is_present() { continue }
      file.paint(extent)
      ranges.append(edit kept, extent.range)
    }
  }

  kept
}

spec fn is_mix(file: Content, first: Content, second: Content) -> Bool {
  every offset: Size {
    file.cell_at(offset) == first.cell_at(offset) or file.cell_at(offset) == second.cell_at(offset)
  }
}
