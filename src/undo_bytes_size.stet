// Decides where a file ends once writes have been taken off it.
//
// That's usually where its data ends. But a truncation doesn't touch the bytes that it keeps, so
// undo can uncover a hole just before its cut, and then the file keeps the size that it was cut to.
part of undo_bytes

// Whether the file ends with its data, or else with zeros that stop at a cut. Those never make it
// longer than it has been, either `before` the undo or before one of the writes.
pub spec fn ends_with_data_or_cut(file: Content, before: Content, writes: [Write]) -> Bool {
  size = file.size()
  size == file.end_of_data()
    or (is_cut_at(file, size) and has_been_as_long(size, before.size(), writes))
}

// Whether a change has cut off the byte at this offset, and not the one before it.
spec fn is_cut_at(file: Content, offset: Int) -> Bool {
  offset > 0
    and not file.cell_at(offset).source.is_present()
    and file.cell_at(offset).stamp is some(cut)
    and file.cell_at(offset - 1).stamp != cut
}

spec fn has_been_as_long(size: Int, latest: Int, writes: [Write]) -> Bool {
  size <= latest or any write in writes { write.old_size is some(older) and size <= older }
}

// `size` is what the file had before any of the writes was taken off.
fn settle_size(edit file: Content, size: Size, writes: [Write], restored: [Part]) {
  claim every offset: Size { file.cell_at(offset).is_like((old file).cell_at(offset)) }
  claim file.size() == file.end_of_data()
    or (is_cut_at(file, file.size()) and has_been_as_long(file.size(), size, writes))

  file.end_with_data()
  limit = size_without(size, writes, restored)
  if last_cut_after_hole(file, limit, restored) is some(cut) { file.keep_hole(cut) }
}

// The size that the file would have had without the restored parts. A write that reached the end of
// the file decided its size, so that goes back too.
fn size_without(size: Size, writes: [Write], restored: [Part]) -> Size {
  claim has_been_as_long(result, size, writes)

  var earlier = size
  for part in restored {
    if part.range.end >= earlier { earlier = writes[part.write_index].old_size else earlier }
  }

  earlier
}

// It has to be past the file's data, and no further than `limit`. A restored hole counts even if
// undo then went further back, and found that an older write had cut those bytes off.
fn last_cut_after_hole(file: Content, limit: Size, restored: [Part]) -> Size? {
  claim if result is some(cut) { file.end_of_data() < cut <= limit and is_cut_at(file, cut) }

  holes = restored.filter(part => part.is_hole)
  tail = file.extents(file.end_of_data(), file.reach())
  for index in reverse 1..tail.size {
    (before, at) = (tail[index - 1].cell, tail[index].range.start)
    is_cut = tail[index].cell.stamp is some(stamp) and before.stamp != stamp
    if not is_cut or at > limit { continue }
    if before.source is :hole or holes.any(hole => hole.range.start < at <= hole.range.end) {
      return at
    }
  }

  none
}
