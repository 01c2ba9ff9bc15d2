// A file's extent map, which says where each byte is stored and which change last touched it.
//
// The stamps are what lets undo work from one session's history alone: a byte has been left alone
// since a change exactly if it still has that change's stamp.
import bytes { Bytes }
import ./range { Range }

pub type SessionId = u32

// Identifies one change. Each session numbers its changes from 1.
pub data Stamp { session: SessionId, number: u32 }

pub type Source =
  // Past the end of the file. If a write then skips over these bytes, they read as zeros.
  | absent
  // Like absent, but inside the file when it was last displaced, so it's right to restore it there.
  | hole
  // A hole that undo has left at the end of the file, and that still counts toward its size.
  | kept_hole
  // Added by growing the file.
  | zeros
  // At `offset + shift` in the image, which stays true if the extent is split.
  | stored(shift: Int)

pub fn Source.is_present(self) -> Bool { self is :zeros | :stored(_) }

// A file ends after the last byte that counts.
fn Source.counts(self) -> Bool { @is_present() or self is :kept_hole }

// What a copy has in a byte's place. It reads the same, and is always present.
pub fn Source.or_zeros(self) -> Source {
  if self is :stored(_) { self } else { :zeros }
}

// What's known about a byte. It has no stamp if no change has touched it.
pub data Cell { stamp: Stamp?, source: Source }

// Whether a session other than this one was the last to touch the byte.
pub fn Cell.is_others(self, session: SessionId) -> Bool {
  @stamp is some(stamp) and stamp.session != session
}

// Whether they have the same stamp, and the same data or none.
pub spec fn Cell.is_like(self, other: Cell) -> Bool {
  self == other
    or (@stamp == other.stamp and not @source.is_present() and not other.source.is_present())
}

pub const untouched = Cell { stamp: none, source: :absent }

pub data Extent { range: Range, cell: Cell }

// Where the extent's bytes are in the image. It's none if they read as zeros.
pub fn Extent.addresses(self) -> Range? {
  :stored(shift) = @cell.source else return none
  Range { start: @range.start + shift, end: @range.end + shift }
}

// `cells[i]` describes the bytes from `ends[i - 1]` up to `ends[i]`. Those after the last end are
// untouched.
pub type Content { ends: List<Size>, cells: List<Cell> }
  claim @ends.size == @cells.size and @ends.is_sorted()
  // No extent is empty.
  claim every index, end in @ends {
    end > if index == 0 { 0 } else { @ends[index - 1] }
  }

pub Content is Bytes

pub fn Content.new() -> Content { Content { ends: [], cells: [] } }

// What the map says about one byte. The claims are written in terms of this.
pub spec fn Content.cell_at(self, offset: Int) -> Cell { cell_among(@ends, @cells, offset) }

spec fn cell_among(ends: [Size], cells: [Cell], offset: Int) -> Cell {
  cells.get(index_of(ends, offset)) else untouched
}

spec fn index_of(ends: [Size], offset: Int) -> Int {
  claim 0 <= result <= ends.size and (result == ends.size or offset < ends[result])
  claim every index in 0..result { ends[index] <= offset }

  ends.find_where(end => offset < end) else ends.size
}

pub spec fn Content.has_extent(self, extent: Extent) -> Bool {
  every offset: Size {
    if extent.range.has(offset) { @cell_at(offset) == extent.cell }
  }
}

// Whether painting the extent would bring back the bytes and stamps that the file has there now.
// It may only call a byte absent if it's past the end, since undo treats that one as appended.
pub spec fn Content.is_saved_in(self, extent: Extent) -> Bool {
  are_alike = every offset: Size {
    if extent.range.has(offset) { @cell_at(offset).is_like(extent.cell) }
  }

  are_alike and (extent.cell.source is not :absent or extent.range.start >= @size())
}

pub spec fn covers(extents: [Extent], offset: Int) -> Bool {
  any extent in extents { extent.range.has(offset) }
}

pub spec fn holds(extents: [Extent], offset: Int, cell: Cell) -> Bool {
  any extent in extents { extent.range.has(offset) and extent.cell == cell }
}

// Whether the extents are ascending, and cover exactly the bytes from `start` up to `end`.
pub spec fn tile(extents: [Extent], start: Int, end: Int) -> Bool {
  are_inside = every extent in extents { start <= extent.range.start and extent.range.end <= end }
  leave_no_gap = every offset: Size {
    if start <= offset < end { covers(extents, offset) }
  }

  are_ascending = every later in 0..extents.size {
    every earlier in 0..later { extents[earlier].range.end <= extents[later].range.start }
  }

  are_inside and leave_no_gap and are_ascending
}

// Whether each byte that was last touched by a session other than this one is as it was `before`.
pub spec fn Content.keeps_others_bytes(self, before: Content, session: SessionId) -> Bool {
  every offset: Size {
    if before.cell_at(offset).stamp is some(stamp) and stamp.session != session {
      @cell_at(offset).is_like(before.cell_at(offset))
    }
  }
}

// Whether it has this size, and reads as `from` does, with zeros wherever that has nothing stored.
pub spec fn Content.is_copy_of(self, from: Content, size: Size) -> Bool {
  every offset: Size {
    @cell_at(offset).source
      == if offset < size { from.cell_at(offset).source.or_zeros() } else { :absent }
  }
}

// Whether no change has touched any of its bytes.
pub spec fn Content.is_blank(self) -> Bool {
  every offset: Size { @cell_at(offset).stamp is none }
}

pub spec fn Content.has_others_bytes(self, session: SessionId) -> Bool {
  any offset: Size {
    @cell_at(offset).stamp is some(stamp) and stamp.session != session
  }
}

// Whether a session other than this one was the last to touch any byte, or to cut it off.
pub fn Content.is_shared(self, session: SessionId) -> Bool {
  claim result == @has_others_bytes(session)

  @cells.any(cell => cell.is_others(session))
}

pub fn Content.size(self) -> Size {
  claim every offset: Size { offset < result or not @cell_at(offset).source.counts() }
  claim result == 0 or @cell_at(result - 1).source.counts()

  @end_of_last(@cells.size, cell => cell.source.counts())
}

// The size that the file would have without a kept hole.
pub fn Content.end_of_data(self) -> Size {
  claim every offset: Size { offset < result or not @cell_at(offset).source.is_present() }
  claim result == 0 or @cell_at(result - 1).source.is_present()

  @end_of_last(@cells.size, cell => cell.source.is_present())
}

// The end of the last byte before `limit` that's present.
pub fn Content.end_of_data_before(self, limit: Size) -> Size {
  claim every offset in result..limit { not @cell_at(offset).source.is_present() }
  claim result <= limit and (result == 0 or @cell_at(result - 1).source.is_present())

  count = @ends.partition_point(each => each < limit) + 1
  min(@end_of_last(count, cell => cell.source.is_present()), limit)
}

// The end of the bytes that any change has touched, which is the largest size the file has had.
pub fn Content.reach(self) -> Size {
  claim every offset: Size { offset < result or @cell_at(offset).stamp is none }
  claim result == 0 or @cell_at(result - 1).stamp is not none

  @end_of_last(@cells.size, cell => cell.stamp is not none)
}

pub fn Content.extent_count(self) -> Size { @cells.size }

fn Content.end_of_last(self, among: Size, is_wanted: fn(Cell) -> Bool) -> Size {
  if @cells.first_items(among).find_last_where(is_wanted) is some(index) { @ends[index] } else { 0 }
}

// Returns ascending extents that cover exactly the bytes from `start` up to `end`.
pub fn Content.extents(self, start: Size, end: Size) -> List<Extent> {
  claim every extent in result { @has_extent(extent) }
  claim tile(result, start, end)
  claim every index in 1..result.size { result[index - 1].range.end == result[index].range.start }

  var found = List<Extent>(), at = start
  while at < end {
    invariant start <= at and (at <= end or at == start) and tile(found, start, at)

    index = @ends.partition_point(each => each <= at)
    stop = min(@ends.get(index) else end, end)
    found.push(Extent {
      range: Range { start: at, end: stop },
      cell: @cells.get(index) else untouched,
    })

    at = stop
  }

  found
}

// Gives every byte in the extent's range the extent's cell.
pub fn Content.paint(edit self, extent: Extent) {
  claim every offset: Size {
    @cell_at(offset)
      == if extent.range.has(offset) { extent.cell } else { (old self).cell_at(offset) }
  }

  Range { start, end } = extent.range
  low = @ends.partition_point(each => each < start)
  high = @ends.partition_point(each => each <= end)
  if start == 0 {
    @cells.replace_range(low, high, [extent.cell])
    @ends.replace_range(low, high, [end])
  } else {
    before = @cells.get(low) else untouched
    @cells.replace_range(low, high, [before, extent.cell])
    @ends.replace_range(low, high, [start, end])
  }
}

// Gives every byte in the range the cell that it has in `other`.
pub fn Content.paint_from(edit self, other: Content, range: Range) {
  claim every offset: Size {
    @cell_at(offset)
      == if range.has(offset) { other.cell_at(offset) } else { (old self).cell_at(offset) }
  }

  extents = other.extents(range.start, range.end)
  for index, extent in extents {
    invariant every offset: Size {
      @cell_at(offset)
        == if covers(extents[..index], offset) {
          other.cell_at(offset)
        } else {
          (old self).cell_at(offset)
        }
    }

    @paint(extent)
  }
}

// Stops any kept hole from counting toward the file's size.
pub fn Content.end_with_data(edit self) {
  claim every offset: Size { @cell_at(offset).is_like((old self).cell_at(offset)) }
  claim every offset: Size { @cell_at(offset).source is not :kept_hole }

  for edit cell in @cells {
    if cell.source is :kept_hole { cell.source = :hole }
  }
}

// Makes the hole that ends just before `end` count toward the file's size.
pub fn Content.keep_hole(edit self, end: Size) {
  proved require end > 0 and not @cell_at(end - 1).source.is_present()
  proved require @cell_at(end).stamp is some(cut) and @cell_at(end - 1).stamp != cut
  claim every offset: Size { @cell_at(offset).is_like((old self).cell_at(offset)) }
  claim @cell_at(end - 1).source is :kept_hole
  claim every offset: Size {
    offset < end or @cell_at(offset) == (old self).cell_at(offset)
  }

  @cells[@ends.partition_point(each => each < end)].source = :kept_hole
}

// Joins neighboring extents that are alike, as the two sides of a write are once it's undone.
pub fn Content.compact(edit self) {
  claim every offset: Size { @cell_at(offset) == (old self).cell_at(offset) }

  var ends = List<Size>(), cells = List<Cell>()
  for index, cell in @cells {
    invariant ends.size == cells.size and ends.is_sorted()
    invariant every end in ends { index > 0 and end <= @ends[index - 1] }
    invariant every offset: Size {
      if index_of(ends, offset) < ends.size {
        @cell_at(offset) == cell_among(ends, cells, offset)
      } else {
        index_of(@ends, offset) >= index or @cell_at(offset) == (@cells.get(index) else untouched)
      }
    }

    if cell != (@cells.get(index + 1) else untouched) {
      ends.push(@ends[index])
      cells.push(cell)
    }
  }

  self = Content { ends, cells }
}
