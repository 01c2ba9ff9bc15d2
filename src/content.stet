// A file's extent map, which says where each byte is stored and which change last touched it.
//
// The stamps are what lets undo work from one session's history alone: a byte has been left alone
// since a change exactly if it still has that change's stamp.
import bytes { Bytes }
import ./range { Range }

pub type SessionId = u32

// Identifies one change. Each session numbers its changes from 1.
pub data Stamp { session: SessionId, number: u32 }

pub type Source =
  // Past the end of the file. If a write then skips over these bytes, they read as zeros.
  | absent
  // Like absent, but inside the file when it was last displaced, so it's right to restore it there.
  | hole
  // Added by growing the file.
  | zeros
  // At `offset + shift` in the image, which stays true if the extent is split.
  | stored(shift: Int)

// A file ends after the last byte that's present.
pub fn Source.is_present(self) -> Bool { self is :zeros | :stored(_) }

// What's known about a byte. It has no stamp if no change has touched it.
pub data Cell { stamp: Stamp?, source: Source }

pub const untouched = Cell { stamp: none, source: :absent }

pub data Extent { range: Range, cell: Cell }

// Where the extent's bytes are in the image. It's none if they read as zeros.
pub fn Extent.addresses(self) -> Range? {
  :stored(shift) = @cell.source else return none
  Range { start: @range.start + shift, end: @range.end + shift }
}

// `cells[i]` describes the bytes from `ends[i - 1]` up to `ends[i]`. Those after the last end are
// untouched.
pub type Content { ends: List<Size>, cells: List<Cell> }
  claim @ends.size == @cells.size and @ends.is_sorted()

pub Content is Bytes

pub fn Content.new() -> Content { Content { ends: [], cells: [] } }

pub fn Content.size(self) -> Size { @end_of_last(@cells.size, cell => cell.source.is_present()) }

// The size that the file would have without the bytes from `limit` on.
pub fn Content.end_of_data_before(self, limit: Size) -> Size {
  count = @ends.partition_point(each => each < limit) + 1
  min(@end_of_last(count, cell => cell.source.is_present()), limit)
}

// The end of the bytes that any change has touched, which is the largest size the file has had.
pub fn Content.reach(self) -> Size { @end_of_last(@cells.size, cell => cell.stamp is not none) }

fn Content.end_of_last(self, among: Size, is_wanted: fn(Cell) -> Bool) -> Size {
  if @cells.first_items(among).find_last_where(is_wanted) is some(index) { @ends[index] } else { 0 }
}

// Returns ascending extents that cover exactly the bytes from `start` up to `end`.
pub fn Content.extents(self, start: Size, end: Size) -> List<Extent> {
  var found = List<Extent>(), at = start
  while at < end {
    index = @ends.partition_point(each => each <= at)
    stop = min(@ends.get(index) else end, end)
    found.push(Extent {
      range: Range { start: at, end: stop },
      cell: @cells.get(index) else untouched,
    })

    at = stop
  }

  found
}

// Gives every byte in the extent's range the extent's cell.
pub fn Content.paint(edit self, extent: Extent) {
  Range { start, end } = extent.range
  low = @ends.partition_point(each => each < start)
  high = @ends.partition_point(each => each <= end)
  if start == 0 {
    @cells.replace_range(low, high, [extent.cell])
    @ends.replace_range(low, high, [end])
  } else {
    before = @cells.get(low) else untouched
    @cells.replace_range(low, high, [before, extent.cell])
    @ends.replace_range(low, high, [start, end])
  }
}

// Joins neighboring extents that are alike, as the two sides of a write are once it's undone.
pub fn Content.compact(edit self) {
  var ends = List<Size>(), cells = List<Cell>()
  for index, cell in @cells {
    if cell != (@cells.get(index + 1) else untouched) {
      ends.push(@ends[index])
      cells.push(cell)
    }
  }

  self = Content { ends, cells }
}
