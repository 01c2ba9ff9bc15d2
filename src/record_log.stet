// A queue of records in the image's blocks. A record is its size, in 8 bytes, and then its bytes.
// Its position counts all the bytes ever added before it, so it stays the same as old ones go.
import bytes { Bytes }
import ./image { Damage, Image, block_size }
import ./range { Range }

pub type RecordLog {
  pub readonly start: Size = 0,  // The position of the oldest record.
  pub readonly pages: List<Size> = [],  // The full blocks, from the one that holds `start`.
  tail: List<u8> = [],  // What follows those. It's saved in the catalog until it fills a block.
}

pub RecordLog is Bytes

pub fn RecordLog.new() -> RecordLog { RecordLog {} }

pub fn RecordLog.end(self) -> Size {
  (@start / block_size + @pages.size) * block_size + @tail.size
}

// The total size of the records that it holds, with the 8 bytes before each.
pub spec fn RecordLog.total_size(self) -> Int {
  @pages.size * block_size + @tail.size - @start % block_size
}

pub fn RecordLog.is_empty(self) -> Bool { @start == @end() }

pub fn RecordLog.space_used(self) -> Size {
  claim result >= @total_size() and result >= @pages.size * block_size

  @pages.size * block_size + min(@tail.size, @end() - @start)
}

// What `space_used` would be if a record of this size were appended.
pub fn RecordLog.space_with(self, size: Size) -> Size {
  tail = @tail.size + 8 + size
  (@pages.size + tail / block_size) * block_size
    + min(tail % block_size, @end() + 8 + size - @start)
}

// Returns the record's position.
pub fn RecordLog.append(edit self, edit image: Image, record: [u8]) -> Size {
  claim if succeeds {
    result == (old self).end() and @total_size() == (old self).total_size() + 8 + record.size
  }

  claim @start == old @start

  position = @end()
  @tail.put_le64(u64(record.size))
  @tail.extend(record)
  full_pages = @tail.size / block_size
  for index in 0..full_pages {
    @pages.push(image.store_block(@tail.chunk(index, block_size)))
  }

  @tail.remove_range(0, full_pages * block_size)
  position
}

pub fn RecordLog.record_at(self, edit image: Image, position: Size) -> List<u8> {
  size = Size.of(@bytes_at(edit image, position, 8).load_le64(0)) else fail Damage.bad_history
  @bytes_at(edit image, position + 8, size)
}

// Goes from the oldest to the newest, and lends `visit` the image.
pub fn RecordLog.each_record<E>(self, edit image: Image, visit: fn(edit Image, [u8]) fails E) {
  var position = @start
  while position < @end() {
    record = @record_at(edit image, position)
    visit(edit image, record)
    position += 8 + record.size
  }
}

pub fn RecordLog.remove_oldest(edit self, edit image: Image) -> List<u8> {
  claim if succeeds { @total_size() == (old self).total_size() - 8 - result.size }

  record = @record_at(edit image, @start)
  next = @start + 8 + record.size
  @pages.remove_range(0, next / block_size - @start / block_size)
  @start = next
  record
}

fn RecordLog.bytes_at(self, edit image: Image, position: Size, size: Size) -> List<u8> {
  claim if succeeds { result.size == size and position + size <= @end() }

  if position < @start or position + size > @end() { fail Damage.bad_history }
  var found = List<u8>()
  while found.size < size {
    at = position + found.size
    offset = at % block_size
    count = min(size - found.size, block_size - offset)
    if @pages.get(at / block_size - @start / block_size) is some(block) {
      address = block * block_size + offset
      image.read(Range { start: address, end: address + count }, piece => found.extend(piece))
    } else {
      found.extend(@tail[offset..offset + count])
    }
  }

  found
}
