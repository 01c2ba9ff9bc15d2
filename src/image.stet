// The volume's disk: one file of checksummed blocks, changed by copy-on-write.
//
// Blocks 0 and 1 each hold a copy of the header, which points to the root: a run of blocks with
// every other block's checksum, and then the caller's catalog. A command only writes to blocks that
// were free when it began, and takes effect when the first header is replaced.
//
//   header   "UNDOFS01", the root's block (8 bytes), size (8) and CRC (4), and its own CRC (4)
//   root     the number of checksums (8 bytes), the checksums (4 each), and the catalog
//
// Numbers are little-endian, and checksums are CRC-32C.
import crc { crc32c }
import io
import ./range as ranges { Range }

pub const block_size = 4096
const header_blocks = 2
const header_size = 32
const magic = "UNDOFS01"

// The most that's passed to one read or write.
const batch_size = 256 * block_size

pub type Damage = no_header | bad_catalog | bad_block(Size) | bad_history

pub type Image {
  file: io.File,
  checksums: List<u32>,
  is_taken: List<Bool>,
  next_free: Size = 0,  // No block before this is free.
  // Bytes that are waiting to be written.
  queue: Run = Run {},
  last_read: Run = Run {},
}

pub spec fn Image.is_in_use(self, block: Int) -> Bool { @is_taken.get(block) else false }

// Whether it has taken these blocks since `before`, and has taken or freed no others.
pub spec fn Image.has_added(self, before: Image, start: Int, end: Int) -> Bool {
  every block: Size {
    @is_in_use(block) == (before.is_in_use(block) or start <= block < end)
  }
}

// The contents of consecutive blocks.
data Run { block: Size = 0, bytes: List<u8> = [] }

fn Run.start(self) -> Size { @block * block_size }
fn Run.end(self) -> Size { @start() + @bytes.size }

pub spec fn reaches_into(addresses: Range, block: Int) -> Bool {
  addresses.start < (block + 1) * block_size and block * block_size < addresses.end
}

// The numbers of the blocks that hold these addresses.
pub fn blocks_of(addresses: Range) -> Range {
  claim every block: Size { result.has(block) == reaches_into(addresses, block) }

  Range { start: addresses.start / block_size, end: addresses.end.ceil_div(block_size) }
}

fn padded(take bytes: List<u8>) -> List<u8> {
  bytes.grow_to(bytes.size.round_up(block_size), 0)
  bytes
}

fn encode_root(checksums: [u32], catalog: [u8]) -> List<u8> {
  var root = List<u8>()
  root.put_le64(u64(checksums.size))
  root.put_le32s(checksums, checksum => checksum)
  root.extend(catalog)
  root
}

fn encode_header(root_block: Size, root: [u8]) -> List<u8> {
  var header = copy magic.bytes
  header.put_le64(u64(root_block))
  header.put_le64(u64(root.size))
  header.put_le32(crc32c(0, root))
  header.put_le32(crc32c(0, header))
  header
}

fn is_header(bytes: [u8]) -> Bool {
  bytes.starts_with(magic) and bytes.load_le32(28) == crc32c(0, bytes[..28])
}

// Fails if the file exists.
pub fn create(path: Path, catalog: [u8]) {
  root = encode_root([], catalog)
  header = padded(encode_header(header_blocks, root))
  io.save_new(path, header + header + padded(root))
}

pub type Access = read_only | read_write

// Returns the image and its catalog. Until the image is dropped, no other command can change it.
pub fn open(path: Path, access: Access) -> (Image, List<u8>) {
  // Even a reader locks the file first, or a writer could reuse the blocks that it's about to read.
  claim before io.File.read_exact(_, _, _) { io.File.lock returned _ }
  claim before io.File.lock(shared: is_shared) { is_shared == (access is :read_only) }

  file = if access is :read_write { io.open_to_write(path, create: false) } else { io.open(path) }
  file.lock(shared: access is :read_only)
  first = file.read_exact(0, header_size) else fail Damage.no_header
  second = file.read_exact(block_size, header_size) else fail Damage.no_header
  header = if is_header(first) { first[..] } else { second[..] }
  if not is_header(header) { fail Damage.no_header }

  location = root_location(header, file.size()) else fail Damage.bad_catalog
  root = file.read_exact(location.start, location.size()) else fail Damage.bad_catalog
  if crc32c(0, root) != header.load_le32(24) { fail Damage.bad_catalog }
  count = root.le_i64(0) else fail Damage.bad_catalog
  if not 0 <= count <= (root.size - 8) / 4 { fail Damage.bad_catalog }

  checksums = root[8..8 + 4 * count].load_le32s(checksum => checksum)
  var image = Image { file, checksums, is_taken: List.filled(count, false) }
  image.take_blocks(Range { start: 0, end: header_blocks })
  image.take_blocks(blocks_of(location))
  if access is :read_write { image.recover(header, first == second) }
  (image, root[8 + 4 * count..].list())
}

fn root_location(header: [u8], file_size: Size) -> Range? {
  block = try Size.of(header.load_le64(8))
  size = try Size.of(header.load_le64(16))
  if block > file_size / block_size or size > file_size - block * block_size { return none }
  ranges.between(block * block_size, block * block_size + size)
}

// Tidies up after a command that was interrupted. Both headers have to be current before the blocks
// of an older state are reused.
fn Image.recover(self, header: [u8], do_headers_match: Bool) {
  if not do_headers_match { @publish(header) }
  size = @is_taken.size * block_size
  if @file.size() > size { @file.resize(size) }
}

// One copy is always whole, since each is synced before the other is touched.
fn Image.publish(self, header: [u8]) {
  claim before io.File.write_at(_, _, _) { io.File.sync.calls.size == io.File.write_at.calls.size }
  claim if succeeds {
    io.File.sync.calls.size == header_blocks and io.File.sync never failed
  }

  for block in 0..header_blocks {
    @file.write_at(block * block_size, header)
    @file.sync()
  }
}

// Marks blocks that the catalog refers to. Call this for all of them before storing anything.
pub fn Image.keep(edit self, blocks: Range) {
  claim if succeeds { @has_added(old self, blocks.start, blocks.end) }

  if blocks.end > @is_taken.size { fail Damage.bad_catalog }
  @take_blocks(blocks)
}

fn Image.take_blocks(edit self, blocks: Range) {
  @is_taken.grow_to(blocks.end, false)
  @checksums.grow_to(blocks.end, 0)
  @is_taken[blocks.start..blocks.end].fill(true)
}

// Takes the first run of free blocks that's long enough, which may go past the end of the file.
fn Image.allocate(edit self, count: Size) -> Size {
  require count > 0
  claim @has_added(old self, result, result + count)
  claim every block in result..result + count { not (old self).is_in_use(block) }

  while @next_free < @is_taken.size and @is_taken[@next_free] { @next_free += 1 }
  var start = @next_free, end = @next_free
  while end < start + count and end < @is_taken.size {
    if @is_taken[end] { start = end + 1 }
    end += 1
  }

  @take_blocks(Range { start, end: start + count })
  start
}

// Returns the addresses that the bytes will have. A command's writes are packed end to end, and
// can't be read until it commits.
pub fn Image.store(edit self, bytes: [u8]) -> List<Range> {
  claim if succeeds { ranges.total_size(result) == bytes.size }

  var addresses = List<Range>(), rest = bytes
  while rest.size > 0 {
    if @queue.bytes.size % block_size == 0 {
      block = @allocate(1)
      if block * block_size != @queue.end() or @queue.bytes.size >= batch_size {
        @flush()
        @queue.block = block
      }
    }

    piece = rest.first_items(block_size - @queue.bytes.size % block_size)
    ranges.append(edit addresses, Range { start: @queue.end(), end: @queue.end() + piece.size })
    @queue.bytes.extend(piece)
    rest = rest[piece.size..]
  }

  addresses
}

fn Image.flush(edit self) {
  if @queue.bytes.is_empty() { return }
  @queue.bytes = padded(@queue.bytes.take())
  for index in 0..@queue.bytes.size / block_size {
    @checksums[@queue.block + index] = crc32c(0, @queue.bytes.chunk(index, block_size))
  }

  @file.write_at(@queue.start(), @queue.bytes)
  @queue.bytes.clear()
}

// Writes a whole block at once, and returns its number.
pub fn Image.store_block(edit self, bytes: [u8]) -> Size {
  require bytes.size == block_size

  block = @allocate(1)
  @checksums[block] = crc32c(0, bytes)
  @file.write_at(block * block_size, bytes)
  block
}

// Passes on the bytes at these addresses in pieces, each after its blocks have been checked.
pub fn Image.read<E>(edit self, addresses: Range, emit: fn([u8]) fails E) {
  var at = addresses.start
  while at < addresses.end {
    if not @last_read.start() <= at < @last_read.end() {
      @load(blocks_of(Range { start: at, end: min(addresses.end, at + batch_size) }))
    }

    stop = min(addresses.end, @last_read.end())
    emit(@last_read.bytes[at - @last_read.start()..stop - @last_read.start()])
    at = stop
  }
}

fn Image.load(edit self, blocks: Range) {
  bytes = @file.read_exact(blocks.start * block_size, blocks.size() * block_size)
    else fail Damage.bad_block(blocks.end - 1)
  for block in blocks.start..blocks.end {
    if @checksums.get(block) != crc32c(0, bytes.chunk(block - blocks.start, block_size)) {
      fail Damage.bad_block(block)
    }
  }

  @last_read = Run { block: blocks.start, bytes }
}

pub fn Image.commit(edit self, catalog: [u8]) {
  // No header points to blocks that could still be lost.
  claim before Image.publish(_, _) { last io.File.sync returned _ }

  @flush()
  root = encode_root(@checksums, catalog)
  block = @allocate(root.size.ceil_div(block_size))
  header = encode_header(block, root)
  @file.write_at(block * block_size, padded(root))
  @file.sync()
  @publish(header)
}
