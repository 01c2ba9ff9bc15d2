import system { FakeDisk }

with Fs, Disk, FileInfo, FileControl = FakeDisk.new()

fn pattern(size: Size, seed: Int) -> List<u8> { List.filled_by(size, i => u8((i + seed) % 251)) }

fn save(bytes: [u8], catalog: Str, kept: [Range] = []) -> List<Range> {
  var (image, _) = open("v", :read_write)
  for addresses in kept { image.keep(blocks_of(addresses)) }
  stored = image.store(bytes)
  image.commit(catalog)
  stored
}

fn load(addresses: [Range]) -> List<u8> {
  var (image, _) = open("v", :read_only)
  var bytes = List<u8>()
  for range in addresses { image.read(range, piece => bytes.extend(piece)) }
  bytes
}

test "new bytes go around the blocks that are kept" {
  create("v", "empty")
  size = each(1, block_size, block_size + 1, batch_size + 5000)
  first = save(pattern(size, 1), "one")
  second = save(pattern(size, 2), "two", first)
  expect load(first) == pattern(size, 1) and load(second) == pattern(size, 2)
  expect open("v", :read_only).1 == "two".bytes
}

test "blocks that aren't kept are used again" {
  create("v", "empty")
  for seed in 0..20 { _ = save(pattern(2 * block_size, seed), "catalog") }
  expect Fs.files["v"].size <= 7 * block_size
}

test "either header is enough" {
  create("v", "empty")
  _ = save("text", "one")
  lost = each(0, 1)
  Fs.files["v"][lost * block_size + 9] ^= 1
  expect open("v", :read_only).1 == "one".bytes
  Fs.files["v"][(1 - lost) * block_size + 9] ^= 1
  expect open("v", :read_only) fails Damage.no_header
}

test "a header that a crash left behind is replaced before its blocks are reused" {
  create("v", "empty")
  _ = save("text", "one")
  older = copy Fs.files["v"][..block_size]
  _ = save("text", "two")
  Fs.files["v"][block_size..2 * block_size].copy_from(older)

  // The next command overwrites the free blocks, and the power fails as it writes the first header.
  var (image, _) = open("v", :read_write)
  for _ in 0..8 { _ = image.store_block(pattern(block_size, 1)) }
  _ = take image
  Fs.files["v"][9] ^= 1
  expect open("v", :read_only).1 == "two".bytes
}

test "damage to a block or the root is noticed" {
  create("v", "empty")
  stored = save("text", "one")
  Fs.files["v"][stored[0].start] ^= 1
  expect load(stored) fails Damage.bad_block(3)
  Fs.files["v"][4 * block_size + 9] ^= 1
  expect load(stored) fails Damage.bad_catalog
}
