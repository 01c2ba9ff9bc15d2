import random
import system { FakeDisk }
import ./office { Office }

with Fs, Disk, FileInfo, FileControl = FakeDisk.new()

// The office never reuses an address, so this notices a block that's freed while it's still needed.
test "a volume whose history expires agrees with an office in memory" (seed: u32) {
  var rng = random.new(seed), office = Office()
  format("v", 10_000 * rng.below(8))
  for round in 0..40 {
    var volume = Volume.open("v", :read_write)
    session = u32(if round < 3 { round } else { rng.below(3) })
    path = "file{rng.below(3)}"
    choice = if round < 3 { 0 } else { rng.below(6) }
    if choice == 5 {
      outcome = volume.undo("{session}")
      office.recorders[session].changes.retain(each => each.stamp.number > outcome.session.expired)
      expect outcome.conflicts == office.undo(session)
    } else if choice >= 3 and office.tree.find(path) is not none {
      action: Action = if choice == 3 { :remove(path) } else { :move(path, "file{rng.below(3)}") }
      volume.apply("{session}", action)
      office.act(session, action)
    } else {
      text = "<{round}>".repeat(1 + rng.below(1500))
      position: Position = if choice == 0 { :whole_file } else { :offset(rng.below(5000)) }
      volume.write("{session}", path, position, text)
      office.act(session, :write(path, position, [office.store(text)]))
    }

    volume.commit()
  }

  var volume = Volume.open("v", :read_only)
  expect volume.tree().entries == office.tree.entries
  for id, entry in office.tree.entries {
    var found = List<u8>()
    volume.read(entry.place.name, piece => found.extend(piece))
    expect found.replace("\0", ".") == office.text_of(id).bytes
  }
}

// Counts the blocks that only the history keeps from reuse, by overwriting all that are free.
fn blocks_kept_by_history() -> Int {
  var volume = Volume.open("v", :read_write)
  total = Fs.files["v"].size / block_size
  var free = 0
  while volume.image.store_block(List.filled(block_size, u8('?'))) < total { free += 1 }

  root_size = Int(Fs.files["v"].load_le64(16))
  total - free - blocks_in_files(volume).size - 2 - root_size.ceil_div(block_size)
}

fn blocks_in_files(volume: Volume) -> Set<Size> {
  var in_files = Set<Size>()
  for _, file in volume.tree().contents {
    for extent in file.extents(0, file.size()) {
      addresses = extent.addresses() else continue
      for block in addresses.start / block_size..=(addresses.end - 1) / block_size {
        in_files.add(block)
      }
    }
  }

  in_files
}

// Sessions' writes share blocks and span them, so a change can displace part of one or several.
fn change_at_random(edit volume: Volume, edit rng: random.Rng, may_undo: Bool = true) {
  session = "{rng.below(3)}"
  path = ["a", "d/a", "d/b"][rng.below(3)]
  if volume.tree().find("d") is none { volume.apply(session, :make_folder("d")) }
  data = List.filled(rng.below([10, 5000, 20_000][rng.below(3)]), u8('x'))
  match if volume.tree().find(path) is none { 0 } else { rng.below(7) } {
    0 => volume.write(session, path, :whole_file, data)
    1 | 2 => volume.write(session, path, :offset(rng.below(9000)), data)
    3 => volume.apply(session, :truncate(path, rng.below(9000)))
    4 => for _ in 0..40 { volume.write(session, path, :offset(rng.below(9000)), "y") }
    5 => volume.apply(session, :remove(if rng.below(2) == 0 { path } else { "d" }))
    else => if may_undo and volume.history().find_session(session) is not none {
      _ = volume.undo(session)
    }
  }
}

// Makes one command's changes, with enough records to fill some of the log's pages.
fn work_at_random(image: Path, seed: Int, may_undo: Bool) {
  var volume = Volume.open(image, :read_write), rng = random.new(seed)
  for _ in 0..=rng.below(3) { change_at_random(edit volume, edit rng, may_undo) }
  name = "n".repeat(1 + rng.below(3000))
  for action in [Action.make_folder(name), :remove(name)] { volume.apply("filer", action) }
  volume.commit()
}

fn files_of(image: Path) -> Map<Text, List<u8>> {
  var volume = Volume.open(image, :read_only), files = Map<Text, List<u8>>()
  for id in volume.tree().contents.keys() {
    path = volume.tree().path_of(id) else panic("it's in the tree")
    var found = List<u8>()
    volume.read(path, piece => found.extend(piece))
    files[path] = found
  }

  files
}

// Flips a bit in about half of the blocks that aren't a header's, the root's or a file's.
fn damage_history(edit rng: random.Rng) {
  in_files = blocks_in_files(Volume.open("v", :read_only))
  root_start = Int(Fs.files["v"].load_le64(8))
  root_end = root_start + Int(Fs.files["v"].load_le64(16)).ceil_div(block_size)
  for block in 2..Fs.files["v"].size / block_size {
    if in_files.has(block) or root_start <= block < root_end or rng.below(2) == 0 { continue }
    Fs.files["v"][block * block_size + rng.below(block_size)] ^= 1
  }
}

test "damage to the history never stops a change or alters a file" (seed: u32) {
  var rng = random.new(seed)
  limit = 10_000 + rng.below(50_000)
  format("v", limit)
  format("sound", limit)
  for round in 0..16 {
    if round >= 6 and rng.below(3) == 0 { damage_history(edit rng) }
    work = rng.below(1 << 30)
    work_at_random("v", work, may_undo: round < 6)
    work_at_random("sound", work, may_undo: round < 6)
    expect blocks_kept_by_history() * block_size <= limit
    expect files_of("v") == files_of("sound")
  }
}

test "the blocks that the history keeps from reuse fit in its limit" (seed: u32) {
  var rng = random.new(seed)
  limit = rng.below(60_000)
  format("v", limit)
  for _ in 0..15 {
    var volume = Volume.open("v", :read_write)
    for _ in 0..=rng.below(3) { change_at_random(edit volume, edit rng) }
    volume.commit()
    expect 0 <= blocks_kept_by_history() * block_size <= limit
  }

  expect_nothing_overwritten()
}

test "a new limit alters no file, and frees just the blocks that it should" (seed: u32) {
  var rng = random.new(seed)
  format("v", 1 << 20)
  for _ in 0..4 {
    for _ in 0..3 { work_at_random("v", rng.below(1 << 30), may_undo: true) }
    (files, limit) = (files_of("v"), rng.below(60_000))
    var volume = Volume.open("v", :read_write)
    volume.set_limit(limit)
    volume.commit()
    expect 0 <= blocks_kept_by_history() * block_size <= limit
    expect files_of("v") == files
    expect_nothing_overwritten()
  }
}

// Nothing that was overwritten is needed, even once all the history has been brought back.
fn expect_nothing_overwritten() {
  var volume = Volume.open("v", :read_only)
  for session in copy volume.history().sessions.reversed() {
    _ = volume.undo(session.name)
    for id in volume.tree().contents.keys() {
      volume.read(volume.tree().path_of(id) else panic("it's in the tree"), piece => {
        expect not piece.has('?')
      })
    }
  }
}
