import random
import system { FakeDisk }
import ./office { Office }

with Fs, Disk, FileInfo, FileControl = FakeDisk.new()

// The office never reuses an address, so this notices a block that's freed while it's still needed.
test "a volume whose history expires agrees with an office in memory" (seed: u32) {
  var rng = random.new(seed), office = Office()
  format("v", 10_000 * rng.below(8))
  for round in 0..40 {
    var volume = Volume.open("v", :read_write)
    session = u32(if round < 3 { round } else { rng.below(3) })
    path = "file{rng.below(3)}"
    choice = if round < 3 { 0 } else { rng.below(6) }
    if choice == 5 {
      outcome = volume.undo("{session}")
      office.recorders[session].changes.retain(each => each.stamp.number > outcome.session.expired)
      expect outcome.conflicts == office.undo(session)
    } else if choice >= 3 and office.tree.find(path) is not none {
      action: Action = if choice == 3 { :remove(path) } else { :move(path, "file{rng.below(3)}") }
      volume.apply("{session}", action)
      office.act(session, action)
    } else {
      text = "<{round}>".repeat(1 + rng.below(1500))
      position: Position = if choice == 0 { :whole_file } else { :offset(rng.below(5000)) }
      volume.write("{session}", path, position, text)
      office.act(session, :write(path, position, [office.store(text)]))
    }

    volume.commit()
  }

  var volume = Volume.open("v", :read_only)
  expect volume.tree().entries == office.tree.entries
  for id, entry in office.tree.entries {
    var found = List<u8>()
    volume.read(entry.place.name, piece => found.extend(piece))
    expect found.replace("\0", ".") == office.text_of(id).bytes
  }
}
