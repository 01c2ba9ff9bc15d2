import system { FakeDisk }
import ./content { Cell, Extent }
import ./image as images

with Fs, Disk, FileInfo, FileControl = FakeDisk.new()

fn new_image() -> Image {
  images.create("v", "")
  var (image, _) = images.open("v", :read_write)
  image
}

// Adds a write that displaced one byte of a block.
fn History.displace(edit self, edit image: Image, name: Str, block: Int) -> Change {
  last = @resume(name)
  extent = Extent {
    range: Range { start: 0, end: 1 },
    cell: Cell { stamp: none, source: :stored(block * block_size) },
  }

  change = Change {
    stamp: Stamp { ..last, number: last.number + 1 },
    node: 1,
    path: "a",
    effect: :wrote([extent]),
  }

  @add(edit image, change)
  change
}

type Block = Int where 10 <= it <= 15

test "the newest changes are kept, and only their blocks are held" (
  writes: List<(Bool, Block)>,
  limit: u16,
) {
  var image = new_image(), history = History(limit / 2), all = List<Change>()
  for (is_job, block) in writes {
    all.push(history.displace(edit image, if is_job { "job" } else { "secretary" }, block))
    expect history.space_used() <= limit / 2
  }

  expired = history.sessions.sum(session => Int(session.expired))
  for id in 0..history.sessions.size {
    expect history.chain(edit image, u32(id))
      == all[expired..].filter(change => change.stamp.session == id).reversed()
  }

  expect Set.of(history.holds.keys().map(block => Int(block)))
    == Set.of(writes[expired..].map(write => Int(write.1)))
}

test "nothing expires while there's room" {
  var image = new_image(), history = History(3 * block_size)
  for block in [10, 11, 11] { _ = history.displace(edit image, "job", block) }
  expect history.sessions[0].expired == 0
  _ = history.displace(edit image, "secretary", 12)
  expect history.sessions[0].expired == 1 and history.sessions[1].expired == 0
}

test "a chain is read without the pages that hold only other sessions' changes" {
  var image = new_image(), history = History(1 << 20)
  first = history.displace(edit image, "job", 10)
  while history.log.pages.size < 10 { _ = history.displace(edit image, "secretary", 10) }
  last = history.displace(edit image, "job", 10)
  for page in history.log.pages[1..] { Fs.files["v"][page * block_size] ^= 1 }
  expect history.chain(edit image, 0) == [last, first]
  expect history.chain(edit image, 1) fails Damage.bad_block(_)
}
