import codec
import random
import system { FakeDisk }
import ./content { Cell, Extent }
import ./image as images

with Fs, Disk, FileInfo, FileControl = FakeDisk.new()

fn new_image() -> Image {
  images.create("v", "")
  var (image, _) = images.open("v", :read_write)
  image
}

// A session's next change, which is a write that displaced one byte of each of these blocks.
fn History.next_write(edit self, name: Str, blocks: [Int], path: Str = "a") -> Change {
  last = @resume(name)
  displaced = List.filled_by(blocks.size, at => Extent {
    range: Range { start: at, end: at + 1 },
    cell: Cell { stamp: none, source: :stored(blocks[at] * block_size) },
  })

  Change {
    stamp: Stamp { ..last, number: last.number + 1 },
    node: 1,
    path,
    effect: :wrote(displaced),
  }
}

fn History.displace(edit self, edit image: Image, name: Str, block: Int) -> Change {
  change = @next_write(name, [block])
  @add(edit image, change)
  change
}

// Every change that has a record in the log, oldest first.
fn History.logged(self, edit image: Image) -> List<Change> {
  var changes = List<Change>(), position = @log.start
  while position < @log.end() {
    record = @log.record_at(edit image, position)
    changes.push(decode(record).change)
    position += 8 + record.size
  }

  changes
}

fn blocks_in(changes: [Change]) -> Set<Int> {
  extents = changes.flat_map(change => change.displaced_extents())
  Set.of(extents.filter_map(extent => extent.addresses()).map(range => range.start / block_size))
}

// A history, and what it should hold.
data Trial {
  image: Image,
  history: History,
  // The changes that weren't too large, oldest first.
  fitting: List<Change> = [],
  // For each session, the number of its latest change that was.
  too_large: Map<SessionId, u32> = Map(),
}

fn Trial.add(edit self, name: Str, blocks: [Int], path: Str = "a") {
  change = @history.next_write(name, blocks, path)
  record = Record { previous: @history.sessions[change.stamp.session].newest, change }
  space_alone = 8 + bytes.encode(record).size + Set.of(blocks).size * block_size
  before = @history.logged(edit @image)
  @history.add(edit @image, change)
  logged = @history.logged(edit @image)
  if space_alone > @history.limit {
    @too_large[change.stamp.session] = change.stamp.number
    expect logged == before
  } else {
    @fitting.push(change)
    expect logged.size > 0 and logged == @fitting.last_items(logged.size)
  }

  expect @history.space_used() <= @history.limit
  expect Set.of(@history.holds.keys().map(block => Int(block))) == blocks_in(logged)
  for id in 0..@history.sessions.size {
    lost = @too_large.get(u32(id)) else 0
    expect @history.chain(edit @image, u32(id))
      == logged.filter(each => each.stamp.session == id and each.stamp.number > lost).reversed()
  }
}

type Block = Int where 10 <= it <= 15

test "the newest changes are kept, and only their blocks are held" (
  writes: List<(Bool, Block)>,
  limit: u16,
) {
  var trial = Trial { image: new_image(), history: History(limit / 2) }
  for (is_job, block) in writes {
    trial.add(if is_job { "job" } else { "secretary" }, [block])
  }
}

// A long path makes a record cross the log's pages, or be too large all by itself.
fn Trial.add_any(edit self, edit rng: random.Rng) {
  blocks = List.filled_by(rng.below([2, 8][rng.below(2)]), _ => 10 + rng.below(6))
  @add("{rng.below(3)}", blocks, "a".repeat(1 + rng.below([10, 1000, 9000][rng.below(3)])))
}

test "a change is kept if it would fit alone, and otherwise only its session pays" (seed: u32) {
  var rng = random.new(seed)
  var trial = Trial { image: new_image(), history: History(rng.below(30_000)) }
  for _ in 0..40 { trial.add_any(edit rng) }
}

test "a change that fills the history exactly is kept, and one more byte is too large" {
  var empty = History(0)
  record = Record { previous: 0, change: empty.next_write("job", [10, 11, 11]) }
  limit = 8 + bytes.encode(record).size + 2 * block_size
  short_by = each(0, 1)
  var trial = Trial { image: new_image(), history: History(limit - short_by) }
  trial.add("job", [10, 11, 11])
  expect trial.history.sessions[0].expired == short_by
}

test "the change that reaches a damaged page is kept, and all that came before it expires" (
  seed: u32,
) {
  var rng = random.new(seed)
  var trial = Trial { image: new_image(), history: History(20_000 + rng.below(40_000)) }
  while trial.history.log.pages.size < 3 { trial.add_any(edit rng) }

  // A copy of the history that isn't damaged shows which change is the first to need the page.
  var sound = copy trial.history
  page = rng.below(sound.log.pages.size)
  page_start = (sound.log.start / block_size + page) * block_size
  first_damaged = max(page_start, sound.log.start)
  flipped = sound.log.pages[page] * block_size + rng.below(block_size)
  loop {
    (name, path) = ("{rng.below(3)}", "a".repeat(1 + rng.below(3000)))
    blocks = List.filled_by(rng.below(3), _ => 10 + rng.below(6))
    trial.image.forget_last_read()
    Fs.files["v"][flipped] ^= 1
    change = trial.history.next_write(name, blocks, path)
    trial.history.add(edit trial.image, change)
    Fs.files["v"][flipped] ^= 1

    sound.add(edit trial.image, sound.next_write(name, blocks, path))
    if sound.log.start > first_damaged {
      trial.fitting = [change]
      break
    }

    expect trial.history.sessions == sound.sessions
  }

  expect trial.history.logged(edit trial.image) == trial.fitting
  expect trial.history.sessions.sum(session => Int(session.count - session.expired)) == 1
  for _ in 0..10 { trial.add_any(edit rng) }
}

// An image keeps the block that it read last, and wouldn't notice damage to that one.
fn Image.forget_last_read(edit self) {
  start = @store_block(List.filled(block_size, u8(0))) * block_size
  @read(Range { start, end: start + 1 }, _ => {})
}

test "nothing expires while there's room" {
  var image = new_image(), history = History(3 * block_size)
  for block in [10, 11, 11] { _ = history.displace(edit image, "job", block) }
  expect history.sessions[0].expired == 0
  _ = history.displace(edit image, "secretary", 12)
  expect history.sessions[0].expired == 1 and history.sessions[1].expired == 0
}

test "a chain is read without the pages that hold only other sessions' changes" {
  var image = new_image(), history = History(1 << 20)
  first = history.displace(edit image, "job", 10)
  while history.log.pages.size < 10 { _ = history.displace(edit image, "secretary", 10) }
  last = history.displace(edit image, "job", 10)
  for page in history.log.pages[1..] { Fs.files["v"][page * block_size] ^= 1 }
  expect history.chain(edit image, 0) == [last, first]
  expect history.chain(edit image, 1) fails Damage.bad_block(_)
}

test "a write that was saved before records had the file's size can still be read" {
  saved = codec.from_hex(
    "82731120730084c60db1c93ae3ccff82766ba88f010144666f726dc1bd70a10269f40ef682c60d"
      + "173282766ba88f0200c1b39319003082241ff461080001"
  )
  change = decode(saved else panic("it's hex")).change
  expect change.path == "form" and change.old_size is none
  expect change.displaced_extents() is [extent] and extent.range == Range { start: 0, end: 8 }
}
