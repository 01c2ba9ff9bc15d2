import codec
import random
import system { FakeDisk }
import ./content { Cell, Extent }
import ./image as images

with Fs, Disk, FileInfo, FileControl = FakeDisk.new()

fn new_image() -> Image {
  images.create("v", "")
  var (image, _) = images.open("v", :read_write)
  image
}

// A session's next change, which is a write that displaced one byte of each of these blocks.
fn History.next_write(edit self, name: Str, blocks: [Int], path: Str = "a") -> Change {
  last = @resume(name)
  displaced = List.filled_by(blocks.size, at => Extent {
    range: Range { start: at, end: at + 1 },
    cell: Cell { stamp: none, source: :stored(blocks[at] * block_size) },
  })

  Change {
    stamp: Stamp { ..last, number: last.number + 1 },
    node: 1,
    path,
    effect: :wrote(displaced),
  }
}

fn History.displace(edit self, edit image: Image, name: Str, block: Int) -> Change {
  change = @next_write(name, [block])
  @add(edit image, change)
  change
}

// Every record in the log, oldest first.
fn History.records(self, edit image: Image) -> List<List<u8>> {
  var records = List<List<u8>>(), position = @log.start
  while position < @log.end() {
    record = @log.record_at(edit image, position)
    records.push(record)
    position += 8 + record.size
  }

  records
}

fn History.logged(self, edit image: Image) -> List<Change> {
  @records(edit image).map(record => decode(record).change)
}

fn blocks_in(changes: [Change]) -> Set<Int> {
  extents = changes.flat_map(change => change.displaced_extents())
  Set.of(extents.filter_map(extent => extent.addresses()).map(range => range.start / block_size))
}

// A history, and what it should hold.
data CheckedHistory {
  image: Image,
  history: History,
  // The changes that weren't too large, oldest first.
  fitting: List<Change> = [],
  // For each session, the number of its latest change that was.
  too_large: Map<SessionId, u32> = Map(),
}

fn CheckedHistory.add(edit self, name: Str, blocks: [Int], path: Str = "a") {
  change = @history.next_write(name, blocks, path)
  record = Record { previous: @history.sessions[change.stamp.session].newest, change }
  space_alone = 8 + bytes.encode(record).size + Set.of(blocks).size * block_size
  before = @history.logged(edit @image)
  @history.add(edit @image, change)
  logged = @history.logged(edit @image)
  if space_alone > @history.limit {
    @too_large[change.stamp.session] = change.stamp.number
    expect logged == before
  } else {
    @fitting.push(change)
    expect logged.size > 0 and logged == @fitting.last_items(logged.size)
  }

  @expect_in_step(logged)
}

// The held blocks and each session's chain have to agree with the records in the log.
fn CheckedHistory.expect_in_step(edit self, logged: [Change]) {
  expect @history.space_used() <= @history.limit
  expect Set.of(@history.holds.keys().map(block => Int(block))) == blocks_in(logged)
  for id in 0..@history.sessions.size {
    lost = @too_large.get(u32(id)) else 0
    expect @history.chain(edit @image, u32(id))
      == logged.filter(each => each.stamp.session == id and each.stamp.number > lost).reversed()
  }
}

type Block = Int where 10 <= it <= 15

test "the newest changes are kept, and only their blocks are held" (
  writes: List<(Bool, Block)>,
  limit: u16,
) {
  var checked = CheckedHistory { image: new_image(), history: History(limit / 2) }
  for (is_job, block) in writes {
    checked.add(if is_job { "job" } else { "secretary" }, [block])
  }
}

// A long path makes a record cross the log's pages, or be too large all by itself.
fn CheckedHistory.add_any(edit self, edit rng: random.Rng) {
  blocks = List.filled_by(rng.below([2, 8][rng.below(2)]), _ => 10 + rng.below(6))
  @add("{rng.below(3)}", blocks, "a".repeat(1 + rng.below([10, 1000, 9000][rng.below(3)])))
}

test "a change is kept if it would fit alone, and otherwise only its session pays" (seed: u32) {
  var rng = random.new(seed)
  var checked = CheckedHistory { image: new_image(), history: History(rng.below(30_000)) }
  for _ in 0..40 { checked.add_any(edit rng) }
}

fn CheckedHistory.set_limit(edit self, limit: Size) {
  var wanted = @history.logged(edit @image)
  has_to_shrink = @history.space_used() > limit
  if has_to_shrink {
    for index, record in @history.records(edit @image) {
      Stamp { session, number } = wanted[index].stamp
      if 8 + record.size + blocks_in([wanted[index]]).size * block_size > limit {
        @too_large[session] = max(@too_large.get(session) else 0, number)
      }
    }

    wanted.retain(each => each.stamp.number > (@too_large.get(each.stamp.session) else 0))
  }

  expect @history.set_limit(edit @image, limit) == :as_needed and @history.limit == limit
  @fitting = @history.logged(edit @image)
  expect @fitting == wanted.last_items(if has_to_shrink { @fitting.size } else { wanted.size })
  @expect_in_step(@fitting)

  // One more change wouldn't have fitted, even if its record began at the very end of a page.
  if @fitting.size < wanted.size {
    with_one_more = wanted.last_items(@fitting.size + 1)
    sizes = with_one_more.sum(change => 8 + bytes.encode(Record { previous: 1 << 20, change }).size)
    expect sizes + (blocks_in(with_one_more).size + 1) * block_size > limit
  }
}

test "a new limit drops what's too large for it, and then only as much as it has to" (seed: u32) {
  var rng = random.new(seed)
  var checked = CheckedHistory { image: new_image(), history: History(rng.below(80_000)) }
  for _ in 0..4 {
    for _ in 0..rng.below(20) { checked.add_any(edit rng) }
    used = checked.history.space_used()
    checked.set_limit(
      [rng.below(80_000), rng.below(used + 1), used, max(used - 1, 0)][rng.below(4)]
    )
  }
}

test "a change that fills a new limit exactly is kept, and with one byte less only it goes" {
  var checked = CheckedHistory { image: new_image(), history: History(1 << 20) }
  checked.add("secretary", [12])
  checked.add("job", [10, 11, 11])
  short_by = each(0, 1)
  checked.set_limit(
    8 + checked.history.records(edit checked.image)[1].size + 2 * block_size - short_by
  )
  expect checked.history.sessions.map(session => Int(session.expired)) == [1 - short_by, short_by]
}

test "a new limit leaves damage alone if it isn't due to expire" {
  var image = new_image(), history = History(1 << 20)
  _ = history.displace(edit image, "job", 10)
  while history.log.pages.size < 3 { _ = history.displace(edit image, "secretary", 11) }
  Fs.files["v"][history.log.pages[2] * block_size] ^= 1
  expect history.set_limit(edit image, history.space_used() - 1) == :as_needed
  expect history.sessions.map(session => Int(session.expired)) == [1, 0]
}

test "a change that fills the history exactly is kept, and one more byte is too large" {
  var empty = History(0)
  record = Record { previous: 0, change: empty.next_write("job", [10, 11, 11]) }
  limit = 8 + bytes.encode(record).size + 2 * block_size
  short_by = each(0, 1)
  var checked = CheckedHistory { image: new_image(), history: History(limit - short_by) }
  checked.add("job", [10, 11, 11])
  expect checked.history.sessions[0].expired == short_by
}

test "the change that reaches a damaged page is kept, and all that came before it expires" (
  seed: u32,
) {
  var rng = random.new(seed)
  var checked = CheckedHistory { image: new_image(), history: History(20_000 + rng.below(40_000)) }
  while checked.history.log.pages.size < 3 { checked.add_any(edit rng) }

  // A copy of the history that isn't damaged shows which change is the first to need the page.
  var sound = copy checked.history
  page = rng.below(sound.log.pages.size)
  page_start = (sound.log.start / block_size + page) * block_size
  first_damaged = max(page_start, sound.log.start)
  flipped = sound.log.pages[page] * block_size + rng.below(block_size)
  loop {
    (name, path) = ("{rng.below(3)}", "a".repeat(1 + rng.below(3000)))
    blocks = List.filled_by(rng.below(3), _ => 10 + rng.below(6))
    checked.image.forget_last_read()
    Fs.files["v"][flipped] ^= 1
    change = checked.history.next_write(name, blocks, path)
    checked.history.add(edit checked.image, change)
    Fs.files["v"][flipped] ^= 1

    sound.add(edit checked.image, sound.next_write(name, blocks, path))
    if sound.log.start > first_damaged {
      checked.fitting = [change]
      break
    }

    expect checked.history.sessions == sound.sessions
  }

  expect checked.history.logged(edit checked.image) == checked.fitting
  expect checked.history.sessions.sum(session => Int(session.count - session.expired)) == 1
  for _ in 0..10 { checked.add_any(edit rng) }
}

// An image keeps the block that it read last, and wouldn't notice damage to that one.
fn Image.forget_last_read(edit self) {
  start = @store_block(List.filled(block_size, u8(0))) * block_size
  @read(Range { start, end: start + 1 }, _ => {})
}

test "nothing expires while there's room" {
  var image = new_image(), history = History(3 * block_size)
  for block in [10, 11, 11] { _ = history.displace(edit image, "job", block) }
  expect history.sessions[0].expired == 0
  _ = history.displace(edit image, "secretary", 12)
  expect history.sessions[0].expired == 1 and history.sessions[1].expired == 0
}

test "a chain is read without the pages that hold only other sessions' changes" {
  var image = new_image(), history = History(1 << 20)
  first = history.displace(edit image, "job", 10)
  while history.log.pages.size < 10 { _ = history.displace(edit image, "secretary", 10) }
  last = history.displace(edit image, "job", 10)
  for page in history.log.pages[1..] { Fs.files["v"][page * block_size] ^= 1 }
  expect history.chain(edit image, 0) == [last, first]
  expect history.chain(edit image, 1) fails Damage.bad_block(_)
}

test "a write that was saved before records had the file's size can still be read" {
  saved = codec.from_hex(
    "82731120730084c60db1c93ae3ccff82766ba88f010144666f726dc1bd70a10269f40ef682c60d"
      + "173282766ba88f0200c1b39319003082241ff461080001"
  )
  change = decode(saved else panic("it's hex")).change
  expect change.path == "form" and change.old_size is none
  expect change.displaced_extents() is [extent] and extent.range == Range { start: 0, end: 8 }
}
