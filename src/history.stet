// The bounded history of changes. All sessions share one log, from which the oldest changes expire
// first. Each record links to its session's previous one, so that undo can skip everyone else's.
import bytes { Bytes }
import ./change { Change }
import ./content { Extent, SessionId, Stamp }
import ./image { Damage, Image, block_size, blocks_of }
import ./range { Range }
import ./record_log { RecordLog }

// A session's changes are numbered from 1 to `count`, and those up to `expired` are gone. It stays
// listed even when they all are, so that it can still be reported as incomplete. Records that
// expired along with a change that was too large stay in the log until they're the oldest.
pub data Session {
  name: Text,
  count: u32 = 0,
  expired: u32 = 0,
  newest: Size = 0,  // The position of its latest record, if it has one.
} where expired <= count

// What expired to make room.
pub type Expiry =
  // No more than had to, which may be nothing.
  | as_needed
  // Every session's earlier changes, since the records that were due to expire were damaged.
  | all_for_damage

data Record { previous: Size, change: Change }

Record is Bytes { is_saved = true }

pub type History {
  pub readonly limit: Size,
  pub readonly sessions: List<Session> = [],
  log: RecordLog,
  // For each block, the number of displaced extents that are in it, if there are any.
  holds: Map<Size, Size> = Map(),
}

pub History is Bytes

pub fn History.new(limit: Size) -> History {
  claim result.limit == limit and result.fits()

  History { limit, log: RecordLog() }
}

// Counts the records, and the whole of each block that they stop from being reused.
pub fn History.space_used(self) -> Size { @log.space_used() + @holds.size * block_size }

// Whether the records and the displaced bytes fit in the limit, and so do the blocks that they keep
// in use. It's worked out without `space_used`.
pub spec fn History.fits(self) -> Bool {
  @log.total_size() + @holds.size * block_size <= @limit
    and (@log.pages.size + @holds.size) * block_size <= @limit
}

pub spec fn History.keeps_limit(self, before: History) -> Bool {
  @limit == before.limit and (@fits() or not before.fits())
}

pub spec fn History.uses(self, block: Size) -> Bool { @log.pages.has(block) or @holds.has(block) }

pub fn History.keep_blocks(self, edit image: Image) {
  claim if succeeds {
    every block: Size {
      image.is_in_use(block) == ((old image).is_in_use(block) or @uses(block))
    }
  }

  blocks = @log.pages + @holds.keys()
  for index, block in blocks {
    invariant every each: Size {
      image.is_in_use(each) == ((old image).is_in_use(each) or blocks[..index].has(each))
    }

    image.keep(Range { start: block, end: block + 1 })
  }
}

// The id that the session with this name has, or will have once it's added.
pub spec fn History.id_of(self, name: Str) -> Int {
  @sessions.find_where(session => session.name == name) else @sessions.size
}

// The number of changes that a session is counted as having made.
pub spec fn History.count_of(self, id: Int) -> Int { @sessions.get(id)?.count else 0 }

// Whether each session that was listed `before` still has its id.
pub spec fn History.keeps_names(self, before: History) -> Bool {
  every id, session in before.sessions { @sessions.get(id)?.name == session.name }
}

// Whether it has the records and blocks that it had `before`, and the same of other sessions.
spec fn History.differs_only_in(self, before: History, id: SessionId) -> Bool {
  identical(@log, before.log) and identical(@holds, before.holds) and every other: SessionId {
    other == id or @sessions.get(other) == before.sessions.get(other)
  }
}

// Whether it counts as expired just the changes that had been made `before`.
spec fn History.has_expired_all(self, before: History) -> Bool {
  every id, session in before.sessions { @sessions.get(id)?.expired == session.count }
}

// Whether it has the same sessions and changes as `before`, and nothing that had expired is back.
spec fn History.only_expires(self, before: History) -> Bool {
  @sessions.size == before.sessions.size and every id, was in before.sessions {
    now = @sessions[id]
    now.name == was.name and now.count == was.count and now.expired >= was.expired
  }
}

// Whether it has the same sessions, records and blocks as `before`, whatever its limit.
pub spec fn History.has_all_of(self, before: History) -> Bool {
  identical(self, History { ..before, limit: @limit })
}

// Whether it has this limit and fits in it, and is otherwise as it was if it already did.
pub spec fn History.is_limited_to(self, before: History, limit: Size) -> Bool {
  @limit == limit
    and @fits()
    and @only_expires(before)
    and (before.space_used() > limit or @has_all_of(before))
}

pub fn History.find_session(self, name: Str) -> SessionId? {
  claim if result is some(id) {
    id == @id_of(name) < @sessions.size
  } else {
    @id_of(name) == @sessions.size
  }

  u32(try @sessions.find_where(session => session.name == name))
}

// The session with this name, which has made no changes if it isn't listed.
pub fn History.session(self, name: Str) -> Session {
  if @find_session(name) is some(id) { @sessions[id] } else { Session { name } }
}

// Returns the stamp that a session's next change follows, and adds the session if it's new.
pub fn History.resume(edit self, name: Str) -> Stamp {
  claim result.session == (old self).id_of(name) and result.number == @count_of(result.session)
  claim @keeps_names(old self) and @sessions.get(result.session)?.name == name
  claim every id: SessionId { @count_of(id) == (old self).count_of(id) }

  session = @find_session(name) else u32(@sessions.size)
  if session == @sessions.size { @sessions.push(Session { name }) }
  Stamp { session, number: @sessions[session].count }
}

// Keeps a change unless it's too large, and expires the oldest ones to make room for it.
pub fn History.add(edit self, edit image: Image, take change: Change) -> ignorable Expiry {
  proved require change.stamp.number == @count_of(change.stamp.session) + 1

  // Each change is counted once, and expiry never lowers a count.
  claim if succeeds {
    every id: SessionId {
      @count_of(id)
        == (old self).count_of(id) + if id == (old change).stamp.session { 1 } else { 0 }
    }
  }

  claim @keeps_names(old self)
  claim @limit == old @limit
    and if succeeds {
      (@space_used() <= @limit and @fits())
        or @differs_only_in(old self, (old change).stamp.session)
    }

  // Nobody else loses any history, or any room, for a change that isn't kept.
  claim if succeeds {
    id = (old change).stamp.session
    @sessions[id].expired < @sessions[id].count or @differs_only_in(old self, id)
  }

  // One that's kept is stored and its blocks are held. Nothing expires while there's room for it.
  claim if succeeds and @sessions[(old change).stamp.session].expired < (old change).stamp.number {
    last hold(_, held) returned _
      and held == old change
      and hold.calls.size == 1 + History.start_over.calls.size
      and RecordLog.append.calls.size == 1
  }

  claim before History.expire_oldest(history, _) {
    last History.has_room_for(asked, _) returned false and identical(asked, history)
  }

  claim before History.start_over(history, _) {
    history.log.is_empty() or History.expire_oldest failed _
  }

  // If it drops the history, every earlier change of every session is counted as expired.
  claim if succeeds and result is :all_for_damage { @has_expired_all(old self) }

  Stamp { session: id, number } = change.stamp
  record = Record { previous: @sessions[id].newest, change }
  encoded = bytes.encode(record)
  if is_too_large(record.change, encoded.size, @limit) {
    @sessions[id].count = number
    @sessions[id].expired = number
    return :as_needed
  }

  hold(edit @holds, record.change)
  var expiry = Expiry.as_needed
  while not @has_room_for(encoded.size) {
    invariant last hold(_, held) returned _ and held == record.change
    invariant hold.calls.size == 1 + History.start_over.calls.size

    // An empty log may begin partway through a page, all of which would count.
    if @log.is_empty() {
      @start_over(record.change)
      continue
    }

    @expire_oldest(edit image) catch Damage(_) {
      @start_over(record.change)
      expiry = :all_for_damage
    }
  }

  @sessions[id].newest = @log.append(edit image, encoded)
  @sessions[id].count = number
  expiry
}

// Expires changes if they no longer fit.
pub fn History.set_limit(edit self, edit image: Image, limit: Size) -> ignorable Expiry {
  claim if succeeds { @is_limited_to(old self, limit) }
  claim if succeeds and result is :all_for_damage { @has_expired_all(old self) }

  @limit = limit
  if @space_used() <= limit { return :as_needed }

  // This reads every record. Damage to one only costs the whole history once it's due to expire.
  @drop_too_large(edit image) catch Damage(_) {}
  while @space_used() > limit {
    invariant @only_expires(old self)

    @expire_oldest(edit image) catch Damage(_) {
      @expire_all()
      return :all_for_damage
    }
  }

  :as_needed
}

// Expires each change that's too large, with its session's earlier ones, so that it
// pushes out nobody else's. The log is then rewritten without the records that have expired.
fn History.drop_too_large(edit self, edit image: Image) {
  claim @limit == old @limit and @only_expires(old self)
  claim if fails { identical(self, old self) }

  var kept = History { limit: @limit, sessions: @sessions, log: RecordLog() }
  var has_any_to_drop = false
  @log.each_record(edit image, (edit _image, encoded) => {
    change = decode(encoded).change
    edit session = kept.sessions[change.stamp.session]
    if is_too_large(change, encoded.size, @limit) {
      session.expired = max(session.expired, change.stamp.number)
    }

    if change.stamp.number <= session.expired { has_any_to_drop = true }
  })

  if not has_any_to_drop { return }
  @log.each_record(edit image, (edit same_image, encoded) => {
    kept.keep_unless_expired(edit same_image, decode(encoded).change)
  })

  self = kept
}

fn History.keep_unless_expired(edit self, edit image: Image, take change: Change) {
  edit session = @sessions[change.stamp.session]
  if change.stamp.number <= session.expired { return }
  hold(edit @holds, change)
  session.newest =
    @log.append(edit image, bytes.encode(Record { previous: session.newest, change }))
}

// Expires every change, and holds only the next one's blocks.
fn History.start_over(edit self, next: Change) {
  claim are_held(@holds, Map(), next.displaced_extents())

  @expire_all()
  hold(edit @holds, next)
}

// It reads no record, so damage can't stop it.
fn History.expire_all(edit self) {
  for edit session in @sessions { session.expired = session.count }
  @log = RecordLog()
  @holds.clear()
}

// Whether a change wouldn't fit even in a history that had nothing else.
fn is_too_large(change: Change, record_size: Size, limit: Size) -> Bool {
  var held = Set<Size>()
  for extent in change.displaced_extents() {
    blocks = blocks_of(extent.addresses() else continue)
    for block in blocks.start..blocks.end { held.add(block) }
  }

  RecordLog().space_with(record_size) + held.size * block_size > limit
}

fn History.has_room_for(self, record_size: Size) -> Bool {
  @log.space_with(record_size) + @holds.size * block_size <= @limit
}

fn History.expire_oldest(edit self, edit image: Image) {
  // The change whose record goes is the one that lets go of its blocks, and is counted as expired.
  claim if succeeds {
    last decode returned record
      and @sessions[record.change.stamp.session].expired
        == max((old @sessions)[record.change.stamp.session].expired, record.change.stamp.number)
      and are_held(old @holds, @holds, record.change.displaced_extents())
  }

  change = decode(@log.remove_oldest(edit image)).change
  edit session = @sessions[change.stamp.session]
  session.expired = max(session.expired, change.stamp.number)
  release(edit @holds, change)
}

// Whether `more` is `fewer` with one hold added on each block for each extent that's in it.
spec fn are_held(more: Map<Size, Size>, fewer: Map<Size, Size>, extents: [Extent]) -> Bool {
  every block: Size {
    holds_on(more, block) == holds_on(fewer, block) + count_in(extents, block)
  }
}

spec fn holds_on(holds: Map<Size, Size>, block: Size) -> Int { holds.get(block) else 0 }

spec fn count_in(extents: [Extent], block: Int) -> Int {
  extents.count(
    extent => extent.cell.source is :stored(shift)
      and extent.range.start + shift < (block + 1) * block_size
      and block * block_size < extent.range.end + shift
  )
}

// Whether it has only blocks that are held, so that its size counts those.
spec fn is_tidy(holds: Map<Size, Size>) -> Bool {
  every _, count in holds { count > 0 }
}

fn hold(edit holds: Map<Size, Size>, change: Change) {
  claim are_held(holds, old holds, change.displaced_extents())
  claim if is_tidy(old holds) { is_tidy(holds) }

  extents = change.displaced_extents()
  for index, extent in extents {
    invariant are_held(holds, old holds, extents[..index])
    invariant if is_tidy(old holds) { is_tidy(holds) }

    blocks = blocks_of(extent.addresses() else continue)
    spec before = holds
    for block in blocks.start..blocks.end {
      invariant every each: Size {
        holds_on(holds, each)
          == holds_on(before, each) + if blocks.start <= each < block { 1 } else { 0 }
      }

      invariant if is_tidy(old holds) { is_tidy(holds) }

      holds.get_or_insert(block, 0) += 1
    }
  }
}

fn release(edit holds: Map<Size, Size>, change: Change) {
  claim are_held(old holds, holds, change.displaced_extents())
  claim if is_tidy(old holds) { is_tidy(holds) }

  extents = change.displaced_extents()
  for extent in extents {
    blocks = blocks_of(extent.addresses() else continue)
    spec before = holds
    for block in blocks.start..blocks.end {
      invariant every each: Size {
        holds_on(before, each)
          == holds_on(holds, each) + if blocks.start <= each < block { 1 } else { 0 }
      }

      invariant if is_tidy(old holds) { is_tidy(holds) }

      holds[block] -= 1
      if holds[block] == 0 { _ = holds.swap_remove(block) }
    }
  }
}

fn decode(record: [u8]) -> Record {
  bytes.try_decode<Record>(record) else fail Damage.bad_history
}

// Returns a session's changes that haven't expired, newest first.
pub fn History.chain(self, edit image: Image, id: SessionId) -> List<Change> {
  require id < @sessions.size
  claim if succeeds { result.size == @sessions[id].count - @sessions[id].expired }
  claim if succeeds {
    every index, change in result {
      change.stamp.session == id and change.stamp.number == @sessions[id].count - index
    }
  }

  // It reads no record but those that it returns.
  claim if succeeds { RecordLog.record_at.calls.size == result.size }
  claim never uses files except [RecordLog.record_at]

  session = @sessions[id]
  var changes = List<Change>(), position = session.newest
  while changes.size < session.count - session.expired {
    record = decode(@log.record_at(edit image, position))
    if record.change.stamp != (Stamp { session: id, number: u32(session.count - changes.size) }) {
      fail Damage.bad_history
    }

    position = record.previous
    changes.push(take record.change)
  }

  changes
}
