// Audits undo against a slow model that keeps every version of every byte and name, in stacks.
// The model drops each version that undo didn't list as a conflict, and has to end up like the
// tree.
import random
import ./conflict { Conflict, Reason }
import ./content { SessionId }
import ./office { Office }
import ./tree { root }

pub data Version<T> { session: SessionId, number: u32, value: T?, is_expired: Bool = false }
pub data Spot { folder: Int, name: Text }

pub data Item {
  is_folder: Bool,
  names: List<Version<Spot>> = [],
  bytes: List<List<Version<u8>>> = [],
  // The offsets that undo has turned back into holes, and that haven't changed since.
  holes: Set<Int> = Set(),
  // A size that a truncation set, and that an undo has kept.
  kept_size: Int = 0,
}

// A change, with the path that its item had just before, or was created at. `displaced` has the
// session and number of each write whose bytes it overwrote or removed. `was` is the whole file
// just before, and `touched` is the offsets that it wrote, cut off or removed. `covers_others` says
// whether another session had been the last to touch any of those.
pub data Logged {
  session: SessionId,
  number: u32,
  verb: Text,
  item: Int,
  path: Text,
  displaced: List<(SessionId, u32)>,
  was: Text,
  touched: List<Int>,
  covers_others: Bool,
  holes: List<Int>,  // Those of them that were inside the file, with no value.
}

pub data Model {
  // Item 0 is the top folder, and the others are in order of creation.
  items: List<Item> = [Item { is_folder: true }],
  counts: [u32; 3] = [0; 3],
  // Everyone's changes that haven't expired, oldest first.
  log: List<Logged> = [],
}

// Whether an undo of this session has to reverse this version, or else list it.
fn Version.is_owed_by(self, session: SessionId) -> Bool { @session == session and not @is_expired }

fn top<T: Copy + Owned>(stack: [Version<T>]) -> T? { (try stack.last()).value }

fn Item.size(self) -> Int {
  max((@bytes.find_last_where(stack => top(stack) is not none) else -1) + 1, @kept_size)
}

// A file's bytes, with a dot for each zero.
pub fn Item.text(self) -> Text {
  @bytes[..@size()].map(stack => top(stack) else '.').into_text_lossy()
}

fn Item.reach(self) -> Int {
  (@bytes.find_last_where(stack => stack.size > 0) else -1) + 1
}

pub fn Model.path(self, id: Int) -> Text? {
  if id == 0 { return "" }
  spot = try top(@items[id].names)
  if spot.folder == 0 { spot.name } else { "{try @path(spot.folder)}/{spot.name}" }
}

fn Model.find(self, path: Str) -> Int? {
  var id = 0
  for name in path.split('/') {
    id = try @items.find_where(item => top(item.names) == Spot { folder: id, name })
  }

  id
}

// Returns none if the path's folder doesn't exist.
fn Model.spot(self, path: Str) -> Spot? {
  (parent, some(name)) = path.cut_last('/') else return Spot { folder: 0, name: path }
  folder = try @find(parent)
  if @items[folder].is_folder { Spot { folder, name } } else { none }
}

fn Model.is_file(self, path: Str) -> Bool { @find(path) is some(id) and not @items[id].is_folder }

fn Model.paths(self) -> List<Text> {
  List.filled_by(@items.size, id => @path(id))[1..].filter_map(path => path)
}

pub fn Model.state(self) -> Text {
  var lines = List<Text>()
  for id, item in @items {
    path = @path(id) else continue
    if id > 0 {
      lines.push(if item.is_folder { "{path}/" } else { "{path}={item.text()}" })
    }
  }

  lines.sorted().join(" ")
}

// Returns the change's number. `covered` is the bytes that it overwrites or removes, from `at` on.
fn Model.record(
  edit self,
  session: SessionId,
  verb: Str,
  item: Int,
  path: Str,
  covered: [List<Version<u8>>] = [],
  at: Int = 0,
) -> u32 {
  displaced = covered
    .filter_map(stack => stack.last())
    .filter(version => (version.value else '.') != '.')
    .map(version => (version.session, version.number))
  was = @items.get(item)?.text() else ""
  touched =
    List.filled_by(if verb == "remove" { was.size } else { covered.size }, index => at + index)
  covers_others = covered.any(stack => stack.last() is some(last) and last.session != session)
  holes = touched.filter(offset => offset < was.size and top(covered[offset - at]) is none)
  number = @counts[session] + 1
  @counts[session] = number
  @log.push(Logged {
    session,
    number,
    verb,
    item,
    path,
    displaced,
    was,
    touched,
    covers_others,
    holes,
  })

  number
}

pub fn Model.expired(self, session: SessionId) -> Int {
  @counts[session] - @log.count(change => change.session == session)
}

// The number of writes whose bytes the history has to keep.
pub fn Model.displaced_writes(self) -> Int {
  Set.of(@log.flat_map(change => change.displaced)).size
}

pub fn Model.expire_oldest(edit self) { @expire(0) }

// Expires a session's changes up to this one, and nobody else's.
pub fn Model.expire_through(edit self, session: SessionId, number: Int) {
  for index in reverse 0..@log.size {
    if @log[index].session == session and @log[index].number <= number { @expire(index) }
  }
}

fn Model.expire(edit self, index: Int) {
  change = @log.remove(index)
  edit item = @items[change.item]
  mark_expired(edit item.names, change)
  for edit stack in item.bytes { mark_expired(edit stack, change) }
}

fn mark_expired<T>(edit stack: List<Version<T>>, change: Logged) {
  for edit version in stack {
    if version.session == change.session and version.number == change.number {
      version.is_expired = true
    }
  }
}

// Moves an item, or with no value, removes it.
fn Model.name(edit self, session: SessionId, id: Int, take value: Spot?) {
  path = @path(id) else panic("it exists")
  number = if value is none {
    @record(session, "remove", id, path, @items[id].bytes)
  } else {
    @record(session, "move", id, path)
  }

  @items[id].names.push(Version { session, number, value })
}

pub fn Model.create(edit self, session: SessionId, path: Str, is_folder: Bool) -> Int {
  number = @record(session, "create", @items.size, path)
  @items.push(Item { is_folder, names: [Version { session, number, value: @spot(path) }] })
  @items.size - 1
}

// With `cuts`, everything after the text becomes absent.
pub fn Model.put(edit self, session: SessionId, id: Int, at: Int, text: Str, cuts: Bool) {
  end = max(at + text.size, if cuts { @items[id].reach() } else { 0 })
  if end <= at { return }
  @items[id].bytes.grow_to(end, [])
  path = @path(id) else panic("it exists")
  number = @record(session, "write", id, path, copy @items[id].bytes[at..end], at)
  if cuts { @items[id].kept_size = 0 }
  for offset in at..end {
    _ = @items[id].holes.swap_remove(offset)
    @items[id].bytes[offset].push(Version { session, number, value: text.get(offset - at) })
  }
}

pub table Name | path: Str {
  a            | "a"
  b            | "b"
  d            | "d"
  e            | "e"
  in_d         | "d/a"
  in_e         | "e/a"
  deep         | "d/a/b"
}

pub type Small = Int where 0 <= it <= 7
pub type Who = Int where 0 <= it <= 2

pub type Deed =
  | replace(Name, Small)
  | patch(Name, at: Small, Small)
  | truncate(Name, Small)
  | make_folder(Name)
  | move(Name, Name)
  | remove(Name)
  | undo

pub fn Model.allows(self, deed: Deed) -> Bool {
  match deed {
    :replace(name, _) | :patch(name, _, _) => @is_file(name.path) or @is_free(name.path)
    :truncate(name, _) => @is_file(name.path)
    :make_folder(name) => @is_free(name.path)
    :move(from, to) => @find(from.path) is not none
      and (from == to
        or (@is_file(from.path) and @is_file(to.path))
        or (@is_free(to.path) and not to.path.starts_with("{from.path}/")))
    :remove(name) => @find(name.path) is not none
    :undo => true
  }
}

fn Model.is_free(self, path: Str) -> Bool { @find(path) is none and @spot(path) is not none }

// A write takes its bytes from `letters`. The order in which a folder's contents go is the
// program's choice, so `removed` gives that.
pub fn Model.change(edit self, session: SessionId, deed: Deed, letters: Str, removed: [Text]) {
  match deed {
    :replace(name, size) => @put(session, @file(session, name), 0, letters[..size], true)
    :patch(name, at, size) => @put(session, @file(session, name), at, letters[..size], false)
    :truncate(name, size) => {
      id = @file(session, name)
      from = Item { is_folder: false, bytes: @items[id].bytes.first_items(size) }.size()
      @put(session, id, from, ".".repeat(size - from), true)
      expect @items[id].size() == size
    }
    :make_folder(name) => { _ = @create(session, name.path, true) }
    :move(from, to) => if from != to {
      if @find(to.path) is some(replaced) { @name(session, replaced, none) }
      @name(session, @find(from.path) else panic("it exists"), @spot(to.path))
    }
    :remove(name) => {
      expect removed.sorted() == @paths_within(name.path).sorted()
      for path in removed {
        @name(session, @find(path) else panic("its folder goes later"), none)
      }
    }
    :undo => panic("an undo is audited")
  }
}

pub fn Model.paths_within(self, top: Str) -> List<Text> {
  @paths().filter(path => "{path}/".starts_with("{top}/"))
}

fn Model.file(edit self, session: SessionId, name: Name) -> Int {
  @find(name.path) else @create(session, name.path, false)
}

// Drops the session's versions that aren't listed, none of which may lie under one that stays.
// Returns how many are listed.
fn drop_unlisted<T: Copy + Owned>(
  edit stack: List<Version<T>>,
  session: SessionId,
  is_listed: fn(u32) -> Bool,
) -> Int {
  while stack.last() is some(last) and last.is_owed_by(session) and not is_listed(last.number) {
    stack.pop()
  }

  expect stack.all(version => not version.is_owed_by(session) or is_listed(version.number))
  stack.count(version => version.is_owed_by(session))
}

// Follows an undo that listed `conflicts`, and left the items that it changed at `paths`.
pub fn Model.audit_undo(
  edit self,
  session: SessionId,
  conflicts: [Conflict],
  paths: Map<Int, Text>,
) {
  before = copy self
  staying = @writes_that_stay(session)
  @drop_reversed(session, conflicts)
  for id, item in before.items {
    @keep_size(item, session, id)
    expect @items[id].versions_from(session, staying) == item.versions_from(session, staying)
  }

  for id in 1..@items.size { @expect_not_overtaken(before, session, id) }
  @accept_stand_ins(before, paths)
  for id in 1..@items.size { @expect_nothing_reversible(session, id, staying) }
  for conflict in conflicts { @expect_true_reason(session, conflict, conflicts, staying) }
}

// The numbers of the session's writes to the files that it created and another has adopted.
// In one that nobody else has moved, they end where the session first wrote over another's work.
fn Model.writes_that_stay(self, session: SessionId) -> List<u32> {
  var numbers = List<u32>()
  for id, item in @items {
    if not item.is_adopted_by_move(session) and not item.is_adopted_by_edit(session) { continue }
    for change in @log {
      if change.session != session or change.item != id or change.verb != "write" { continue }
      if change.covers_others and not item.is_adopted_by_move(session) { break }
      numbers.push(change.number)
    }
  }

  numbers
}

// For each byte, the versions that these writes of the session's made.
fn Item.versions_from(self, session: SessionId, numbers: [u32]) -> List<List<Version<u8>>> {
  @bytes.map(stack => stack.filter(each => each.session == session and numbers.has(each.number)))
}

fn Model.drop_reversed(edit self, session: SessionId, conflicts: [Conflict]) {
  var listed = 0
  for edit item in @items {
    listed += drop_unlisted(
      edit item.names,
      session,
      number => conflicts.any(c => c.number == number),
    )
    for offset, edit stack in item.bytes {
      listed += drop_unlisted(
        edit stack,
        session,
        number => conflicts.any(
          c => c.number == number and c.range is some(r) and r.start <= offset < r.end
        ),
      )
    }
  }

  // Nothing is listed twice, or listed after it has been reversed.
  expect listed == conflicts.sum(conflict => conflict.range?.size() else 1)
}

// A file keeps the size that a truncation gave it, if it was that long without the undone writes.
fn Model.keep_size(edit self, before: Item, session: SessionId, id: Int) {
  edit item = @items[id]
  var size = before.size(), uncovered = copy item.holes
  uncovered.retain(at => item.bytes[at] == before.bytes[at])
  for change in @log.filter(each => each.session == session and each.item == id).reversed() {
    undone = change.touched.filter(
      at => before.has_version(at, change) and not item.has_version(at, change)
    )
    if undone.any(at => at + 1 >= size) { size = change.was.size }
    for at in undone {
      _ = item.holes.swap_remove(at)
      if change.holes.has(at) {
        item.holes.add(at)
        uncovered.add(at)
      }
    }
  }

  item.kept_size = 0
  last = uncovered.keys().filter(at => item.size() <= at < size and item.is_cut_at(at + 1)).max()
    else return
  item.holes.add(last)
  item.kept_size = last + 1
}

fn Item.has_version(self, offset: Int, change: Logged) -> Bool {
  @bytes[offset].any(each => each.session == change.session and each.number == change.number)
}

// Whether a change that's still in force cut off this byte, and not the one before it.
fn Item.is_cut_at(self, offset: Int) -> Bool {
  @bytes.get(offset)?.last() is some(cut) and cut.value is none and @bytes[offset - 1].last() != cut
}

// Undo works backward, so reversing an older change never takes the folder or the name that a file
// is still waiting for.
fn Model.expect_not_overtaken(self, before: Model, session: SessionId, id: Int) {
  item = @items[id]
  if item.is_folder or not is_owed(item.names, session) or item.is_kept_from(session) { return }
  due = top(item.names[..item.names.size - 1]) else return
  number = item.names[item.names.size - 1].number
  expect @items[due.folder].names.size > 0 or before.items[due.folder].names.is_empty()
  if @path(due.folder) is none { return }

  // Whatever has the name had it already, or got it back from a newer change.
  holder = @items.find_where(other => top(other.names) == due) else return
  var names = copy before.items[holder].names
  while top(names) != due {
    expect names.pop() is some(undone) and undone.number > number
  }
}

// Whether it's a file that the session created, and that has to stay for the bytes in it.
fn Item.is_kept_from(self, session: SessionId) -> Bool {
  @names.all(version => version.is_owed_by(session)) and @reach() > 0
}

// Whether the session created it, and another has moved it since.
fn Item.is_adopted_by_move(self, session: SessionId) -> Bool {
  @names.first() is some(creation)
    and creation.is_owed_by(session)
    and @names.any(version => version.session != session and version.value is not none)
}

// Whether the session created it, and another's write or truncation has yet to be undone.
fn Item.is_adopted_by_edit(self, session: SessionId) -> Bool {
  @names.first() is some(creation)
    and creation.is_owed_by(session)
    and @bytes.any(stack => stack.any(version => version.session != session))
}

// Another folder may only stand in for one that's still gone when the undo ends.
fn Model.accept_stand_ins(edit self, before: Model, paths: Map<Int, Text>) {
  strays = paths.keys().filter(
    id => top(@items[id].names) is some(spot)
      and spot.folder > 0
      and @items[id].names != before.items[id].names
      and top(@items[spot.folder].names) is none
  )
  for id in strays { @amend_name(id, none) }
  for id in strays.sorted_by(id => paths[id].size) { @amend_name(id, @spot(paths[id])) }
}

fn Model.amend_name(edit self, id: Int, take value: Spot?) {
  edit names = @items[id].names
  names[names.size - 1].value = value
}

// A conflict blames a session that really came later, and says that a file is gone only if it is.
// A write that has to stay has the same reason as its file's creation.
fn Model.expect_true_reason(
  self,
  session: SessionId,
  conflict: Conflict,
  all: [Conflict],
  staying: [u32],
) {
  for id, item in @items {
    if later_sessions(item.names, session, conflict.number) is some(later) {
      expect conflict.range is none and @is_true(conflict.reason, id, later)
    }

    range = conflict.range else continue
    for offset in range.start..min(range.end, item.bytes.size) {
      later = later_sessions(item.bytes[offset], session, conflict.number) else continue
      if staying.has(conflict.number) {
        expect all.has(Conflict { number: item.names[0].number, reason: conflict.reason })
      } else {
        expect @is_true(conflict.reason, id, later)
      }
    }
  }
}

// Who made the versions that lie on top of this change's, if it's in the stack.
fn later_sessions<T>(stack: [Version<T>], session: SessionId, number: u32) -> List<SessionId>? {
  at = try stack.find_where(version => version.session == session and version.number == number)
  stack[at + 1..].map(version => version.session)
}

fn Model.is_true(self, reason: Reason, id: Int, later: [SessionId]) -> Bool {
  match reason {
    :overwritten(by) | :moved(by) => later.has(by)
    :gone => @path(id) is none
    :other_bytes_follow | :holds_other_work => @items[id].reach() > 0
    :blocked(_) => true
  }
}

fn is_owed<T>(stack: [Version<T>], session: SessionId) -> Bool {
  stack.last() is some(version) and version.is_owed_by(session)
}

// Whether it's a version of a byte that undo should take off if it can.
fn is_due(version: Version<u8>?, session: SessionId, staying: [u32]) -> Bool {
  version is some(byte) and byte.is_owed_by(session) and not staying.has(byte.number)
}

// Whether the session's latest change to an item is a move or a removal that's still to be
// reversed.
fn Item.has_to_move(self, session: SessionId) -> Bool {
  is_owed(@names, session) and @names.size > 1
}

// Where an item has to go back to, if its old folder exists or has a stand-in.
fn Model.destination(self, session: SessionId, id: Int, earlier: Spot) -> Spot? {
  if @path(earlier.folder) is not none { return earlier }

  // If the session removed the folder without moving it first, the one with its name stands in.
  gone = @items[earlier.folder]
  if gone.has_to_move(session) {
    unremoved = Item { ..gone, names: gone.names[..gone.names.size - 1] }
    if unremoved.has_to_move(session) { return none }
    spot = try @destination(session, earlier.folder, try top(unremoved.names))
    folder = try @items.find_where(item => item.is_folder and top(item.names) == spot)
    return if @items[folder].has_to_move(session) { none } else { Spot { ..earlier, folder } }
  }

  // Otherwise the one with its path does, unless that's about to be moved away.
  number = (try @items[id].names.last()).number
  change = @log.first_where(each => each.session == session and each.number == number)
    else panic("it hasn't expired")
  for other, item in @items {
    path = @path(other) else continue
    if item.has_to_move(session) and change.path.starts_with("{path}/") { return none }
  }

  @spot(change.path)
}

// Whatever the session still has on top of a stack needs a reason to be there.
fn Model.expect_nothing_reversible(self, session: SessionId, id: Int, staying: [u32]) {
  item = @items[id]
  for offset, stack in item.bytes {
    if top(item.names) is none { break }
    if not is_due(stack.last(), session, staying) { continue }
    expect top(stack.filter(version => not is_due(version, session, staying))) is none
    expect item.bytes[offset..].any(
      later => top(later) is not none and not is_due(later.last(), session, staying)
    )
  }

  if not is_owed(item.names, session) { return }
  if item.is_kept_from(session) { return }
  if top(item.names[..item.names.size - 1]) is some(earlier) {
    spot = @destination(session, id, earlier) else return
    folder = @path(spot.folder) else panic("it exists")
    expect @items.any(other => top(other.names) == spot)
      or (@path(id) is some(own) and "{folder}/".starts_with("{own}/"))
  } else {
    expect @items.any(other => top(other.names)?.folder == id)
  }
}

pub data Trial { office: Office, model: Model = Model {} }

pub fn Trial.new() -> Trial {
  var trial = Trial { office: Office() }
  for name in [Name.d, :e] { trial.act(0, :make_folder(name)) }
  for name in [Name.a, :b, :in_d] { trial.act(0, :replace(name, 5)) }
  trial
}

// Does the deed to both. The office has to refuse it exactly if the model does.
pub fn Trial.act(edit self, who: Who, deed: Deed) {
  session = u32(who)
  if deed is :undo {
    conflicts = @office.undo(session)

    // The tree's nodes are numbered as the model's items are.
    paths =
      Map.of(@office.tree.descendants(root), id => (Int(id), @office.tree.path_of(id) else ""))
    @model.audit_undo(session, conflicts, paths)
  } else {
    letters = "abcdefghijklmnopqrstuvwxyz"[@office.disk.size % 19..]
    is_accepted = @office.accepts(session, deed, letters)
    expect is_accepted == @model.allows(deed)
    if is_accepted {
      changes =
        @office.recorders[who].changes.filter(each => each.stamp.number > @model.counts[who])
      @model.change(session, deed, letters, changes.map(change => change.path))
    }
  }

  expect @office.state() == @model.state()
}

pub fn Trial.expire_oldest(edit self) {
  oldest = @model.log.first() else return
  _ = @office.recorders[oldest.session].changes.remove(0)
  @model.expire_oldest()
}

fn Office.accepts(edit self, session: SessionId, deed: Deed, letters: Str) -> Bool {
  {
    match deed {
      :replace(name, size) => @write(session, name.path, letters[..size])
      :patch(name, at, size) => @write(session, name.path, letters[..size], :offset(at))
      :truncate(name, size) => @act(session, :truncate(name.path, size))
      :make_folder(name) => @act(session, :make_folder(name.path))
      :move(from, to) => @act(session, :move(from.path, to.path))
      :remove(name) => @act(session, :remove(name.path))
      :undo => panic("an undo isn't a change")
    }
  } catch _ {
    return false
  }

  true
}

test "undo reverses or lists each change, and touches nobody's later work" (
  deeds: List<(Who, Deed)>,
) {
  var trial = Trial()
  for (who, deed) in deeds { trial.act(who, deed) }
  for who in [1, 2, 1, 0, 2, 1, 0] { trial.act(who, :undo) }
}

test "a file isn't left waiting on a stand-in while its own folder comes back and goes" {
  var trial = Trial()
  deeds: List<(Who, Deed)> = [
    (0, :move(:b, :in_d)),
    (1, :move(:d, :b)),
    (1, :replace(:in_e, 0)),
    (0, :remove(:e)),
    (0, :make_folder(:d)),
    (1, :patch(:in_d, 0, 1)),
    (0, :move(:d, :e)),
    (0, :replace(:in_e, 0)),
  ]

  for (who, deed) in deeds { trial.act(who, deed) }
  for who in [1, 0, 1, 0] { trial.act(who, :undo) }
}

pub fn any_deed(edit rng: random.Rng) -> Deed {
  name = Name.all[rng.below(Name.all.size)]
  match rng.below(12) {
    0 | 1 => :replace(name, rng.below(8))
    2 | 3 => :patch(name, rng.below(8), rng.below(4))
    4 => :truncate(name, rng.below(8))
    5 | 6 => :make_folder(name)
    7..=9 => :move(name, Name.all[rng.below(Name.all.size)])
    10 => :remove(name)
    else => :undo
  }
}

test "undo agrees with the model on long runs" (seed: u32) {
  var rng = random.new(seed), trial = Trial()
  for _ in 0..150 { trial.act(rng.below(3), any_deed(edit rng)) }
}

// Writes to the file `e/a`, which doesn't exist at first, or truncates it.
fn any_deed_on_one_file(edit rng: random.Rng) -> Deed {
  match rng.below(5) {
    0 => :replace(:in_e, rng.below(8))
    1 | 2 => :truncate(:in_e, rng.below(8))
    else => :patch(:in_e, rng.below(8), rng.below(4))
  }
}

test "undo agrees with the model when everyone works on one file" (seed: u32) {
  var rng = random.new(seed)
  for _ in 0..30 {
    var trial = Trial()
    for _ in 0..20 {
      trial.act(
        rng.below(3),
        if rng.below(4) == 0 { :undo } else { any_deed_on_one_file(edit rng) },
      )
    }
  }
}

// Does something to a name that the model allows. Other sessions mostly take free names.
fn Trial.rename(edit self, who: Who, edit rng: random.Rng) {
  loop {
    name = Name.all[rng.below(Name.all.size)]
    deed: Deed = match rng.below(if who == 1 { 12 } else { 6 }) {
      0 | 1 => :replace(name, 1)
      2 | 3 => :make_folder(name)
      4 | 6 => :remove(name)
      else => :move(name, Name.all[rng.below(Name.all.size)])
    }

    if @model.allows(deed) { return @act(who, deed) }
  }
}

test "undo agrees with the model when the names that a session passed through are in use" (
  seed: u32,
) {
  var rng = random.new(seed)
  for _ in 0..30 {
    var trial = Trial()
    for _ in 0..20 {
      trial.rename(if rng.below(4) == 0 { 2 } else { 1 }, edit rng)
    }

    for _ in 0..3 { trial.rename(2, edit rng) }
    for who in [1, 2, 1] { trial.act(who, :undo) }
  }
}

test "undo agrees with the model when the oldest changes expire" (seed: u32) {
  var rng = random.new(seed), trial = Trial()
  room = 1 + rng.below(25)
  for _ in 0..100 {
    trial.act(rng.below(3), any_deed(edit rng))
    while trial.model.log.size > room { trial.expire_oldest() }
  }
}

test "names that others have taken since can delay an undo, but never misplace a file" (seed: u32) {
  var rng = random.new(seed)
  for _ in 0..30 {
    var trial = Trial()
    at_first = trial.office.state()
    for _ in 0..rng.below(12) { trial.rename(1, edit rng) }
    for name in Name.all {
      if trial.model.is_free(name.path) and rng.below(2) == 0 {
        trial.act(2, if rng.below(3) == 0 { :replace(name, 1) } else { :make_folder(name) })
      }
    }

    if trial.office.undo(1).is_empty() {
      now = trial.office.state()
      for item in at_first.words() { expect now.words().has(item) }
    }

    // A swap stays in conflict if a stand-in or a restored file has the name that it went through.
    for session in [u32(2), 1, 2] { _ = trial.office.undo(session) }
    is_swap_left = trial.office.undo(1).any(
      conflict => conflict.reason is :blocked(:name_in_use)
        and trial.office.recorders[1].changes[conflict.number - 1].effect is :moved(_)
    )
    expect trial.office.state() == at_first or is_swap_left
  }
}

test "undoing sessions, latest first, gives back each earlier state exactly" (
  first: List<Deed>,
  second: List<Deed>,
) {
  var trial = Trial()
  at_first = trial.office.state()
  for deed in first { trial.act(1, deed) }
  in_between = trial.office.state()
  for deed in second { trial.act(2, deed) }
  expect trial.office.undo(2).is_empty() and trial.office.state() == in_between
  expect trial.office.undo(1).is_empty() and trial.office.state() == at_first
}
