// Audits undo against a slow model that keeps every version of every byte and name, in stacks.
// The model drops each version that undo didn't list as a conflict, and has to end up like the
// tree.
import random
import ./conflict { Conflict }
import ./content { SessionId }
import ./office { Office }

data Version<T> { session: SessionId, number: u32, value: T? }
data Spot { folder: Int, name: Text }

data Item { is_folder: Bool, names: List<Version<Spot>> = [], bytes: List<List<Version<u8>>> = [] }

// Item 0 is the top folder. Items are numbered in order of creation, as the tree's nodes are.
data Model { items: List<Item> = [Item { is_folder: true }], counts: [u32; 3] = [0; 3] }

fn top<T: Copy + Owned>(stack: [Version<T>]) -> T? { (try stack.last()).value }

fn Item.size(self) -> Int {
  (@bytes.find_last_where(stack => top(stack) is not none) else -1) + 1
}

fn Item.reach(self) -> Int {
  (@bytes.find_last_where(stack => stack.size > 0) else -1) + 1
}

fn Model.path(self, id: Int) -> Text? {
  if id == 0 { return "" }
  spot = try top(@items[id].names)
  "{try @path(spot.folder)}/{spot.name}"
}

fn Model.find(self, path: Str) -> Int? {
  List.filled_by(@items.size, id => @path(id)).find_where(each => each == "/{path}")
}

fn Model.spot(self, path: Str) -> Spot {
  (parent, some(name)) = path.cut_last('/') else return Spot { folder: 0, name: path }
  Spot { folder: @find(parent) else panic("the tree accepted it"), name }
}

fn Model.state(self) -> Text {
  var lines = List<Text>()
  for id, item in @items {
    path = @path(id) else continue
    text = item.bytes[..item.size()].map(stack => top(stack) else '.').into_text_lossy()
    if id > 0 {
      lines.push(if item.is_folder { "{path[1..]}/" } else { "{path[1..]}={text}" })
    }
  }

  lines.sorted().join(" ")
}

fn Model.name(edit self, session: SessionId, id: Int, take value: Spot?) {
  @counts[session] += 1
  @items[id].names.push(Version { session, number: @counts[session], value })
}

fn Model.create(edit self, session: SessionId, path: Str, is_folder: Bool) -> Int {
  @items.push(Item { is_folder })
  @name(session, @items.size - 1, @spot(path))
  @items.size - 1
}

// With `cuts`, everything after the text becomes absent.
fn Model.put(edit self, session: SessionId, id: Int, at: Int, text: Str, cuts: Bool) {
  end = max(at + text.size, if cuts { @items[id].reach() } else { 0 })
  if end <= at { return }
  @counts[session] += 1
  @items[id].bytes.grow_to(end, [])
  for offset in at..end {
    @items[id].bytes[offset].push(Version {
      session,
      number: @counts[session],
      value: text.get(offset - at),
    })
  }
}

table Name | path: Str {
  a        | "a"
  b        | "b"
  d        | "d"
  e        | "e"
  in_d     | "d/a"
  in_e     | "e/a"
  deep     | "d/a/b"
}

type Small = Int where 0 <= it <= 7
type Who = Int where 0 <= it <= 2

type Deed =
  | replace(Name, Small)
  | patch(Name, at: Small, Small)
  | truncate(Name, Small)
  | make_folder(Name)
  | move(Name, Name)
  | remove(Name)
  | undo

data Trial { office: Office, model: Model = Model {} }

// Does the deed to both, unless the tree refuses it.
fn Trial.act(edit self, who: Who, deed: Deed) {
  session = u32(who)
  letters = "abcdefghijklmnopqrstuvwxyz"[@office.disk.size % 19..]
  match deed {
    :replace(name, size) => {
      @office.write(session, name.path, letters[..size]) catch _ { return }
      @model.put(session, @file(session, name), 0, letters[..size], true)
    }
    :patch(name, at, size) => {
      @office.write(session, name.path, letters[..size], :offset(at)) catch _ { return }
      @model.put(session, @file(session, name), at, letters[..size], false)
    }
    :truncate(name, size) => {
      @office.act(session, :truncate(name.path, size)) catch _ { return }
      id = @file(session, name)
      from = Item { is_folder: false, bytes: @model.items[id].bytes.first_items(size) }.size()
      @model.put(session, id, from, ".".repeat(size - from), true)
      expect @office.text_of(id).size == size
    }
    :make_folder(name) => {
      @office.act(session, :make_folder(name.path)) catch _ { return }
      _ = @model.create(session, name.path, true)
    }
    :move(from, to) => if from != to {
      @office.act(session, :move(from.path, to.path)) catch _ { return }
      if @model.find(to.path) is some(replaced) { @model.name(session, replaced, none) }
      @model.name(session, @model.find(from.path) else panic("it exists"), @model.spot(to.path))
    }
    :remove(name) => {
      @office.act(session, :remove(name.path)) catch _ { return }

      // The order in which a folder's contents go is the tree's choice.
      for change in @office.recorders[who].changes[@model.counts[who]..] {
        @model.name(session, change.node, none)
      }
    }
    :undo => {
      conflicts = @office.undo(session)
      @drop_reversed(session, conflicts)
      for id in 1..@model.items.size { @model.expect_nothing_reversible(session, id) }
    }
  }

  expect @office.state() == @model.state()
}

fn Trial.file(edit self, session: SessionId, name: Name) -> Int {
  @model.find(name.path) else @model.create(session, name.path, false)
}

// Drops the session's versions that aren't listed, none of which may lie under one that stays.
// Returns how many are listed.
fn drop_unlisted<T: Copy + Owned>(
  edit stack: List<Version<T>>,
  session: SessionId,
  is_listed: fn(u32) -> Bool,
) -> Int {
  while stack.last() is some(last) and last.session == session and not is_listed(last.number) {
    stack.pop()
  }

  expect stack.all(version => version.session != session or is_listed(version.number))
  stack.count(version => version.session == session)
}

fn Trial.drop_reversed(edit self, session: SessionId, conflicts: [Conflict]) {
  before = copy @model
  var listed = 0
  for id, edit item in @model.items {
    listed += drop_unlisted(
      edit item.names,
      session,
      number => conflicts.any(c => c.number == number),
    )
    for offset, edit stack in item.bytes {
      listed += drop_unlisted(
        edit stack,
        session,
        number => conflicts.any(
          c => c.number == number and c.range is some(r) and r.start <= offset < r.end
        ),
      )
    }

    // Another folder may stand in for one that was gone, or that this undo has removed.
    if edit item.names.last() is some(version)
        and edit version.value is some(spot)
        and (before.path(spot.folder) is none or not @office.tree.is_folder(spot.folder)) {
      spot.folder = @office.tree.entries[id].place.folder
    }
  }

  // Nothing is listed twice, or listed after it has been reversed.
  expect listed == conflicts.sum(conflict => conflict.range?.size() else 1)
}

// Whatever the session still has on top of a stack needs a reason to be there.
fn Model.expect_nothing_reversible(self, session: SessionId, id: Int) {
  item = @items[id]
  for offset, stack in item.bytes {
    if top(item.names) is none or stack.last()?.session != session { continue }
    expect top(stack.filter(version => version.session != session)) is none
    expect item.bytes[offset..].any(
      later => top(later) is not none and later.last()?.session != session
    )
  }

  if item.names.last()?.session != session { return }
  if item.names.all(version => version.session == session) and item.reach() > 0 { return }
  if top(item.names[..item.names.size - 1]) is some(spot) {
    folder = @path(spot.folder) else return
    expect @items.any(other => top(other.names) == spot)
      or (@path(id) is some(own) and "{folder}/".starts_with("{own}/"))
  } else {
    expect @items.any(other => top(other.names)?.folder == id)
  }
}

fn Trial.new() -> Trial {
  var trial = Trial { office: Office() }
  for name in [Name.d, :e] { trial.act(0, :make_folder(name)) }
  for name in [Name.a, :b, :in_d] { trial.act(0, :replace(name, 5)) }
  trial
}

test "undo reverses or lists each change, and touches nobody's later work" (
  deeds: List<(Who, Deed)>,
) {
  var trial = Trial()
  for (who, deed) in deeds { trial.act(who, deed) }
  for who in [1, 2, 1, 0, 2, 1, 0] { trial.act(who, :undo) }
}

fn any_deed(edit rng: random.Rng) -> Deed {
  name = Name.all[rng.below(Name.all.size)]
  match rng.below(12) {
    0 | 1 => :replace(name, rng.below(8))
    2 | 3 => :patch(name, rng.below(8), rng.below(4))
    4 => :truncate(name, rng.below(8))
    5 | 6 => :make_folder(name)
    7..=9 => :move(name, Name.all[rng.below(Name.all.size)])
    10 => :remove(name)
    else => :undo
  }
}

test "the audit also passes on long runs" (seed: u32) {
  var rng = random.new(seed), trial = Trial()
  for _ in 0..150 { trial.act(rng.below(3), any_deed(edit rng)) }
}

test "undoing sessions, latest first, gives back each earlier state exactly" (
  first: List<Deed>,
  second: List<Deed>,
) {
  var trial = Trial()
  at_first = trial.office.state()
  for deed in first { trial.act(1, deed) }
  in_between = trial.office.state()
  for deed in second { trial.act(2, deed) }
  expect trial.office.undo(2).is_empty() and trial.office.state() == in_between
  expect trial.office.undo(1).is_empty() and trial.office.state() == at_first
}
