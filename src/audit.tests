// Runs the real commands on a saved volume whose history expires, and audits what they print
// against the model. It sees only what a user would.
import random
import server/scenarios { CommandResult, read_file_bytes, run_command }
import ./commands { expiry_warning, history_used, number_before, ok, partial_hint, with_machine }
import ./conflict { Conflict, Reason }
import ./content { SessionId }
import ./copies_model
import ./model { Deed, Logged, Model, Name, Who, any_deed }
import ./range { Range }

const sessions: List<Text> = ["setup", "job", "ann"]

data Audit { limit: Size, model: Model = Model {}, turn: Size = 0 }

// Formats a volume, and has each session make something, in the order of their ids.
fn Audit.new(limit: Size) -> Audit {
  ok("format --history {limit}")
  var audit = Audit { limit }
  audit.act(0, :make_folder(:d))
  audit.act(1, :make_folder(:e))
  audit.act(2, :replace(:a, 5))
  for name in [Name.b, :in_d] { audit.act(0, :replace(name, 5)) }
  audit
}

fn Audit.act(edit self, who: Who, deed: Deed) {
  if deed is :undo { @undo(u32(who)) } else { @change(u32(who), deed) }
}

fn Audit.change(edit self, session: SessionId, deed: Deed) {
  @turn += 1
  letters = "abcdefghijklmnopqrstuvwxyz"[@turn % 19..]
  (command, size) = match deed {
    :replace(name, size) => ("write {name.path}", size)
    :patch(name, at, size) => ("write {name.path} --at {at}", size)
    :truncate(name, size) => ("truncate {name.path} {size}", 0)
    :make_folder(name) => ("mkdir {name.path}", 0)
    :move(from, to) => ("mv {from.path} {to.path}", 0)
    :remove(name) => ("rm {name.path}", 0)
    :undo => panic("an undo isn't a change")
  }

  result = run_command("v {command} -s {sessions[session]}", input: letters[..size])
  expect result.exit_code == if @model.allows(deed) { 0 } else { 1 }
  if result.exit_code != 0 { return }

  before = Int(@model.counts[session])
  (unseen, seen) = if deed is :remove(name) { @removal_order(session, name) } else { ([], []) }
  @model.change(session, deed, letters, unseen + seen)
  made = @model.log.last_items(@model.counts[session] - before).list()
  if made.last_where(change => @is_too_large(change)) is some(change) {
    @model.expire_through(session, max(Int(change.number), before + unseen.size))
  }

  @follow_expiry(needs_room: made.any(change => not @is_too_large(change)))
  if made.last() is some(last) { expect @model.log.has(last) != @is_too_large(last) }
  expect result.stderr == @warning(session, before)
}

fn Audit.set_limit(edit self, limit: Size) {
  used = history_used()
  expect ok("sessions").ends_with(" of {@limit} bytes.\n")
  if used > limit {
    image = read_file_bytes("v")
    stderr = "undofs: the history takes {used} bytes, which is more than {limit}; "
      + "--expire goes ahead, and the changes that don't fit can never be undone\n"
    expect run_command("v limit {limit}") == CommandResult { exit_code: 1, stderr }
    expect read_file_bytes("v") == image
  }

  // Where --expire should make no difference, it's given half of the time.
  expect ok("limit {limit}{if used > limit or @turn % 2 == 0 { " --expire" } else { "" }}") == ""
  @limit = limit
  for change in @model.log.filter(change => @is_too_large(change)) {
    @model.expire_through(change.session, Int(change.number))
  }

  @follow_expiry(needs_room: used > limit)
  expect state() == @model.state()
}

// What a command has to warn of, if its session had made `before` changes until then.
fn Audit.warning(self, session: SessionId, before: Int) -> Text {
  expired = @model.expired(session)
  if expired > before { expiry_warning(sessions[session], expired - before, expired) } else { "" }
}

// Each write's bytes have a block of their own. Every limit that's tried is 0, or has room for a
// record after its last whole block.
fn Audit.is_too_large(self, change: Logged) -> Bool {
  Set.of(change.displaced).size * 4096 >= @limit
}

// A dry run shows the order in which a folder's contents went. Those that it doesn't show have
// expired already, so they came first. Returns those, and then the rest.
fn Audit.removal_order(self, session: SessionId, name: Name) -> (List<Text>, List<Text>) {
  paths = @model.paths_within(name.path)
  if paths.size == 1 { return ([], paths) }
  shown = parse_report(run_command("v undo {sessions[session]} -n -v").stdout)
    .filter(line => line.number > @model.counts[session])
    .map(line => line.path)
  (paths.filter(path => not shown.has(path)).sorted().reversed(), shown.reversed())
}

// The program decides how many changes expire to make room. The model says which, and counts them
// all itself.
fn Audit.follow_expiry(edit self, needs_room: Bool) {
  lines = ok("sessions").lines().map(line => "{line}")
  expired = lines.sum(line => number_before(line, " expired") else 0)
  while needs_room and @model.counts.sum(count => Int(count)) - @model.log.size < expired {
    @model.expire_oldest()
  }

  for session in 0..@model.counts.count(count => count > 0) {
    count = Int(@model.counts[session]).with_noun("change", "changes")
    lost = @model.expired(u32(session))
    note = if lost > 0 { ", {lost} expired (incomplete)" } else { "" }
    expect lines[session] == "{sessions[session]}: {count}{note}"
  }

  // Each command stores its few bytes in a block of its own, and a record takes over 8 bytes.
  used = number_before(lines[lines.size - 1], " of {@limit} bytes.") else panic("it's listed")
  expect @model.displaced_writes() * 4096 + @model.log.size * 8 <= used <= @limit
}

// With an `author`, it also saves the originals in a new folder.
fn Audit.undo(edit self, session: SessionId, author: SessionId? = none) {
  folder = "old{@model.items.size}"
  options = if author is some(id) { " --originals {folder} -s {sessions[id]}" } else { "" }
  command = "v undo {sessions[session]}{options}"
  lost = @model.expired(session)
  if lost > 0 { expect_held_back(command) }

  // Where --partial should make no difference, it's given half of the time.
  needless = if @turn % 2 == 0 { " --partial" } else { "" }
  dry_run = run_command("{command} -n{needless}")
  result = run_command("{command} -v{if lost > 0 { " --partial" } else { needless }}")
  lines = parse_report(result.stdout)
  changes = @model.log.filter(change => change.session == session).reversed()

  // Each change that hasn't expired is in the report, under its own number, kind and path.
  var named = lines.map(line => (line.number, line.verb, line.path))
  named.dedup()
  expect named == changes.map(change => (change.number, change.verb, change.path))

  item_of = Map.of(changes, change => (change.number, change.item))
  conflicts = lines.filter_map(line => line.conflict)
  @model.audit_undo(session, conflicts, Map.of(lines, line => (item_of[line.number], line.now)))
  for line in lines {
    expect line.now == (@model.path(item_of[line.number]) else line.path)
  }

  reversed = lines.count(line => line.conflict is none)
  in_conflict = Set.of(conflicts.map(conflict => conflict.number)).size
  expect reversed + in_conflict == changes.size

  (verdict, exit_code) = if lost > 0 {
    ("INCOMPLETE", u8(4))
  } else if in_conflict > 0 {
    ("undone with conflicts", u8(3))
  } else {
    ("undone", u8(0))
  }

  counts = "{reversed} reversed, {in_conflict} in conflict, {lost} expired"
  var ending: List<Text> = ["{sessions[session]}: {verdict}: {counts}"], warning = ""
  if author is some(id) {
    before = Int(@model.counts[id])
    ending.append(copies_model.save(edit @model, session, conflicts, folder, id))
    @follow_expiry(needs_room: @model.counts[id] > before)
    warning = @warning(id, before)
  }

  expect result.stdout.lines()[lines.size..].join("\n") == ending.join("\n")
  expect (result.exit_code, result.stderr) == (exit_code, warning)
  expect state() == @model.state()

  brief = result.stdout.lines().filter(line => not line.starts_with("reversed")).join("\n")
  expect dry_run
    == CommandResult { exit_code, stdout: "{brief}\nThis was a dry run, so nothing has changed.\n" }
}

// The undo has to print what a dry run does, and leave every byte of the image as it was.
fn expect_held_back(command: Str) {
  image = read_file_bytes("v")
  stdout = run_command("{command} -v -n").stdout
  expect run_command("{command} -v") == CommandResult { exit_code: 4, stdout, stderr: partial_hint }
  expect read_file_bytes("v") == image
}

// Describes the volume as the model describes itself, from `ls` and `cat`.
fn state() -> Text {
  listing = ok("ls").replace("'", "")
  var items = List<Text>()
  for line in listing.lines() {
    (size, some(path)) = line.cut('\t') else panic("it has two columns")
    if size == "-" {
      items.push(path)
    } else {
      text = ok("cat {path}").replace("\0", ".")
      expect size == "{text.size}"
      items.push("{path}={text}")
    }
  }

  items.sorted().join(" ")
}

// `now` is the same as `path`, unless the line gives another.
data Line { number: u32, verb: Text, path: Text, now: Text, conflict: Conflict? }

fn parse_report(report: Str) -> List<Line> {
  report.lines()
    .filter(line => line.starts_with("reversed #") or line.starts_with("conflict #"))
    .map(line => parse_line(line) else panic("can't read {line}"))
}

// Reads a line such as "conflict #1 write a (now b), bytes 6-6: changed later by ann".
fn parse_line(line: Str) -> Line? {
  (subject, explanation) = line.cut_text(": ")
  (change, bytes) = subject.cut_text(", bytes ")
  (words, now) = change.cut_text(" (now ")
  [kind, label, verb, path] = words.split(' ').list() else return none
  number = u32(try label[1..].to_int())
  range: Range? = if bytes is some(text) { try parse_range(text) } else { none }
  conflict: Conflict? = if kind == "conflict" {
    Conflict { number, range, reason: try parse_reason(try explanation) }
  } else {
    none
  }

  Line {
    number,
    verb,
    path: path.trim_chars("'"),
    now: (now else path).trim_suffix(")").trim_chars("'"),
    conflict,
  }
}

fn parse_range(text: Str) -> Range? {
  (first, last) = text.cut('-')
  Range { start: try first.to_int(), end: (try (try last).to_int()) + 1 }
}

fn parse_reason(text: Str) -> Reason? {
  for id, name in sessions {
    if text == "changed later by {name}" { return :overwritten(u32(id)) }
    if text == "moved later by {name}" { return :moved(u32(id)) }
  }

  match text {
    "another session's bytes follow these" => :other_bytes_follow
    "it has been removed" => :gone
    "another session has written to it" => :holds_other_work
    "the name is in use" => :blocked(:name_in_use)
    "its folder doesn't exist" => :blocked(:no_folder)
    "a folder can't be inside itself" => :blocked(:inside_itself)
    "the folder isn't empty" => :blocked(:not_empty)
    else => none
  }
}

test "the commands and their reports agree with the model, as the history expires" (seed: u32)
    with scenarios {
  with_machine(() => {
    var rng = random.new(seed)
    var audit = Audit([0, 1000, 5000, 10_000, 20_000, 40_000, 1 << 20][rng.below(7)])
    for _ in 0..40 { audit.act(rng.below(3), any_deed(edit rng)) }
    for who in [1, 2, 0, 1] { audit.act(who, :undo) }
  })
}

test "the originals that the undo command saves agree with the model" (seed: u32) with scenarios {
  with_machine(() => {
    var rng = random.new(seed)
    var audit = Audit([1000, 5000, 20_000, 40_000, 1 << 20][rng.below(5)])
    for _ in 0..6 {
      for _ in 0..6 { audit.act(rng.below(3), any_deed(edit rng)) }
      who = rng.below(3)
      audit.undo(u32(who), author: u32((who + 1 + rng.below(2)) % 3))
    }
  })
}

test "the commands agree with the model while the limit keeps changing" (seed: u32) with scenarios {
  with_machine(() => {
    var rng = random.new(seed), audit = Audit(1 << 20)
    for _ in 0..5 {
      for _ in 0..8 { audit.act(rng.below(3), any_deed(edit rng)) }
      audit.set_limit([0, 1000, 5000, 10_000, 20_000, 40_000, 1 << 20][rng.below(7)])
    }

    for who in [1, 2, 0, 1] { audit.act(who, :undo) }
  })
}
