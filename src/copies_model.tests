// A slow model of the originals that undo saves. It works a byte at a time, from the whole text
// that each file had before each change.
import random
import ./conflict { Conflict }
import ./content { SessionId }
import ./history { Session }
import ./model { Logged, Model, Trial, any_deed }
import ./outcome { Outcome }
import ./report
import ./rescue

// Saves the copies that follow an undo which listed `conflicts`. Returns the lines to print.
pub fn save(
  edit model: Model,
  session: SessionId,
  conflicts: [Conflict],
  folder: Str,
  author: SessionId,
) -> List<Text> {
  log = model.log.filter(change => change.session == session)
  has_expired = model.expired(session) > 0
  firsts = log.filter(
    change => needs_copy(model, log, conflicts, change.item)
      and writes_and_removals(log, change.item)[0] == change
  )
  paths = firsts.map(first => "{folder}/{log.filter(each => each.item == first.item)[0].path}")
  var taken = List<Text>()
  for path in paths {
    names = path.split('/').list()
    for depth in 1..names.size { _ = taken.push_unique(names[..depth].join("/")) }
  }

  for path in taken { _ = model.create(author, path, true) }

  var lines = List<Text>()
  for index, first in firsts {
    var path = copy paths[index]
    while taken.has(path) { path += "~" }
    taken.push(path)

    changes = writes_and_removals(log, first.item)
    now = if model.path(first.item) is none { "" } else { model.items[first.item].text() }
    found = List.filled_by(first.was.size, offset => {
      change = changes.first_where(each => each.touched.has(offset)) else return now.get(offset)
      change.was.get(offset)
    })

    text = found.map(byte => byte else '.').into_text_lossy()
    model.put(author, model.create(author, path, false), 0, text, false)

    is_exact = not has_expired and first.touched.count(at => at < first.was.size) == first.was.size
    if is_exact { expect text == first.was }
    lines.push(line(path, is_exact, found.count(byte => byte is none)))
  }

  lines
}

fn writes_and_removals(log: [Logged], item: Int) -> List<Logged> {
  log.filter(change => change.item == item and change.verb is "write" | "remove")
}

fn needs_copy(model: Model, log: [Logged], conflicts: [Conflict], item: Int) -> Bool {
  not model.items[item].is_folder
    and not log.any(change => change.item == item and change.verb == "create")
    and writes_and_removals(log, item).any(change => conflicts.any(c => c.number == change.number))
}

fn line(path: Str, is_exact: Bool, lost: Int) -> Text {
  quality = match lost {
    0 => if is_exact { "exact" } else { "pieced together" }
    1 => "pieced together, 1 byte lost"
    else => "pieced together, {lost} bytes lost"
  }

  "saved {report.quoted(path)}: {quality}"
}

// Undoes a session and saves its originals, in both the office and the model.
fn Trial.rescue(edit self, session: SessionId, author: SessionId) {
  conflicts = (copy @office).undo(session)
  @act(Int(session), :undo)
  outcome = Outcome {
    session: Session {
      name: "",
      count: @model.counts[session],
      expired: u32(@model.expired(session)),
    },
    changes: @office.recorders[session].changes.reversed(),
    conflicts,
  }

  folder = "old{@model.items.size}"
  plan = rescue.plan(outcome, @office.tree, folder)
  for path in plan.folders { @office.act(author, :make_folder(path)) }
  for each in plan.copies {
    @office.act(author, :make_copy(each.path, each.original.content, each.original.size))
  }

  lines = save(edit @model, session, conflicts, folder, author)
  expect report.copies(plan) == lines.map(each => "{each}\n").join("")
  expect @office.state() == @model.state()
}

test "the copies agree with the model, with and without expiry" (seed: u32) {
  var rng = random.new(seed), trial = Trial()
  room = [15, 40, 1000][rng.below(3)]
  for _ in 0..4 {
    for _ in 0..rng.below(40) {
      trial.act(rng.below(3), any_deed(edit rng))
      while trial.model.log.size > room { trial.expire_oldest() }
    }

    who = rng.below(3)
    trial.rescue(u32(who), u32((who + 1 + rng.below(2)) % 3))
  }
}
