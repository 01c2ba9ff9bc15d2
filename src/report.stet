// The text that the commands print.
import printf
import shlex
import ./change { Change, Refusal }
import ./conflict { Reason }
import ./history { History, Session }
import ./image { Damage }
import ./outcome { Outcome }
import ./rescue { Rescue }
import ./tree { Tree, root }

// A faulty program may have put anything in a name.
pub fn quoted(name: Str) -> Text { printf.replace_control_chars(shlex.quote(name)) }

pub fn listing(tree: Tree) -> Text {
  paths = tree.descendants(root).map(id => (tree.path_of(id) else panic("it's in the tree"), id))
  var text = ""
  for (path, id) in paths.sorted() {
    if tree.contents.get(id) is some(file) {
      text.add("{file.size()}\t{quoted(path)}\n")
    } else {
      text.add("-\t{quoted(path)}/\n")
    }
  }

  text
}

pub fn sessions(history: History) -> Text {
  var text = ""
  for session in history.sessions {
    text.add("{quoted(session.name)}: {Int(session.count).with_noun("change", "changes")}")
    if session.expired > 0 { text.add(", {session.expired} expired (incomplete)") }
    text.add("\n")
  }

  text + "The history takes {history.space_used()} of {history.limit} bytes.\n"
}

const dropped_history = "the history is damaged, so every session's earlier changes have expired"

pub const needs_partial =
  "some of the session's changes have expired; --partial goes ahead, and may lose data"

pub fn needs_expire(used: Size, limit: Size) -> Text {
  "the history takes {used} bytes, which is more than {limit}; "
    + "--expire goes ahead, and the changes that don't fit can never be undone"
}

// What a command has to say about lost history. `author` is the session that it made changes for,
// as that was before them.
pub fn warnings(history: History, author: Session?, has_dropped_history: Bool) -> List<Text> {
  var lines = List<Text>()
  if has_dropped_history { lines.push(dropped_history) }
  earlier = author else return lines
  expired = history.session(earlier.name).expired
  if expired > earlier.count {
    lines.push(
      "the history couldn't keep {expired - earlier.count} of this command's changes, "
        + "so {quoted(earlier.name)}'s changes up to #{expired} can't be undone"
    )
  }

  lines
}

// `tree` is as the undo left it.
pub fn undo(outcome: Outcome, tree: Tree, history: History, lists_reversed: Bool) -> Text {
  by_change = outcome.conflicts.group_by(conflict => conflict.number)
  var text = ""
  for change in outcome.changes {
    conflicts = by_change.get(change.stamp.number) else {
      if lists_reversed { text.add("reversed {describe(change, tree)}\n") }
      continue
    }

    for conflict in conflicts {
      text.add("conflict {describe(change, tree)}")
      if conflict.range is some(range) { text.add(", bytes {range.start}-{range.end - 1}") }
      text.add(": {explain(conflict.reason, history)}\n")
    }
  }

  text + summary(outcome)
}

fn describe(change: Change, tree: Tree) -> Text {
  verb = match change.effect {
    :wrote(_) => "write"
    :created => "create"
    :moved(_) => "move"
    :removed(_) => "remove"
  }

  var text = "#{change.stamp.number} {verb} {quoted(change.path)}"
  if tree.path_of(change.node) is some(now) and now != change.path {
    text.add(" (now {quoted(now)})")
  }

  text
}

fn explain(reason: Reason, history: History) -> Text {
  match reason {
    :overwritten(by) => "changed later by {quoted(history.sessions[by].name)}"
    :other_bytes_follow => "another session's bytes follow these"
    :moved(by) => "moved later by {quoted(history.sessions[by].name)}"
    :gone => "it has been removed"
    :holds_other_work => "another session has written to it"
    :blocked(obstacle) => obstacle.message
  }
}

fn summary(outcome: Outcome) -> Text {
  verdict = match outcome.verdict() {
    :undone => "undone"
    :conflicts => "undone with conflicts"
    :incomplete => "INCOMPLETE"
  }

  in_conflict = Set.of(outcome.conflicts.map(conflict => conflict.number)).size
  counts = "{outcome.changes.size - in_conflict} reversed, {in_conflict} in conflict"
  "{quoted(outcome.session.name)}: {verdict}: {counts}, {outcome.session.expired} expired\n"
}

pub fn copies(plan: Rescue) -> Text {
  var text = ""
  for each in plan.copies {
    quality = if each.original.is_exact { "exact" } else { "pieced together" }
    text.add("saved {quoted(each.path)}: {quality}")
    lost = each.original.lost_bytes()
    if lost == 1 { text.add(", 1 byte lost") }
    if lost > 1 { text.add(", {lost} bytes lost") }
    text.add("\n")
  }

  text
}

pub fn refusal(refused: Refusal) -> Text {
  reason = match refused.problem {
    :missing => "no such file or folder"
    :is_folder => "it's a folder"
    :too_large => "the file would be too large"
    :blocked(obstacle) => obstacle.message
  }

  "{quoted(refused.path)}: {reason}"
}

pub fn damage(found: Damage) -> Text {
  match found {
    :no_header => "it isn't a volume, or both of its headers are damaged"
    :bad_catalog => "its catalog is damaged"
    :bad_block(block) => "block {block} is damaged"
    :bad_history => "its history is damaged"
  }
}
