// Reverses a session's changes, and remembers what's left, so that undo can be run again once a
// conflict has been cleared.
import ./change { Change, are_newest_first }
import ./conflict { Conflict }
import ./content { Extent, SessionId }
import ./range as ranges { Range }
import ./tree { NodeId, Tree }
import ./undo_bytes { Write }
import ./undo_names { Removed }

// What earlier undos of a session did. They reversed the changes numbered up to `tried`, apart from
// those in `unresolved`. For a write, that has the ranges that are left, in ascending order.
pub data Progress { tried: u32 = 0, unresolved: Map<u32, List<Range>> = Map() }

// `history` is the session's changes, newest first. The conflicts are in the same order.
pub fn undo(
  edit tree: Tree,
  session: SessionId,
  history: [Change],
  edit progress: Progress,
) -> List<Conflict> {
  require history.all(change => change.stamp.session == session)
  proved require are_newest_first(history)

  claim tree.keeps_others_work(old tree, session)

  conflicts = reverse_all(edit tree, session, progress.pending(history))
  if history.first() is some(newest) { progress.tried = newest.stamp.number }
  progress.unresolved = ranges_by_change(conflicts)
  conflicts
}

fn reverse_all(edit tree: Tree, session: SessionId, changes: [Change]) -> List<Conflict> {
  proved require undo_names.are_by(changes, session) and are_newest_first(changes)

  claim tree.keeps_others_work(old tree, session)

  var removed = undo_names.removed_by(changes)

  // Bytes go first, since a new file can only be removed once it's empty again.
  var by_file = Map<NodeId, List<Conflict>>()
  writes_to = writes_by_file(changes)
  for id, writes in writes_to {
    invariant tree.keeps_others_work(old tree, session)

    by_file[id] = rewind_file(edit tree, edit removed, id, session, writes)
  }

  var conflicts = undo_names.rewind(edit tree, edit removed, changes)
  for id, writes in writes_to {
    // What was restored in a file that couldn't be brought back doesn't count.
    conflicts.append(if removed.has(id) { all_gone(writes) } else { by_file[id] })
  }

  conflicts.sort_by(each => (-Int(each.number), each.range?.start else 0))
  conflicts
}

// Returns what earlier undos have left of the history.
pub fn Progress.pending(self, history: [Change]) -> List<Change> {
  claim if are_newest_first(history) { are_newest_first(result) }
  claim every part in result {
    any change in history { change.stamp == part.stamp }
  }

  history.filter_map(change => @remainder(change))
}

// Returns the part of a change that hasn't been reversed yet.
fn Progress.remainder(self, change: Change) -> Change? {
  claim if result is some(part) { part.stamp == change.stamp }

  if change.stamp.number > @tried { return change }
  left = try @unresolved.get(change.stamp.number)
  :wrote(displaced) = change.effect else return change
  parts = displaced.flat_map(extent => ranges.clip(left, extent.range)
    .map(range => Extent { ..extent, range }))
  Change { ..change, effect: :wrote(parts) }
}

fn writes_by_file(changes: [Change]) -> Map<NodeId, List<Write>> {
  var writes = Map<NodeId, List<Write>>()
  for change in changes {
    :wrote(displaced) = change.effect else continue
    writes.get_or_insert(change.node, []).push(Write { number: change.stamp.number, displaced })
  }

  writes
}

fn rewind_file(
  edit tree: Tree,
  edit removed: Removed,
  id: NodeId,
  session: SessionId,
  writes: [Write],
) -> List<Conflict> {
  claim tree.keeps_others_work(old tree, session)

  if edit tree.contents.get(id) is some(file) {
    return undo_bytes.rewind(edit file, session, writes)
  }

  if edit removed.get(id) is some(node) and edit node.content is some(file) {
    return undo_bytes.rewind(edit file, session, writes)
  }

  all_gone(writes)
}

fn all_gone(writes: [Write]) -> List<Conflict> {
  var conflicts = List<Conflict>()
  for write in writes {
    for extent in write.displaced {
      conflict.add(edit conflicts, Conflict {
        number: write.number,
        range: extent.range,
        reason: :gone,
      })
    }
  }

  conflicts
}

fn ranges_by_change(conflicts: [Conflict]) -> Map<u32, List<Range>> {
  var by_change = Map<u32, List<Range>>()
  for each in conflicts {
    edit left = by_change.get_or_insert(each.number, [])
    if each.range is some(range) { ranges.append(edit left, range) }
  }

  by_change
}
