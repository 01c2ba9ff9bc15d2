// Reverses one session's creations, moves and removals.
import ./change { Change }
import ./conflict { Conflict, Reason }
import ./content { SessionId, Stamp }
import ./tree { Entry, Node, NodeId, Tree }

// The nodes that a session removed, and that haven't been brought back.
pub type Removed = Map<NodeId, Node>

pub fn removed_by(changes: [Change]) -> Removed {
  var removed: Removed = Map()
  for change in changes {
    if change.effect is :removed(node) { removed[change.node] = node }
  }

  removed
}

// `changes` are newest first, and their writes have been reversed already.
pub fn rewind(edit tree: Tree, edit removed: Removed, changes: [Change]) -> List<Conflict> {
  claim every session: SessionId {
    if are_by(changes, session) { tree.keeps_others_work(old tree, session) }
  }

  var conflicts = List<Conflict>()
  var steps = unsuperseded_steps(tree, changes, edit conflicts)

  // A new file that has to stay keeps the name that its other writer knows it by.
  staying = Set.of(
    steps.filter(step => step.target is none and is_written(tree, step.node)).map(step => step.node)
  )
  for step in steps {
    if staying.has(step.node) {
      conflicts.push(Conflict { number: step.number, reason: :holds_other_work })
    }
  }

  steps.retain(step => not staying.has(step.node))
  conflicts + take_steps(edit tree, edit removed, steps)
}

pub spec fn are_by(changes: [Change], session: SessionId) -> Bool {
  every change in changes { change.stamp.session == session }
}

spec fn spare_others(steps: [Step], tree: Tree, session: SessionId) -> Bool {
  every step in steps { not tree.is_named_by_other(step.node, session) }
}

// What reverses one change: giving a node its earlier entry, or none if it didn't exist yet.
data Step { number: u32, node: NodeId, path: Str, target: Entry? }

// Follows each node's entries backward, until it reaches one that another session made.
fn unsuperseded_steps(tree: Tree, changes: [Change], edit conflicts: List<Conflict>) -> List<Step> {
  from changes
  claim every session: SessionId {
    if are_by(changes, session) { spare_others(result, tree, session) }
  }

  var steps = List<Step>(), earlier_stamps = Map<NodeId, Stamp>()
  for change in changes {
    invariant every session: SessionId {
      if are_by(changes, session) {
        spare_others(steps, tree, session)
          and every id, _ in earlier_stamps { not tree.is_named_by_other(id, session) }
      }
    }

    target: Entry? = match change.effect {
      :wrote(_) => continue
      :created => none
      :moved(from) => from
      :removed(node) => node.entry
    }

    number = change.stamp.number
    latest = earlier_stamps.get(change.node) else tree.entries.get(change.node)?.stamp
    if latest == change.stamp or (latest is none and change.effect is :removed(_)) {
      if target is some(entry) { earlier_stamps[change.node] = entry.stamp }
      steps.push(Step { number, node: change.node, path: change.path, target })
    } else {
      conflicts.push(Conflict {
        number,
        reason: if latest is some(stamp) { :moved(stamp.session) } else { :gone },
      })
    }
  }

  steps
}

// A step that's blocked doesn't stop the node's older steps, so a temporary name that's now in use
// is passed over. Blocked steps are tried again for as long as any step succeeds.
fn take_steps(edit tree: Tree, edit removed: Removed, take steps: List<Step>) -> List<Conflict> {
  claim every session: SessionId {
    if spare_others(old steps, old tree, session) { tree.keeps_others_work(old tree, session) }
  }

  var oldest_reversed = Map<NodeId, u32>()
  loop {
    invariant every session: SessionId {
      if spare_others(old steps, old tree, session) {
        tree.keeps_others_work(old tree, session) and spare_others(steps, old tree, session)
      }
    }

    var conflicts = List<Conflict>()
    for step in steps {
      invariant every session: SessionId {
        if spare_others(old steps, old tree, session) { tree.keeps_others_work(old tree, session) }
      }

      take_step(edit tree, edit removed, step) catch reason {
        conflicts.push(Conflict { number: step.number, reason })
        continue
      }

      oldest_reversed[step.node] = step.number
    }

    if conflicts.size == steps.size { return conflicts }
    steps.retain(
      step => not (oldest_reversed.get(step.node) is some(oldest) and oldest <= step.number)
    )
  }
}

fn take_step(edit tree: Tree, edit removed: Removed, step: Step) fails Reason {
  claim tree.differs_only_in(old tree, step.node) and loses_no_bytes(tree, old tree, step.node)

  target = step.target else return discard(edit tree, edit removed, step.node)
  entry = in_surviving_folder(tree, target, step.path) else fail :blocked(:no_folder)
  if removed.get(step.node) is some(node) {
    tree.insert(Node { id: step.node, entry, content: node.content }) catch obstacle {
      fail :blocked(obstacle)
    }

    _ = removed.swap_remove(step.node)
  } else {
    tree.move(step.node, entry) catch obstacle { fail :blocked(obstacle) }
  }
}

// If an entry's folder is gone, one that now has the same path stands in for it.
fn in_surviving_folder(tree: Tree, entry: Entry, path: Str) -> Entry? {
  if tree.is_folder(entry.place.folder) {
    entry
  } else {
    Entry { ..entry, place: try tree.place_of(path) }
  }
}

fn discard(edit tree: Tree, edit removed: Removed, id: NodeId) fails Reason {
  if removed.get(id) is some(node) {
    if node.content is some(file) and file.reach() > 0 { fail :holds_other_work }
    _ = removed.swap_remove(id)
  } else {
    if is_written(tree, id) { fail :holds_other_work }
    _ = tree.remove(id) catch obstacle { fail :blocked(obstacle) }
  }
}

fn is_written(tree: Tree, id: NodeId) -> Bool {
  tree.contents.get(id) is some(file) and file.reach() > 0
}

spec fn loses_no_bytes(tree: Tree, before: Tree, id: NodeId) -> Bool {
  if before.contents.get(id) is some(file) {
    tree.contents.get(id) == file or every offset: Size { file.cell_at(offset).stamp is none }
  } else {
    true
  }
}
