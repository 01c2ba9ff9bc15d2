// What it means for creations, moves and removals to have been reversed. It's only for claims.
part of undo_names

// Whether each creation, move and removal is listed, or else undone.
pub spec fn are_reversed_or_listed(
  tree: Tree,
  before: Tree,
  changes: [Change],
  conflicts: [Conflict],
) -> Bool {
  due = steps_due(before.entries, changes)
  every change in changes {
    change.effect is :wrote(_)
      or lists(conflicts, change.stamp.number)
      or is_undone(tree, before, step_for(change), due)
  }
}

// Whether each change that nobody has named over is undone, unless something is still in its way,
// and no other name has changed.
pub spec fn are_rewound(tree: Tree, before: Tree, changes: [Change]) -> Bool {
  due = steps_due(before.entries, changes)
  do_all_they_can = every step in due {
    is_undone(tree, before, step, due)
      or is_blocked(tree, step)
      or (creates(due, step.node) and not tree.file(step.node).is_blank())
  }

  do_all_they_can and every id: NodeId {
    tree.entries.get(id) == before.entries.get(id)
      or any step in due { step.node == id and is_back(tree, before, step, due) }
  }
}

spec fn step_for(change: Change) -> Step {
  target: Entry? = match change.effect {
    :moved(from) => from
    :removed(node) => node.entry
    :created | :wrote(_) => none
  }

  Step { number: change.stamp.number, node: change.node, path: change.path, target }
}

// The steps for the changes that would be on top of their node once the newer ones were undone.
spec fn steps_due(entries: Map<NodeId, Entry>, changes: [Change]) -> [Step] {
  oldest = changes.last() else return []
  newer = steps_due(entries, changes[..changes.size - 1])
  top = stamp_after(newer, oldest.node) else entries.get(oldest.node)?.stamp
  is_on_top = top == oldest.stamp or (top is none and oldest.effect is :removed(_))
  if is_on_top and oldest.effect is not :wrote(_) { newer + [step_for(oldest)] } else { newer }
}

spec fn stamp_after(steps: [Step], id: NodeId) -> Stamp? {
  last = steps.last() else return none
  if last.node == id and last.target is some(entry) {
    entry.stamp
  } else {
    stamp_after(steps[..steps.size - 1], id)
  }
}

// Whether the node is as it was before this step's change, or before an older one.
spec fn is_undone(tree: Tree, before: Tree, step: Step, due: [Step]) -> Bool {
  any older in due {
    older.node == step.node and older.number <= step.number and is_back(tree, before, older, due)
  }
}

// Another place may stand in for the old one if its folder was gone, or is the session's own.
spec fn is_back(tree: Tree, before: Tree, step: Step, due: [Step]) -> Bool {
  target = step.target else return not tree.has(step.node)
  folder = target.place.folder
  tree.entries.get(step.node) is some(entry)
    and entry.stamp == target.stamp
    and (entry.place == target.place or not before.is_folder(folder) or creates(due, folder))
}

spec fn creates(steps: [Step], id: NodeId) -> Bool {
  any step in steps { step.node == id and step.target is none }
}

// A creation is held up by what the node holds, or by its not having been brought back.
spec fn is_blocked(tree: Tree, step: Step) -> Bool {
  if step.target is some(entry) {
    tree.is_closed_to(step.node, entry.place)
  } else {
    not tree.has(step.node) or not tree.file(step.node).is_blank() or tree.has_children(step.node)
  }
}

// What the oldest removal of a node took out of the tree.
pub spec fn removed_node(changes: [Change], id: NodeId) -> Node? {
  oldest = changes.last() else return none
  if oldest.node == id and oldest.effect is :removed(node) {
    node
  } else {
    removed_node(changes[..changes.size - 1], id)
  }
}

// A file's bytes, whether it's in the tree or has been removed.
pub spec fn content_of(tree: Tree, removed: Removed, id: NodeId) -> Content? {
  tree.contents.get(id) else removed.get(id)?.content
}

// Whether each file has the bytes that it had, unless it had none and is gone.
pub spec fn keeps_contents(
  tree: Tree,
  removed: Removed,
  before: Tree,
  were_removed: Removed,
) -> Bool {
  every id: NodeId {
    now = content_of(tree, removed, id)
    was = content_of(before, were_removed, id)
    (now == was or (now is none and was is some(file) and file.is_blank()))
      and (were_removed.has(id) or not removed.has(id))
  }
}

pub spec fn are_apart(tree: Tree, removed: Removed) -> Bool {
  every id: NodeId { not (removed.has(id) and tree.has(id)) }
}

// The rest is only for the proof.

spec fn descend(steps: [Step]) -> Bool {
  every older in 0..steps.size {
    every newer in 0..older { steps[newer].number > steps[older].number }
  }
}

spec fn is_at_target(tree: Tree, before: Tree, step: Step) -> Bool {
  target = step.target else return not tree.has(step.node)
  tree.entries.get(step.node) is some(entry)
    and entry.stamp == target.stamp
    and (entry.place == target.place or not before.is_folder(target.place.folder))
}

spec fn keeps_folders(tree: Tree, before: Tree, steps: [Step]) -> Bool {
  every id: NodeId {
    not before.is_folder(id) or tree.is_folder(id) or creates(steps, id)
  }
}

// Whether each node is where its oldest step that succeeded has put it.
spec fn are_taken(
  tree: Tree,
  before: Tree,
  steps: [Step],
  oldest_reversed: Map<NodeId, u32>,
) -> Bool {
  every id: NodeId {
    if oldest_reversed.get(id) is some(oldest) {
      any step in steps {
        step.node == id and step.number == oldest and is_back(tree, before, step, steps)
      }
    } else {
      tree.agrees_on(before, id)
    }
  }
}
