// Reverses one session's creations, moves and removals.
part undo_names_rules

import ./change { Change, are_newest_first }
import ./conflict { Conflict, Reason, lists }
import ./content { Content, SessionId, Stamp }
import ./tree { Entry, Node, NodeId, Place, Tree, root }
import ./waiting { Event, Waiting }

// The nodes that a session removed, and that haven't been brought back.
pub type Removed = Map<NodeId, Node>

pub fn removed_by(changes: [Change]) -> Removed {
  claim every id: NodeId { result.get(id) == removed_node(changes, id) }
  claim every id, _ in result {
    any change in changes { change.node == id and change.effect is :removed(_) }
  }

  var removed: Removed = Map()
  for change in changes {
    if change.effect is :removed(node) { removed[change.node] = node }
  }

  removed
}

// `changes` are newest first, and their writes have been reversed already.
pub fn rewind(edit tree: Tree, edit removed: Removed, changes: [Change]) -> List<Conflict> {
  require removed.all((id, _) => not tree.entries.has(id) and not tree.contents.has(id))
  proved require are_newest_first(changes)

  claim are_reversed_or_listed(tree, old tree, changes, result)
  claim are_rewound(tree, old tree, changes)
  claim every change in changes {
    change.effect is :wrote(_) or lists(result, change.stamp.number) or not removed.has(change.node)
  }

  claim keeps_contents(tree, removed, old tree, old removed) and are_apart(tree, removed)
  claim every session: SessionId {
    if are_by(changes, session) { tree.keeps_others_work(old tree, session) }
  }

  var conflicts = List<Conflict>()
  var steps = unsuperseded_steps(tree, changes, edit conflicts)
  spec due = steps
  spec superseded = conflicts

  // A new file that has to stay keeps the name that its other writer knows it by.
  staying = Set.of(
    steps.filter(step => step.target is none and is_written(tree, step.node)).map(step => step.node)
  )
  for index, step in steps {
    invariant superseded.is_prefix_of(conflicts)
    invariant every done in steps[..index] {
      not staying.has(done.node) or lists(conflicts, done.number)
    }

    if staying.has(step.node) {
      conflicts.push(Conflict { number: step.number, reason: :holds_other_work })
    }
  }

  steps.retain(step => not staying.has(step.node))
  spec taken = steps
  blocked = take_steps(edit tree, edit removed, steps)
  prove every step in due { staying.has(step.node) or taken.has(step) }
  prove every step in taken { due.has(step) and not staying.has(step.node) }
  prove every step in taken {
    if is_back(tree, old tree, step, taken) { is_back(tree, old tree, step, due) }
  }

  prove every step in taken {
    if is_undone(tree, old tree, step, taken) { is_undone(tree, old tree, step, due) }
  }

  conflicts + blocked
}

pub spec fn are_by(changes: [Change], session: SessionId) -> Bool {
  every change in changes { change.stamp.session == session }
}

spec fn spare_others(steps: [Step], tree: Tree, session: SessionId) -> Bool {
  every step in steps { not tree.is_named_by_other(step.node, session) }
}

// What reverses one change: giving a node its earlier entry, or none if it didn't exist yet.
pub data Step { number: u32, node: NodeId, path: Str, target: Entry? }

// Follows each node's entries backward, until it reaches one that another session made.
fn unsuperseded_steps(tree: Tree, changes: [Change], edit conflicts: List<Conflict>) -> List<Step> {
  from changes
  claim result == steps_due(tree.entries, changes)
  claim if are_newest_first(changes) { descend(result) }
  claim every change in changes {
    change.effect is :wrote(_)
      or lists(conflicts, change.stamp.number)
      or result.has(step_for(change))
  }

  claim every session: SessionId {
    if are_by(changes, session) { spare_others(result, tree, session) }
  }

  var steps = List<Step>(), earlier_stamps = Map<NodeId, Stamp>()
  for index, change in changes {
    invariant steps == steps_due(tree.entries, changes[..index])
    invariant every id: NodeId { earlier_stamps.get(id) == stamp_after(steps, id) }
    invariant if are_newest_first(changes) {
      descend(steps)
        and every step in steps { index > 0 and step.number >= changes[index - 1].stamp.number }
    }

    invariant every done in changes[..index] {
      done.effect is :wrote(_) or lists(conflicts, done.stamp.number) or steps.has(step_for(done))
    }

    invariant every session: SessionId {
      if are_by(changes, session) {
        spare_others(steps, tree, session)
          and every id, _ in earlier_stamps { not tree.is_named_by_other(id, session) }
      }
    }

    target: Entry? = match change.effect {
      :wrote(_) => continue
      :created => none
      :moved(from) => from
      :removed(node) => node.entry
    }

    number = change.stamp.number
    latest = earlier_stamps.get(change.node) else tree.entries.get(change.node)?.stamp
    if latest == change.stamp or (latest is none and change.effect is :removed(_)) {
      if target is some(entry) { earlier_stamps[change.node] = entry.stamp }
      steps.push(Step { number, node: change.node, path: change.path, target })
    } else {
      conflicts.push(Conflict {
        number,
        reason: if latest is some(stamp) { :moved(stamp.session) } else { :gone },
      })
    }
  }

  steps
}

// A step that's blocked doesn't stop the node's older steps, so a temporary name that's now in use
// is passed over. What's left after a pass is tried again, for as long as any step succeeds.
fn take_steps(edit tree: Tree, edit removed: Removed, take steps: List<Step>) -> List<Conflict> {
  proved require descend(steps) and are_apart(tree, removed)

  claim every step in old steps {
    is_undone(tree, old tree, step, old steps)
      or (lists(result, step.number) and is_blocked(tree, step))
  }

  claim every step in old steps { lists(result, step.number) or not removed.has(step.node) }
  claim every id: NodeId {
    tree.agrees_on(old tree, id)
      or any step in old steps { step.node == id and is_back(tree, old tree, step, old steps) }
  }

  claim keeps_contents(tree, removed, old tree, old removed) and are_apart(tree, removed)
  claim every session: SessionId {
    if spare_others(old steps, old tree, session) { tree.keeps_others_work(old tree, session) }
  }

  var oldest_reversed = Map<NodeId, u32>(), stand_ins = Map<NodeId, NodeId>()
  loop {
    invariant keeps_contents(tree, removed, old tree, old removed) and are_apart(tree, removed)
    invariant keeps_folders(tree, old tree, old steps)
    invariant every id, _ in oldest_reversed { not removed.has(id) }
    invariant are_taken(tree, old tree, old steps, oldest_reversed)
    invariant every step in old steps { steps.has(step) or is_passed(step, oldest_reversed) }
    invariant descend(steps)
    invariant every step in steps {
      (old steps).has(step) and not is_passed(step, oldest_reversed)
    }

    invariant every session: SessionId {
      if spare_others(old steps, old tree, session) {
        tree.keeps_others_work(old tree, session) and spare_others(steps, old tree, session)
      }
    }

    var conflicts = List<Conflict>(), pass = Pass { stand_ins }, has_moved = false, tried: Size = 0
    loop {
      invariant keeps_contents(tree, removed, old tree, old removed) and are_apart(tree, removed)
      invariant keeps_folders(tree, old tree, old steps)
      invariant every id, _ in oldest_reversed { not removed.has(id) }
      invariant are_taken(tree, old tree, old steps, oldest_reversed)
      invariant every due in old steps { steps.has(due) or is_passed(due, oldest_reversed) }
      invariant tried <= steps.size
      invariant has_moved or every due in steps { not is_passed(due, oldest_reversed) }
      invariant has_moved
        or every done in steps[..tried] { lists(conflicts, done.number) and is_blocked(tree, done) }
      invariant every session: SessionId {
        if spare_others(old steps, old tree, session) { tree.keeps_others_work(old tree, session) }
      }

      // A step that has been woken is newer than any that hasn't been tried.
      index = pass.waiting.next() else tried
      if tried == steps.size and index == tried { break }
      step = steps[index]
      if index == tried { tried += 1 }
      if is_passed(step, oldest_reversed) { continue }

      from = tree.entries.get(step.node)?.place
      to = pass.destination(tree, removed, step)
      take_step(edit tree, edit removed, step, to, pass.needed) catch reason {
        conflicts.push(Conflict { number: step.number, reason })
        pass.hold(index, step, to)
        continue
      }

      has_moved = true
      oldest_reversed[step.node] = step.number
      pass.release(step, from, other => not is_passed(steps[other], oldest_reversed))
    }

    // Stand-ins are a last resort, since a folder may yet come back while other steps succeed.
    if not has_moved {
      pass.find_stand_ins(tree, removed, steps)
      if pass.stand_ins.size == stand_ins.size { return conflicts }
      stand_ins = take pass.stand_ins
    }

    steps.retain(step => not is_passed(step, oldest_reversed))
  }
}

// Whether this step, or an older one of its node, has been taken.
fn is_passed(step: Step, oldest_reversed: Map<NodeId, u32>) -> Bool {
  oldest_reversed.get(step.node) is some(oldest) and oldest <= step.number
}

// One pass over the steps.
data Pass {
  // For each folder that the session removed and that can't come back, the one that has its name.
  stand_ins: Map<NodeId, NodeId>,
  waiting: Waiting = Waiting(),
  // The folders that blocked steps lead into.
  needed: Set<NodeId> = Set(),
  // The nodes that have yet to go somewhere, each with the number of its oldest blocked step.
  stuck: Map<NodeId, u32> = Map(),
}

// Wakes what was waiting for a step that has taken its node from a place, or has brought it back.
fn Pass.release(edit self, step: Step, from: Place?, is_due: fn(Size) -> Bool) {
  if @stuck.get(step.node) is some(oldest) and step.number <= oldest {
    _ = @stuck.swap_remove(step.node)
  }

  place = from else return @waiting.wake(:folder_changed(step.node), is_due)
  @waiting.wake(:name_freed(place), is_due)
  @waiting.wake(:folder_changed(place.folder), is_due)
}

// Has a blocked step wait for the name at its destination, or else for a folder.
fn Pass.hold(edit self, index: Size, step: Step, to: Place?) {
  target = step.target else return @waiting.add(index, :folder_changed(step.node))
  folder = target.place.folder
  @waiting.add(index, if to is some(place) { :name_freed(place) } else { :folder_changed(folder) })
  @needed.add(folder)
  @stuck[step.node] = min(step.number, @stuck.get(step.node) else step.number)
}

// Where a step puts its node: in its old folder, or else in one that stands in for that.
fn Pass.destination(self, tree: Tree, removed: Removed, step: Step) -> Place? {
  place = (try step.target).place
  if tree.is_folder(place.folder) { return place }
  if removed.has(place.folder) {
    folder = try @stand_ins.get(place.folder)
    return if tree.is_folder(folder) { Place { ..place, folder } } else { none }
  }

  // Only its path is known. A folder that has yet to move would take the node away with it.
  by_path = try tree.place_of(step.path)
  var above = by_path.folder
  while above != root {
    if @stuck.has(above) { return none }
    above = tree.entries[above].place.folder
  }

  by_path
}

// Call this when every step is blocked. A folder that the session moved before removing it gets no
// stand-in, since the name that it was removed under isn't where its contents belong.
fn Pass.find_stand_ins(edit self, tree: Tree, removed: Removed, steps: [Step]) {
  for step in steps {
    node = removed.get(step.node) else continue
    is_only_move = step.target == node.entry and @stuck.get(step.node) == step.number
    if node.content is not none or not is_only_move { continue }
    place = @destination(tree, removed, step) else continue
    holder = tree.child(place.folder, place.name) else continue
    if tree.is_folder(holder) and not @stuck.has(holder) {
      _ = @stand_ins.get_or_insert(step.node, holder)
    }
  }
}

fn take_step(edit tree: Tree, edit removed: Removed, step: Step, to: Place?, needed: Set<NodeId>)
    fails Reason {
  proved require are_apart(tree, removed)
  proved require if step.target is some(entry) and tree.is_folder(entry.place.folder) {
    to == entry.place
  }

  claim if succeeds {
    is_at_target(tree, old tree, step)
  } else {
    identical(tree, old tree) and is_blocked(tree, step)
  }

  claim keeps_contents(tree, removed, old tree, old removed) and are_apart(tree, removed)
  claim if succeeds { not removed.has(step.node) }
  claim every id: NodeId {
    if (old tree).is_folder(id) {
      tree.is_folder(id) or (id == step.node and step.target is none)
    }
  }

  claim tree.differs_only_in(old tree, step.node) and loses_no_bytes(tree, old tree, step.node)

  target = step.target else return discard(edit tree, edit removed, step.node, needed)
  place = to else fail :blocked(:no_folder)
  entry = Entry { ..target, place }
  if removed.get(step.node) is some(node) {
    tree.insert(Node { id: step.node, entry, content: node.content }) catch obstacle {
      fail :blocked(obstacle)
    }

    _ = removed.swap_remove(step.node)
  } else {
    tree.move(step.node, entry) catch obstacle { fail :blocked(obstacle) }
  }
}

fn discard(edit tree: Tree, edit removed: Removed, id: NodeId, needed: Set<NodeId>) fails Reason {
  if removed.get(id) is some(node) {
    if needed.has(id) { fail :blocked(:not_empty) }
    if node.content is some(file) and file.reach() > 0 { fail :holds_other_work }
    _ = removed.swap_remove(id)
  } else {
    if is_written(tree, id) { fail :holds_other_work }
    _ = tree.remove(id) catch obstacle { fail :blocked(obstacle) }
  }
}

fn is_written(tree: Tree, id: NodeId) -> Bool {
  claim result == not tree.file(id).is_blank()

  tree.contents.get(id) is some(file) and file.reach() > 0
}

spec fn loses_no_bytes(tree: Tree, before: Tree, id: NodeId) -> Bool {
  if before.contents.get(id) is some(file) {
    tree.contents.get(id) == file or every offset: Size { file.cell_at(offset).stamp is none }
  } else {
    true
  }
}
