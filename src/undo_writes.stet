// Decides which of a session's writes are reversed and which stay, reverses the first kind file by
// file, and lists what's left.
part of undo

// Each file's writes, newest first.
type WritesByFile = Map<NodeId, List<Write>>

// Each write is either in `due`, to be reversed, or stays with its file's adoption.
data Plan { due: WritesByFile, adopted: Map<NodeId, Adoption> }

fn plan_writes(
  tree: Tree,
  removed: Removed,
  session: SessionId,
  pending: [Change],
  chain: [Change],
) -> Plan {
  proved require every id: NodeId { removed.get(id) == undo_names.removed_node(pending, id) }
  claim every id: NodeId {
    result.divides(id, writes_to(pending, id), due_count(tree, session, pending, chain, id))
  }

  var plan = Plan {
    due: writes_by_file(pending),
    adopted: find_adopted(tree, removed, session, pending, chain),
  }

  spec found = plan.adopted
  for id, edit adoption in plan.adopted {
    invariant every other: NodeId {
      all = writes_to(pending, other)
      if _rest.has(other) {
        plan.divides(other, all, all.size) and plan.adopted.get(other) == found.get(other)
      } else {
        plan.divides(other, all, due_count(tree, session, pending, chain, other))
      }
    }

    if edit plan.due.get(id) is some(writes) { adoption.hold_back(edit writes) }
  }

  plan
}

// Whether the first `count` of a file's writes are due, and the rest stay.
spec fn Plan.divides(self, id: NodeId, writes: [Write], count: Int) -> Bool {
  0 <= count <= writes.size
    and (@due.get(id) else []) == writes[..count]
    and (@adopted.get(id)?.staying else []) == writes[count..]
}

fn writes_by_file(changes: [Change]) -> WritesByFile {
  claim every id: NodeId { (result.get(id) else []) == writes_to(changes, id) }

  var writes: WritesByFile = Map()
  for change in changes {
    :wrote(displaced) = change.effect else continue
    writes.get_or_insert(change.node, [])
      .push(Write { number: change.stamp.number, displaced, old_size: change.old_size })
  }

  writes
}

// Returns each file's conflicts.
fn rewind_files(
  edit tree: Tree,
  edit removed: Removed,
  session: SessionId,
  due: WritesByFile,
) -> Map<NodeId, List<Conflict>> {
  claim tree.keeps_others_work(old tree, session)
    and keeps_names(tree, removed, old tree, old removed)
  claim every id: NodeId {
    now = content_of(tree, removed, id)
    was = content_of(old tree, old removed, id)
    if due.get(id) is some(writes) and not writes.is_empty() {
      has_rewound(now, was, session, writes, result.get(id) else [])
    } else {
      now == was and not result.has(id)
    }
  }

  var by_file = Map<NodeId, List<Conflict>>()
  for id, writes in due {
    invariant tree.keeps_others_work(old tree, session)
      and keeps_names(tree, removed, old tree, old removed)
    invariant every other: NodeId {
      now = content_of(tree, removed, other)
      was = content_of(old tree, old removed, other)
      if due.get(other) is some(done) and not done.is_empty() and not _rest.has(other) {
        has_rewound(now, was, session, done, by_file.get(other) else [])
      } else {
        now == was and not by_file.has(other)
      }
    }

    if writes.is_empty() { continue }
    by_file[id] = rewind_file(edit tree, edit removed, id, session, writes)
  }

  by_file
}

fn rewind_file(
  edit tree: Tree,
  edit removed: Removed,
  id: NodeId,
  session: SessionId,
  writes: [Write],
) -> List<Conflict> {
  claim tree.keeps_others_work(old tree, session)
  claim keeps_names(tree, removed, old tree, old removed)
  claim has_rewound(
    content_of(tree, removed, id),
    content_of(old tree, old removed, id),
    session,
    writes,
    result,
  )
  claim every other: NodeId {
    other == id or content_of(tree, removed, other) == content_of(old tree, old removed, other)
  }

  if edit tree.contents.get(id) is some(file) {
    return undo_bytes.rewind(edit file, session, writes)
  }

  if edit removed.get(id) is some(node) and edit node.content is some(file) {
    return undo_bytes.rewind(edit file, session, writes)
  }

  list_all(writes, :gone)
}

// Returns all of an undo's conflicts, newest first. `by_file` is what `rewind_files` returned, and
// `removed` has the files that couldn't be brought back.
fn list_conflicts(
  plan: Plan,
  take for_names: List<Conflict>,
  by_file: Map<NodeId, List<Conflict>>,
  removed: Removed,
) -> List<Conflict> {
  proved require every id, _ in by_file { plan.due.has(id) }
  claim lists_all(result, old for_names)
  claim every id: NodeId {
    are_all_listed(plan.adopted.get(id)?.staying else [], result)
      and if removed.has(id) {
        are_all_listed(plan.due.get(id) else [], result)
      } else {
        keep_listing(result, by_file.get(id) else [])
      }
  }

  var conflicts = for_names
  list_staying(edit conflicts, plan.adopted)
  list_due(edit conflicts, plan.due, by_file, removed)
  conflicts.sort_by(each => (-Int(each.number), each.range?.start else 0))
  conflicts
}

// Each write that stays gets the reason that `conflicts` has for its file's creation.
fn list_staying(edit conflicts: List<Conflict>, adopted: Map<NodeId, Adoption>) {
  claim lists_all(conflicts, old conflicts)
  claim every _, adoption in adopted { are_all_listed(adoption.staying, conflicts) }

  reasons = Map.of(conflicts, each => (each.number, each.reason))
  for _, adoption in adopted {
    if adoption.staying.is_empty() { continue }
    reason = reasons.get(adoption.creation) else panic("an adopted file's creation is listed")
    conflicts.append(list_all(adoption.staying, reason))
  }
}

// What was restored in a file that's still removed doesn't count.
fn list_due(
  edit conflicts: List<Conflict>,
  due: WritesByFile,
  by_file: Map<NodeId, List<Conflict>>,
  removed: Removed,
) {
  claim lists_all(conflicts, old conflicts)
  claim every id, writes in due {
    if removed.has(id) {
      are_all_listed(writes, conflicts)
    } else {
      keep_listing(conflicts, by_file.get(id) else [])
    }
  }

  for id, writes in due {
    if removed.has(id) {
      conflicts.append(list_all(writes, :gone))
    } else if by_file.get(id) is some(found) {
      conflicts.append(found)
    }
  }
}

fn list_all(writes: [Write], reason: Reason) -> List<Conflict> {
  claim are_all_listed(writes, result)

  var conflicts = List<Conflict>()
  for write in writes {
    conflict.add_each(
      edit conflicts,
      write.number,
      write.displaced.map(extent => extent.range),
      reason,
    )
  }

  conflicts
}
