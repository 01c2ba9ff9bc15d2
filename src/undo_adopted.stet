// Finds the files that a session created and another has adopted, by moving or editing them.
// Whoever did that wants what's in the file, so the session's writes to it stay.
part of undo

data Adoption {
  // The number of the change that created the file.
  creation: u32,
  // The number of the session's first write over another's work in it, if nobody else has moved it.
  // That write and the later ones are reversed, or the other's work would stay buried.
  overwrite: u32? = none,
}

type Adopted = Map<NodeId, Adoption>

// Returns how many of a file's writes, from the newest, are to be reversed.
fn count_due(adopted: Adopted, id: NodeId, writes: [Write]) -> Size {
  adoption = adopted.get(id) else return writes.size
  first = adoption.overwrite else return 0
  writes.find_where(write => write.number < first) else writes.size
}

// `pending` is what earlier undos have left of `chain`.
fn find_adopted(
  tree: Tree,
  removed: Removed,
  session: SessionId,
  pending: [Change],
  chain: [Change],
) -> Adopted {
  proved require every id: NodeId { removed.get(id) == undo_names.removed_node(pending, id) }
  claim every id: NodeId {
    count_due(result, id, writes_to(pending, id)) == due_count(tree, session, pending, chain, id)
  }

  var created = Map<NodeId, u32>(), named_by_others = Set<NodeId>()
  for index, change in pending {
    invariant every id: NodeId { created.has(id) == creates(pending[..index], id) }
    invariant every id: NodeId {
      named_by_others.has(id) == displaces_others_name(pending[..index], session, id)
    }

    match change.effect {
      :created => created[change.node] = change.stamp.number
      :moved(entry) | :removed(Node { entry, .. }) => if entry.stamp.session != session {
        named_by_others.add(change.node)
      }
      :wrote(_) => {}
    }
  }

  // An earlier undo may have reversed the first overwrite, and left some of a later write.
  overwrites = first_overwrites(chain, session)
  buried = first_overwrites(pending, session)
  var adopted: Adopted = Map()
  for id, creation in created {
    invariant every done: NodeId {
      if _rest.has(done) {
        not adopted.has(done)
      } else if is_adopted_by_move(tree, session, pending, done) {
        adopted.get(done) is some(adoption) and adoption.overwrite is none
      } else if is_adopted_by_edit(tree, session, pending, done) {
        adopted.get(done) is some(adoption) and adoption.overwrite == overwrites.get(done)
      } else {
        not adopted.has(done)
      }
    }

    if named_by_others.has(id)
        or (tree.entries.get(id) is some(entry) and entry.stamp.session != session) {
      adopted[id] = Adoption { creation }
    } else if buried.has(id) or shows_others_work(tree, removed, session, id) {
      adopted[id] = Adoption { creation, overwrite: overwrites.get(id) }
    }
  }

  adopted
}

// For each file, the number of the oldest write over bytes that another session had touched.
fn first_overwrites(changes: [Change], session: SessionId) -> Map<NodeId, u32> {
  claim every id: NodeId, number: u32 {
    (result.get(id) is some(first) and first <= number)
      == has_written_over_others(changes, session, id, number)
  }

  claim every id: NodeId {
    result.has(id)
      == any change in changes { change.node == id and writes_over_others(change, session) }
  }

  var firsts = Map<NodeId, u32>()
  for change in changes {
    :wrote(displaced) = change.effect else continue
    if displaced.any(extent => extent.cell.is_others(session)) {
      edit first = firsts.get_or_insert(change.node, change.stamp.number)
      first = min(first, change.stamp.number)
    }
  }

  firsts
}

fn shows_others_work(tree: Tree, removed: Removed, session: SessionId, id: NodeId) -> Bool {
  claim result == (content_of(tree, removed, id) is some(file) and file.has_others_bytes(session))

  if tree.contents.get(id) is some(file) { return file.is_shared(session) }
  removed.get(id) is some(node) and node.content is some(file) and file.is_shared(session)
}
