// Finds the files that a session created and another has adopted, by moving or editing them.
// Whoever did that wants what's in the file, so the session's writes to it stay.
part of undo

data Adoption {
  // The number of the change that created the file.
  creation: u32,
  // The number of the session's first write over another's work in it, if nobody else has moved it.
  // That write and the later ones are reversed, or the other's work would stay buried.
  overwrite: u32? = none,
  // The writes that `hold_back` has taken.
  staying: List<Write> = [],
}

// The position of the newest of the file's writes that stays. The older ones stay too.
fn Adoption.first_to_stay(self, writes: [Write]) -> Size {
  first = @overwrite else return 0
  writes.find_where(write => write.number < first) else writes.size
}

// Takes the writes that stay, and leaves those that are due.
fn Adoption.hold_back(edit self, edit writes: List<Write>) {
  first = @first_to_stay(writes)

  // They usually all stay, and then the list needn't be copied.
  @staying = if first == 0 { writes.take() } else { writes.split_off(first) }
}

// `pending` is what earlier undos have left of `chain`.
fn find_adopted(
  tree: Tree,
  removed: Removed,
  session: SessionId,
  pending: [Change],
  chain: [Change],
) -> Map<NodeId, Adoption> {
  proved require every id: NodeId { removed.get(id) == undo_names.removed_node(pending, id) }
  claim every _, adoption in result { adoption.staying.is_empty() }
  claim every id: NodeId {
    writes = writes_to(pending, id)
    due_count(tree, session, pending, chain, id)
      == if result.get(id) is some(adoption) { adoption.first_to_stay(writes) } else { writes.size }
  }

  var created = Map<NodeId, u32>(), named_by_others = Set<NodeId>()
  for index, change in pending {
    invariant every id: NodeId { created.has(id) == creates(pending[..index], id) }
    invariant every id: NodeId {
      named_by_others.has(id) == displaces_others_name(pending[..index], session, id)
    }

    match change.effect {
      :created => created[change.node] = change.stamp.number
      :moved(entry) | :removed(Node { entry, .. }) => if entry.stamp.session != session {
        named_by_others.add(change.node)
      }
      :wrote(_) => {}
    }
  }

  // An earlier undo may have reversed the first overwrite, and left some of a later write.
  overwrites = first_overwrites(chain, session)
  buried = first_overwrites(pending, session)
  var adopted = Map<NodeId, Adoption>()
  for id, creation in created {
    invariant every done: NodeId {
      if _rest.has(done) {
        not adopted.has(done)
      } else if is_adopted_by_move(tree, session, pending, done) {
        adopted.get(done) is some(adoption) and adoption.overwrite is none
      } else if is_adopted_by_edit(tree, session, pending, done) {
        adopted.get(done) is some(adoption) and adoption.overwrite == overwrites.get(done)
      } else {
        not adopted.has(done)
      }
    }

    if named_by_others.has(id)
        or (tree.entries.get(id) is some(entry) and entry.stamp.session != session) {
      adopted[id] = Adoption { creation }
    } else if buried.has(id) or shows_others_work(tree, removed, session, id) {
      adopted[id] = Adoption { creation, overwrite: overwrites.get(id) }
    }
  }

  adopted
}

// For each file, the number of the oldest write over bytes that another session had touched.
fn first_overwrites(changes: [Change], session: SessionId) -> Map<NodeId, u32> {
  claim every id: NodeId, number: u32 {
    (result.get(id) is some(first) and first <= number)
      == has_written_over_others(changes, session, id, number)
  }

  claim every id: NodeId {
    result.has(id)
      == any change in changes { change.node == id and writes_over_others(change, session) }
  }

  var firsts = Map<NodeId, u32>()
  for change in changes {
    :wrote(displaced) = change.effect else continue
    if displaced.any(extent => extent.cell.is_others(session)) {
      edit first = firsts.get_or_insert(change.node, change.stamp.number)
      first = min(first, change.stamp.number)
    }
  }

  firsts
}

fn shows_others_work(tree: Tree, removed: Removed, session: SessionId, id: NodeId) -> Bool {
  claim result == (content_of(tree, removed, id) is some(file) and file.has_others_bytes(session))

  if tree.contents.get(id) is some(file) { return file.is_shared(session) }
  removed.get(id) is some(node) and node.content is some(file) and file.is_shared(session)
}
