// What it means for a session's changes to have been undone. It's only for claims.
part of undo

// Whether each change is reversed or listed, and what nobody has touched since is restored.
// `pending` is what earlier undos have left of `chain`.
pub spec fn is_complete(
  tree: Tree,
  before: Tree,
  session: SessionId,
  pending: [Change],
  chain: [Change],
  conflicts: [Conflict],
) -> Bool {
  undo_names.are_reversed_or_listed(tree, before, pending, conflicts)
    and undo_names.are_rewound(tree, before, pending)
    and every id: NodeId {
      is_file_complete(tree, before, session, pending, chain, conflicts, id)
    }
}

spec fn is_file_complete(
  tree: Tree,
  before: Tree,
  session: SessionId,
  pending: [Change],
  chain: [Change],
  conflicts: [Conflict],
  id: NodeId,
) -> Bool {
  writes = writes_to(pending, id)
  was = before.contents.get(id) else undo_names.removed_node(pending, id)?.content
  start = was else return not tree.contents.has(id) and are_all_listed(writes, conflicts)
  due = writes[..due_count(before, session, pending, chain, id)]
  if not are_all_listed(writes[due.size..], conflicts) { return false }
  if tree.contents.get(id) is some(file) {
    if due.is_empty() { return file == start }
    return undo_bytes.is_rewound(file, start, session, due)
      and undo_bytes.are_reversed_or_listed(file, due, conflicts)
  }

  // A file may only be missing if the report says so, or if nothing would be left in it.
  is_removal_listed = any change in pending {
    change.node == id and change.effect is :removed(_) and lists(conflicts, change.stamp.number)
  }

  (is_removal_listed and are_all_listed(writes, conflicts))
    or if due.is_empty() { start.is_blank() } else { leaves_nothing(start, session, due) }
}

// How many of the session's writes to a file, from the newest, have to be reversed. The rest stay.
spec fn due_count(
  tree: Tree,
  session: SessionId,
  pending: [Change],
  chain: [Change],
  id: NodeId,
) -> Int {
  writes = writes_to(pending, id)
  if is_adopted_by_move(tree, session, pending, id) { return 0 }
  if not is_adopted_by_edit(tree, session, pending, id) { return writes.size }
  writes.find_where(write => not has_written_over_others(chain, session, id, write.number))
    else writes.size
}

// Whether the session created a file, and another's bytes are in it or under the session's.
spec fn is_adopted_by_edit(tree: Tree, session: SessionId, pending: [Change], id: NodeId) -> Bool {
  content = tree.contents.get(id) else undo_names.removed_node(pending, id)?.content
  creates(pending, id)
    and ((content is some(file) and file.has_others_bytes(session))
      or any change in pending { change.node == id and writes_over_others(change, session) })
}

// Whether one of the changes up to this one wrote over or cut off another's bytes in the file.
spec fn has_written_over_others(
  changes: [Change],
  session: SessionId,
  id: NodeId,
  number: u32,
) -> Bool {
  any change in changes {
    change.node == id and change.stamp.number <= number and writes_over_others(change, session)
  }
}

// Whether each file is just as it was, or else ends with its data or with zeros up to a cut.
pub spec fn keeps_zeros_only_to_cuts(tree: Tree, before: Tree, pending: [Change]) -> Bool {
  every id, file in tree.contents {
    was = before.contents.get(id) else undo_names.removed_node(pending, id)?.content
    was is some(start)
      and (file == start or undo_bytes.ends_with_data_or_cut(file, start, writes_to(pending, id)))
  }
}

// Whether each file that another session has adopted by moving it has all the bytes that it had.
pub spec fn keeps_adopted_by_move(
  tree: Tree,
  before: Tree,
  session: SessionId,
  pending: [Change],
) -> Bool {
  every id, file in before.contents {
    if is_adopted_by_move(before, session, pending, id) {
      tree.contents.get(id) == file or (file.is_blank() and not tree.contents.has(id))
    }
  }
}

// The same for each that's adopted by an edit, unless the session has written over another's work
// in it. `chain` also has the changes that earlier undos have reversed.
pub spec fn keeps_adopted_by_edit(
  tree: Tree,
  before: Tree,
  session: SessionId,
  pending: [Change],
  chain: [Change],
) -> Bool {
  every id, file in before.contents {
    if creates(pending, id) and file.has_others_bytes(session) {
      tree.contents.get(id) == file
        or any change in chain { change.node == id and writes_over_others(change, session) }
    }
  }
}

spec fn writes_over_others(change: Change, session: SessionId) -> Bool {
  change.effect is :wrote(displaced) and any extent in displaced {
    extent.cell.stamp is some(stamp) and stamp.session != session
  }
}

// Whether the session created a node, and another has moved it. Then it has that one's name for it,
// unless the session has moved or removed it since.
spec fn is_adopted_by_move(tree: Tree, session: SessionId, pending: [Change], id: NodeId) -> Bool {
  creates(pending, id)
    and (tree.is_named_by_other(id, session) or displaces_others_name(pending, session, id))
}

spec fn creates(changes: [Change], id: NodeId) -> Bool {
  any change in changes { change.node == id and change.effect is :created }
}

spec fn displaces_others_name(changes: [Change], session: SessionId, id: NodeId) -> Bool {
  any change in changes {
    change.node == id and match change.effect {
      :moved(from) => from.stamp.session != session
      :removed(node) => node.entry.stamp.session != session
      :created | :wrote(_) => false
    }
  }
}

spec fn writes_to(changes: [Change], id: NodeId) -> [Write] {
  claim result.size <= changes.size

  oldest = changes.last() else return []
  newer = writes_to(changes[..changes.size - 1], id)
  if oldest.node == id and oldest.effect is :wrote(displaced) {
    newer + [Write { number: oldest.stamp.number, displaced, old_size: oldest.old_size }]
  } else {
    newer
  }
}

spec fn are_all_listed(writes: [Write], conflicts: [Conflict]) -> Bool {
  every write in writes {
    every offset: Size {
      if covers(write.displaced, offset) { lists_byte(conflicts, write.number, offset) }
    }
  }
}

spec fn leaves_nothing(file: Content, session: SessionId, writes: [Write]) -> Bool {
  every offset: Size {
    due = undo_bytes.rewound(file.cell_at(offset), offset, session, writes)
    due.stamp is none or due.source is :absent
  }
}

// Whether `part` is all that earlier undos have left of a change, and no more.
spec fn Progress.leaves(self, change: Change, part: Change?) -> Bool {
  if change.stamp.number > @tried { return part == change }
  left = @unresolved.get(change.stamp.number) else return part is none
  :wrote(displaced) = change.effect else return part == change
  part is some(write)
    and write.stamp == change.stamp
    and write.node == change.node
    and write.effect is :wrote(extents)
    and are_clipped(extents, displaced, left)
}

spec fn are_clipped(parts: [Extent], whole: [Extent], left: [Range]) -> Bool {
  every offset: Size, cell: Cell {
    holds(parts, offset, cell) == (holds(whole, offset, cell) and ranges.include(left, offset))
  }
}

// Whether what's left for the next undo is just what has been listed.
pub spec fn Progress.remembers(self, chain: [Change], conflicts: [Conflict]) -> Bool {
  (chain.is_empty() or @tried == chain[0].stamp.number) and are_grouped(@unresolved, conflicts)
}

spec fn are_grouped(by_change: Map<u32, List<Range>>, conflicts: [Conflict]) -> Bool {
  has_changes = every number: u32 { by_change.has(number) == lists(conflicts, number) }
  has_changes and every number: u32, offset: Size {
    ranges.include(by_change.get(number) else [], offset) == lists_byte(conflicts, number, offset)
  }
}

// The rest is only for the proof.

proof fn adopted_files_are_kept(
  tree: Tree,
  before: Tree,
  session: SessionId,
  pending: [Change],
  chain: [Change],
) {
  require every id, file in before.contents {
    due_count(before, session, pending, chain, id) > 0
      or tree.contents.get(id) == file
      or (file.is_blank() and not tree.contents.has(id))
  }

  claim keeps_adopted_by_move(tree, before, session, pending)
  claim keeps_adopted_by_edit(tree, before, session, pending, chain)
}

spec fn has_rewound(
  now: Content?,
  was: Content?,
  session: SessionId,
  writes: [Write],
  conflicts: [Conflict],
) -> Bool {
  start = was else return now is none and are_all_listed(writes, conflicts)
  now is some(file)
    and undo_bytes.is_rewound(file, start, session, writes)
    and undo_bytes.are_reversed_or_listed(file, writes, conflicts)
    and undo_bytes.ends_with_data_or_cut(file, start, writes)
}

// Whether each change and byte that was listed `before` still is.
spec fn lists_all(conflicts: [Conflict], before: [Conflict]) -> Bool {
  keep_listing(conflicts, before) and every number: u32 {
    if lists(before, number) { lists(conflicts, number) }
  }
}

spec fn keeps_names(tree: Tree, removed: Removed, before: Tree, were_removed: Removed) -> Bool {
  identical(tree.entries, before.entries) and every id: NodeId {
    tree.is_folder(id) == before.is_folder(id) and removed.has(id) == were_removed.has(id)
  }
}
