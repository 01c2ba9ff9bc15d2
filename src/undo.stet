// Reverses a session's changes, and remembers what's left, so that undo can be run again once a
// conflict has been cleared.
part undo_rules

import ./change { Change, are_newest_first }
import ./conflict { Conflict, Reason, keep_listing, lists, lists_byte }
import ./content { Cell, Content, Extent, SessionId, covers, holds }
import ./range as ranges { Range }
import ./tree { Node, NodeId, Tree }
import ./undo_bytes { Write }
import ./undo_names { Removed, content_of }

// What earlier undos of a session did. They reversed the changes numbered up to `tried`, apart from
// those in `unresolved`. For a write, that has the ranges that are left, in ascending order.
pub data Progress { tried: u32 = 0, unresolved: Map<u32, List<Range>> = Map() }

// `history` is the session's changes, newest first. The conflicts are in the same order.
pub fn undo(
  edit tree: Tree,
  session: SessionId,
  history: [Change],
  edit progress: Progress,
) -> List<Conflict> {
  require history.all(change => change.stamp.session == session)
  proved require are_newest_first(history)

  claim tree.keeps_others_work(old tree, session)
  claim is_complete(tree, old tree, session, (old progress).pending(history), result)
  claim keeps_filed_away(tree, old tree, session, (old progress).pending(history))
  claim keeps_edited(tree, old tree, session, (old progress).pending(history), history)
  claim progress.remembers(history, result)

  conflicts = reverse_all(edit tree, session, progress.pending(history))
  if history.first() is some(newest) { progress.tried = newest.stamp.number }
  progress.unresolved = ranges_by_change(conflicts)
  conflicts
}

fn reverse_all(edit tree: Tree, session: SessionId, changes: [Change]) -> List<Conflict> {
  proved require undo_names.are_by(changes, session) and are_newest_first(changes)

  claim tree.keeps_others_work(old tree, session)
  claim is_complete(tree, old tree, session, changes, result)
  claim keeps_filed_away(tree, old tree, session, changes)

  var removed = undo_names.removed_by(changes)
  spec were_removed = removed

  // Bytes go first, since a new file can only be removed once it's empty again.
  writes = writes_by_file(changes)
  filed_away = find_filed_away(tree, session, changes)
  by_file = rewind_files(edit tree, edit removed, session, writes, filed_away)
  spec middle = tree
  spec still_removed = removed
  prove every id: NodeId {
    now = content_of(middle, still_removed, id)
    was = content_of(old tree, were_removed, id)
    if filed_away.has(id) {
      now == was
    } else {
      has_rewound(now, was, session, writes_to(changes, id), by_file.get(id) else [])
    }
  }

  var conflicts = undo_names.rewind(edit tree, edit removed, changes)
  reasons = Map.of(conflicts, each => (each.number, each.reason))
  prove every id: NodeId {
    if (old tree).contents.has(id) { middle.contents.has(id) and not removed.has(id) }
  }

  prove keeps_filed_away(tree, old tree, session, changes)
  spec for_names = conflicts
  for id, to_file in writes {
    invariant for_names.is_prefix_of(conflicts)
    invariant every done, its_writes in writes {
      _rest.has(done)
        or if filed_away.has(done) or removed.has(done) {
          are_all_listed(its_writes, conflicts)
        } else {
          keep_listing(conflicts, by_file.get(done) else [])
        }
    }

    if filed_away.get(id) is some(creation) {
      reason = reasons.get(creation) else panic("another session's move keeps a creation listed")
      conflicts.append(list_all(to_file, reason))
    } else if removed.has(id) {
      // What was restored in a file that couldn't be brought back doesn't count.
      conflicts.append(list_all(to_file, :gone))
    } else {
      conflicts.append(by_file[id])
    }
  }

  spec unsorted = conflicts
  conflicts.sort_by(each => (-Int(each.number), each.range?.start else 0))
  prove keep_listing(conflicts, unsorted)
  prove every number: u32 {
    if lists(for_names, number) { lists(conflicts, number) }
  }

  prove undo_names.are_reversed_or_listed(tree, old tree, changes, conflicts)
  prove undo_names.are_rewound(tree, old tree, changes)
  prove every id: NodeId {
    if filed_away.has(id) or removed.has(id) {
      are_all_listed(writes_to(changes, id), conflicts)
    } else {
      keep_listing(conflicts, by_file.get(id) else [])
    }
  }

  conflicts
}

// Returns what earlier undos have left of the history.
pub fn Progress.pending(self, history: [Change]) -> List<Change> {
  claim if are_newest_first(history) { are_newest_first(result) }
  claim every part in result {
    any change in history { @leaves(change, part) }
  }

  claim every change in history {
    @leaves(change, none) or any part in result { @leaves(change, part) }
  }

  history.filter_map(change => @remainder(change))
}

// Returns the part of a change that hasn't been reversed yet.
fn Progress.remainder(self, change: Change) -> Change? {
  claim @leaves(change, result)

  if change.stamp.number > @tried { return change }
  left = try @unresolved.get(change.stamp.number)
  :wrote(displaced) = change.effect else return change
  Change { ..change, effect: :wrote(clip_extents(displaced, left)) }
}

fn clip_extents(extents: [Extent], left: [Range]) -> List<Extent> {
  require every index in 1..left.size { left[index - 1].end <= left[index].start }
  claim are_clipped(result, extents, left)

  var parts = List<Extent>()
  for extent in extents {
    parts.append(ranges.clip(left, extent.range).map(range => Extent { ..extent, range }))
  }

  parts
}

fn writes_by_file(changes: [Change]) -> Map<NodeId, List<Write>> {
  claim every id: NodeId { (result.get(id) else []) == writes_to(changes, id) }

  var writes = Map<NodeId, List<Write>>()
  for change in changes {
    :wrote(displaced) = change.effect else continue
    writes.get_or_insert(change.node, []).push(Write { number: change.stamp.number, displaced })
  }

  writes
}

// The nodes that the session created and another has moved, each with the number of its creation.
type FiledAway = Map<NodeId, u32>

fn find_filed_away(tree: Tree, session: SessionId, changes: [Change]) -> FiledAway {
  claim every id: NodeId { result.has(id) == is_filed_away(tree, session, changes, id) }

  var created: FiledAway = Map(), named_by_others = Set<NodeId>()
  for index, change in changes {
    invariant every id: NodeId { created.has(id) == creates(changes[..index], id) }
    invariant every id: NodeId {
      named_by_others.has(id) == displaces_others_name(changes[..index], session, id)
    }

    match change.effect {
      :created => created[change.node] = change.stamp.number
      :moved(entry) | :removed(Node { entry, .. }) => if entry.stamp.session != session {
        named_by_others.add(change.node)
      }
      :wrote(_) => {}
    }
  }

  created.retain(
    (id, _) => named_by_others.has(id)
      or (tree.entries.get(id) is some(entry) and entry.stamp.session != session)
  )
  created
}

// Returns each file's conflicts. It skips those that have been filed away, since whoever moved one
// wants what's in it.
fn rewind_files(
  edit tree: Tree,
  edit removed: Removed,
  session: SessionId,
  writes: Map<NodeId, List<Write>>,
  filed_away: FiledAway,
) -> Map<NodeId, List<Conflict>> {
  claim tree.keeps_others_work(old tree, session)
    and keeps_names(tree, removed, old tree, old removed)
  claim every id: NodeId {
    now = content_of(tree, removed, id)
    was = content_of(old tree, old removed, id)
    if writes.get(id) is some(to_file) and not filed_away.has(id) {
      has_rewound(now, was, session, to_file, result.get(id) else [])
    } else {
      now == was and not result.has(id)
    }
  }

  var by_file = Map<NodeId, List<Conflict>>()
  for id, to_file in writes {
    invariant tree.keeps_others_work(old tree, session)
      and keeps_names(tree, removed, old tree, old removed)
    invariant every other: NodeId {
      now = content_of(tree, removed, other)
      was = content_of(old tree, old removed, other)
      if writes.get(other) is some(done) and not _rest.has(other) and not filed_away.has(other) {
        has_rewound(now, was, session, done, by_file.get(other) else [])
      } else {
        now == was and not by_file.has(other)
      }
    }

    if filed_away.has(id) { continue }
    by_file[id] = rewind_file(edit tree, edit removed, id, session, to_file)
  }

  by_file
}

fn rewind_file(
  edit tree: Tree,
  edit removed: Removed,
  id: NodeId,
  session: SessionId,
  writes: [Write],
) -> List<Conflict> {
  claim tree.keeps_others_work(old tree, session)
  claim keeps_names(tree, removed, old tree, old removed)
  claim has_rewound(
    content_of(tree, removed, id),
    content_of(old tree, old removed, id),
    session,
    writes,
    result,
  )
  claim every other: NodeId {
    other == id or content_of(tree, removed, other) == content_of(old tree, old removed, other)
  }

  if edit tree.contents.get(id) is some(file) {
    return undo_bytes.rewind(edit file, session, writes)
  }

  if edit removed.get(id) is some(node) and edit node.content is some(file) {
    return undo_bytes.rewind(edit file, session, writes)
  }

  list_all(writes, :gone)
}

fn list_all(writes: [Write], reason: Reason) -> List<Conflict> {
  claim are_all_listed(writes, result)

  var conflicts = List<Conflict>()
  for write in writes {
    conflict.add_each(
      edit conflicts,
      write.number,
      write.displaced.map(extent => extent.range),
      reason,
    )
  }

  conflicts
}

fn ranges_by_change(conflicts: [Conflict]) -> Map<u32, List<Range>> {
  claim are_grouped(result, conflicts)

  var by_change = Map<u32, List<Range>>()
  for index, each in conflicts {
    invariant are_grouped(by_change, conflicts[..index])

    edit left = by_change.get_or_insert(each.number, [])
    if each.range is some(range) { ranges.append(edit left, range) }
  }

  by_change
}
