// Reverses a session's changes, and remembers what's left, so that undo can be run again once a
// conflict has been cleared.
part undo_adopted, undo_rules

import ./change { Change, are_newest_first }
import ./conflict { Conflict, Reason, keep_listing, lists, lists_byte }
import ./content { Cell, Content, Extent, SessionId, covers, holds }
import ./range as ranges { Range }
import ./tree { Node, NodeId, Tree }
import ./undo_bytes { Write }
import ./undo_names { Removed, content_of }

// What earlier undos of a session did. They reversed the changes numbered up to `tried`, apart from
// those in `unresolved`. For a write, that has the ranges that are left, in ascending order.
pub data Progress { tried: u32 = 0, unresolved: Map<u32, List<Range>> = Map() }

// `chain` is the session's changes that haven't expired, newest first. The conflicts are in the
// same order.
pub fn undo(
  edit tree: Tree,
  session: SessionId,
  chain: [Change],
  edit progress: Progress,
) -> List<Conflict> {
  require chain.all(change => change.stamp.session == session)
  proved require are_newest_first(chain)

  claim tree.keeps_others_work(old tree, session)
  claim is_complete(tree, old tree, session, (old progress).pending(chain), chain, result)
  claim keeps_adopted_by_move(tree, old tree, session, (old progress).pending(chain))
  claim keeps_adopted_by_edit(tree, old tree, session, (old progress).pending(chain), chain)
  claim progress.remembers(chain, result)

  conflicts = reverse_all(edit tree, session, progress.pending(chain), chain)
  if chain.first() is some(newest) { progress.tried = newest.stamp.number }
  progress.unresolved = ranges_by_change(conflicts)
  conflicts
}

// `pending` is what earlier undos have left of `chain`.
fn reverse_all(
  edit tree: Tree,
  session: SessionId,
  pending: [Change],
  chain: [Change],
) -> List<Conflict> {
  proved require undo_names.are_by(pending, session) and are_newest_first(pending)

  claim tree.keeps_others_work(old tree, session)
  claim is_complete(tree, old tree, session, pending, chain, result)
  claim keeps_adopted_by_move(tree, old tree, session, pending)
  claim keeps_adopted_by_edit(tree, old tree, session, pending, chain)

  var removed = undo_names.removed_by(pending)
  spec were_removed = removed

  // Bytes go first, since a new file can only be removed once it's empty again.
  writes = writes_by_file(pending)
  adopted = find_adopted(tree, removed, session, pending, chain)
  by_file = rewind_files(edit tree, edit removed, session, writes, adopted)
  spec middle = tree
  spec still_removed = removed
  prove every id: NodeId {
    now = content_of(middle, still_removed, id)
    was = content_of(old tree, were_removed, id)
    due = count_due(adopted, id, writes_to(pending, id))
    if due == 0 {
      now == was
    } else {
      has_rewound(now, was, session, writes_to(pending, id)[..due], by_file.get(id) else [])
    }
  }

  var conflicts = undo_names.rewind(edit tree, edit removed, pending)
  reasons = Map.of(conflicts, each => (each.number, each.reason))
  prove every id: NodeId {
    if (old tree).contents.has(id) { middle.contents.has(id) and not removed.has(id) }
  }

  prove keeps_adopted_by_move(tree, old tree, session, pending)
  prove every id, file in (old tree).contents {
    if creates(pending, id) and file.has_others_bytes(session) {
      count_due(adopted, id, writes_to(pending, id)) == 0
        or has_written_over_others(chain, session, id, writes_to(pending, id)[0].number)
    }
  }

  prove keeps_adopted_by_edit(tree, old tree, session, pending, chain)
  spec for_names = conflicts
  for id, to_file in writes {
    invariant for_names.is_prefix_of(conflicts)
    invariant every done, its_writes in writes {
      _rest.has(done)
        or (are_all_listed(its_writes[count_due(adopted, done, its_writes)..], conflicts)
          and if removed.has(done) {
            are_all_listed(its_writes[..count_due(adopted, done, its_writes)], conflicts)
          } else {
            keep_listing(conflicts, by_file.get(done) else [])
          })
    }

    due = count_due(adopted, id, to_file)
    if due < to_file.size {
      reason = reasons.get(adopted[id].creation) else panic("an adopted file's creation is listed")
      conflicts.append(list_all(to_file[due..], reason))
    }

    if removed.has(id) {
      // What was restored in a file that couldn't be brought back doesn't count.
      conflicts.append(list_all(to_file[..due], :gone))
    } else if due > 0 {
      conflicts.append(by_file[id])
    }
  }

  spec unsorted = conflicts
  conflicts.sort_by(each => (-Int(each.number), each.range?.start else 0))
  prove keep_listing(conflicts, unsorted)
  prove every number: u32 {
    if lists(for_names, number) { lists(conflicts, number) }
  }

  prove undo_names.are_reversed_or_listed(tree, old tree, pending, conflicts)
  prove undo_names.are_rewound(tree, old tree, pending)
  prove every id: NodeId {
    its_writes = writes_to(pending, id)
    due = count_due(adopted, id, its_writes)
    are_all_listed(its_writes[due..], conflicts)
      and if removed.has(id) {
        are_all_listed(its_writes[..due], conflicts)
      } else {
        keep_listing(conflicts, by_file.get(id) else [])
      }
  }

  conflicts
}

// Returns what earlier undos have left of the chain.
pub fn Progress.pending(self, chain: [Change]) -> List<Change> {
  claim if are_newest_first(chain) { are_newest_first(result) }
  claim every part in result {
    any change in chain { @leaves(change, part) }
  }

  claim every change in chain {
    @leaves(change, none) or any part in result { @leaves(change, part) }
  }

  chain.filter_map(change => @remainder(change))
}

// Returns the part of a change that hasn't been reversed yet.
fn Progress.remainder(self, change: Change) -> Change? {
  claim @leaves(change, result)

  if change.stamp.number > @tried { return change }
  left = try @unresolved.get(change.stamp.number)
  :wrote(displaced) = change.effect else return change
  Change { ..change, effect: :wrote(clip_extents(displaced, left)) }
}

fn clip_extents(extents: [Extent], left: [Range]) -> List<Extent> {
  require every index in 1..left.size { left[index - 1].end <= left[index].start }
  claim are_clipped(result, extents, left)

  var parts = List<Extent>()
  for extent in extents {
    parts.append(ranges.clip(left, extent.range).map(range => Extent { ..extent, range }))
  }

  parts
}

fn writes_by_file(changes: [Change]) -> Map<NodeId, List<Write>> {
  claim every id: NodeId { (result.get(id) else []) == writes_to(changes, id) }

  var writes = Map<NodeId, List<Write>>()
  for change in changes {
    :wrote(displaced) = change.effect else continue
    writes.get_or_insert(change.node, [])
      .push(Write { number: change.stamp.number, displaced, old_size: change.old_size })
  }

  writes
}

// Reverses the writes that are due, and returns each file's conflicts.
fn rewind_files(
  edit tree: Tree,
  edit removed: Removed,
  session: SessionId,
  writes: Map<NodeId, List<Write>>,
  adopted: Adopted,
) -> Map<NodeId, List<Conflict>> {
  claim tree.keeps_others_work(old tree, session)
    and keeps_names(tree, removed, old tree, old removed)
  claim every id: NodeId {
    now = content_of(tree, removed, id)
    was = content_of(old tree, old removed, id)
    if writes.get(id) is some(to_file) and count_due(adopted, id, to_file) > 0 {
      has_rewound(
        now,
        was,
        session,
        to_file[..count_due(adopted, id, to_file)],
        result.get(id) else [],
      )
    } else {
      now == was and not result.has(id)
    }
  }

  var by_file = Map<NodeId, List<Conflict>>()
  for id, to_file in writes {
    invariant tree.keeps_others_work(old tree, session)
      and keeps_names(tree, removed, old tree, old removed)
    invariant every other: NodeId {
      now = content_of(tree, removed, other)
      was = content_of(old tree, old removed, other)
      if writes.get(other) is some(done)
          and not _rest.has(other)
          and count_due(adopted, other, done) > 0 {
        has_rewound(
          now,
          was,
          session,
          done[..count_due(adopted, other, done)],
          by_file.get(other) else [],
        )
      } else {
        now == was and not by_file.has(other)
      }
    }

    due = count_due(adopted, id, to_file)
    if due > 0 {
      by_file[id] = rewind_file(edit tree, edit removed, id, session, to_file[..due])
    }
  }

  by_file
}

fn rewind_file(
  edit tree: Tree,
  edit removed: Removed,
  id: NodeId,
  session: SessionId,
  writes: [Write],
) -> List<Conflict> {
  claim tree.keeps_others_work(old tree, session)
  claim keeps_names(tree, removed, old tree, old removed)
  claim has_rewound(
    content_of(tree, removed, id),
    content_of(old tree, old removed, id),
    session,
    writes,
    result,
  )
  claim every other: NodeId {
    other == id or content_of(tree, removed, other) == content_of(old tree, old removed, other)
  }

  if edit tree.contents.get(id) is some(file) {
    return undo_bytes.rewind(edit file, session, writes)
  }

  if edit removed.get(id) is some(node) and edit node.content is some(file) {
    return undo_bytes.rewind(edit file, session, writes)
  }

  list_all(writes, :gone)
}

fn list_all(writes: [Write], reason: Reason) -> List<Conflict> {
  claim are_all_listed(writes, result)

  var conflicts = List<Conflict>()
  for write in writes {
    conflict.add_each(
      edit conflicts,
      write.number,
      write.displaced.map(extent => extent.range),
      reason,
    )
  }

  conflicts
}

fn ranges_by_change(conflicts: [Conflict]) -> Map<u32, List<Range>> {
  claim are_grouped(result, conflicts)

  var by_change = Map<u32, List<Range>>()
  for index, each in conflicts {
    invariant are_grouped(by_change, conflicts[..index])

    edit left = by_change.get_or_insert(each.number, [])
    if each.range is some(range) { ranges.append(edit left, range) }
  }

  by_change
}
