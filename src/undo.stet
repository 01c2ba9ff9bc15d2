// Reverses a session's changes, and remembers what's left, so that undo can be run again once a
// conflict has been cleared.
part undo_adopted, undo_rules, undo_writes

import ./change { Change, are_newest_first }
import ./conflict { Conflict, Reason, keep_listing, lists, lists_byte }
import ./content { Cell, Content, Extent, SessionId, covers, holds }
import ./range as ranges { Range }
import ./tree { Node, NodeId, Tree }
import ./undo_bytes { Write }
import ./undo_names { Removed, content_of }

// What earlier undos of a session did. They reversed the changes numbered up to `tried`, apart from
// those in `unresolved`. For a write, that has the ranges that are left, in ascending order.
pub data Progress { tried: u32 = 0, unresolved: Map<u32, List<Range>> = Map() }

// `chain` is the session's changes that haven't expired, newest first. The conflicts are in the
// same order.
pub fn undo(
  edit tree: Tree,
  session: SessionId,
  chain: [Change],
  edit progress: Progress,
) -> List<Conflict> {
  require chain.all(change => change.stamp.session == session)
  proved require are_newest_first(chain)

  claim tree.keeps_others_work(old tree, session)
  claim is_complete(tree, old tree, session, (old progress).pending(chain), chain, result)
  claim keeps_adopted_by_move(tree, old tree, session, (old progress).pending(chain))
  claim keeps_adopted_by_edit(tree, old tree, session, (old progress).pending(chain), chain)
  claim keeps_zeros_only_to_cuts(tree, old tree, (old progress).pending(chain))
  claim progress.remembers(chain, result)

  conflicts = reverse_all(edit tree, session, progress.pending(chain), chain)
  if chain.first() is some(newest) { progress.tried = newest.stamp.number }
  progress.unresolved = ranges_by_change(conflicts)
  conflicts
}

// `pending` is what earlier undos have left of `chain`.
fn reverse_all(
  edit tree: Tree,
  session: SessionId,
  pending: [Change],
  chain: [Change],
) -> List<Conflict> {
  proved require undo_names.are_by(pending, session) and are_newest_first(pending)

  claim tree.keeps_others_work(old tree, session)
  claim is_complete(tree, old tree, session, pending, chain, result)
  claim keeps_adopted_by_move(tree, old tree, session, pending)
  claim keeps_adopted_by_edit(tree, old tree, session, pending, chain)
  claim keeps_zeros_only_to_cuts(tree, old tree, pending)

  var removed = undo_names.removed_by(pending)
  plan = plan_writes(tree, removed, session, pending, chain)

  // Bytes go first, since a new file can only be removed once it's empty again.
  by_file = rewind_files(edit tree, edit removed, session, plan.due)
  for_names = undo_names.rewind(edit tree, edit removed, pending)
  proof adopted_files_are_kept(tree, old tree, session, pending, chain)
  list_conflicts(plan, for_names, by_file, removed)
}

// Returns what earlier undos have left of the chain.
pub fn Progress.pending(self, chain: [Change]) -> List<Change> {
  claim if are_newest_first(chain) { are_newest_first(result) }
  claim every part in result {
    any change in chain { @leaves(change, part) }
  }

  claim every change in chain {
    @leaves(change, none) or any part in result { @leaves(change, part) }
  }

  chain.filter_map(change => @remainder(change))
}

// Returns the part of a change that hasn't been reversed yet.
fn Progress.remainder(self, change: Change) -> Change? {
  claim @leaves(change, result)

  if change.stamp.number > @tried { return change }
  left = try @unresolved.get(change.stamp.number)
  :wrote(displaced) = change.effect else return change
  Change { ..change, effect: :wrote(clip_extents(displaced, left)) }
}

fn clip_extents(extents: [Extent], left: [Range]) -> List<Extent> {
  require every index in 1..left.size { left[index - 1].end <= left[index].start }
  claim are_clipped(result, extents, left)

  var parts = List<Extent>()
  for extent in extents {
    parts.append(ranges.clip(left, extent.range).map(range => Extent { ..extent, range }))
  }

  parts
}

fn ranges_by_change(conflicts: [Conflict]) -> Map<u32, List<Range>> {
  claim are_grouped(result, conflicts)

  var by_change = Map<u32, List<Range>>()
  for index, each in conflicts {
    invariant are_grouped(by_change, conflicts[..index])

    edit left = by_change.get_or_insert(each.number, [])
    if each.range is some(range) { ranges.append(edit left, range) }
  }

  by_change
}
