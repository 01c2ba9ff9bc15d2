// Which bytes and names each action touches. Undo trusts the stamps, so these have to get a new
// one, and no others may. It's only for claims.
import ./change { Action, Position }
import ./content { Stamp }
import ./range { Range }
import ./tree { NodeId, Tree }

// Whether the action has stamped just what it touches. `first` and `last` are its session's latest
// stamps before and after it.
pub spec fn are_right(tree: Tree, before: Tree, action: Action, first: Stamp, last: Stamp) -> Bool {
  for_bytes = every id: NodeId, offset: Size {
    cell = tree.file(id).cell_at(offset)
    if touches_byte(before, action, id, offset) {
      is_new(cell.stamp, first, last)
    } else {
      cell == before.file(id).cell_at(offset) or removes(before, action, id)
    }
  }

  for_names = every id: NodeId {
    if removes(before, action, id) {
      not tree.has(id)
    } else if names(before, action, id) {
      is_new(tree.entries.get(id)?.stamp, first, last)
    } else {
      tree.entries.get(id) == before.entries.get(id)
    }
  }

  for_bytes and for_names
}

pub spec fn is_new(stamp: Stamp?, first: Stamp, last: Stamp) -> Bool {
  stamp is some(new) and new.session == first.session and first.number < new.number <= last.number
}

spec fn touches_byte(tree: Tree, action: Action, id: NodeId, offset: Int) -> Bool {
  match action {
    :write(path, position, addresses) => is_written(tree, path, position, addresses, id, offset)
    :truncate(path, size) => is_resized(tree, path, size, id, offset)
    :make_folder(_) | :move(_, _) | :remove(_) => false
  }
}

// Replacing a file also touches all that it has ever had after its new end.
pub spec fn is_written(
  tree: Tree,
  path: Str,
  position: Position,
  addresses: [Range],
  id: NodeId,
  offset: Int,
) -> Bool {
  size = addresses.sum(each => each.end - each.start)
  file = tree.file(id)
  id == (tree.find(path) else tree.next_id()) and match position {
    :whole_file => offset < max(size, file.reach())
    :end_of_file => file.size() <= offset < file.size() + size
    :offset(start) => start <= offset < start + size
  }
}

// A truncation touches the zeros that it ends the file with, and all that was ever after them.
pub spec fn is_resized(tree: Tree, path: Str, size: Size, id: NodeId, offset: Int) -> Bool {
  file = tree.file(id)
  id == tree.find(path) and file.end_of_data_before(size) <= offset < max(size, file.reach())
}

spec fn names(tree: Tree, action: Action, id: NodeId) -> Bool {
  match action {
    :write(path, _, _) => tree.find(path) is none and id == tree.next_id()
    :make_folder(_) => id == tree.next_id()
    :move(from, to) => from != to and id == tree.find(from)
    :truncate(_, _) | :remove(_) => false
  }
}

spec fn removes(tree: Tree, action: Action, id: NodeId) -> Bool {
  match action {
    :move(from, to) => is_replaced(tree, from, to, id)
    :remove(path) => tree.find(path) is some(top) and (id == top or tree.descendants(top).has(id))
    :write(_, _, _) | :truncate(_, _) | :make_folder(_) => false
  }
}

// A file that's moved onto another replaces it.
pub spec fn is_replaced(tree: Tree, from: Str, to: Str, id: NodeId) -> Bool {
  from != to
    and id == tree.find(to)
    and not tree.is_folder(id)
    and tree.find(from) is some(moved)
    and not tree.is_folder(moved)
}
