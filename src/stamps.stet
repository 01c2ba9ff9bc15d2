// Which bytes and names each action touches. Undo trusts the stamps, so these have to get a new
// one, and no others may. It's only for claims.
import ./change { Action, Change, Position }
import ./content { Content, Stamp, covers, tile }
import ./range { Range, total_size }
import ./tree { NodeId, Tree }

// The stamps that a session has given out during one action.
pub spec data Numbers { session: Int, after: Int, last: Int }

pub spec fn between(first: Stamp, last: Stamp) -> Numbers {
  Numbers { session: first.session, after: first.number, last: last.number }
}

pub spec fn Numbers.has(self, stamp: Stamp?) -> Bool {
  stamp is some(new) and new.session == @session and @after < new.number <= @last
}

// Whether the action has stamped all that it touches, and left the rest as it was.
pub spec fn are_right(tree: Tree, before: Tree, action: Action, numbers: Numbers) -> Bool {
  for_bytes = every id: NodeId, offset: Size {
    cell = tree.file(id).cell_at(offset)
    if touches_byte(before, action, id, offset) {
      numbers.has(cell.stamp)
    } else {
      cell == before.file(id).cell_at(offset) or removes(before, action, id)
    }
  }

  for_names = every id: NodeId {
    if removes(before, action, id) {
      not tree.has(id)
    } else if names(before, action, id) {
      numbers.has(tree.entries.get(id)?.stamp)
    } else {
      tree.entries.get(id) == before.entries.get(id)
    }
  }

  for_bytes and for_names
}

// Whether a new folder or copy is all that has changed, and a copy has the bytes that it should.
pub spec fn adds_what_it_should(tree: Tree, before: Tree, action: Action) -> Bool {
  match action {
    :make_folder(_) => tree.adds_one_to(before)
    :make_copy(_, from, size) =>
      tree.adds_one_to(before) and tree.file(before.next_id()).is_copy_of(from, size)
    :write(_, _, _) | :truncate(_, _) | :move(_, _) | :remove(_) => true
  }
}

spec fn touches_byte(tree: Tree, action: Action, id: NodeId, offset: Int) -> Bool {
  match action {
    :write(path, position, addresses) => is_written(tree, path, position, addresses, id, offset)
    :truncate(path, size) => is_resized(tree, path, size, id, offset)
    :make_copy(_, _, size) => id == tree.next_id() and offset < size
    :make_folder(_) | :move(_, _) | :remove(_) => false
  }
}

// Replacing a file also touches all that it has ever had after its new end.
pub spec fn is_written(
  tree: Tree,
  path: Str,
  position: Position,
  addresses: [Range],
  id: NodeId,
  offset: Int,
) -> Bool {
  size = total_size(addresses)
  file = tree.file(id)
  id == (tree.find(path) else tree.next_id()) and match position {
    :whole_file => offset < max(size, file.reach())
    :end_of_file => file.size() <= offset < file.size() + size
    :offset(start) => start <= offset < start + size
  }
}

// A truncation touches the zeros that it ends the file with, and all that was ever after them.
pub spec fn is_resized(tree: Tree, path: Str, size: Size, id: NodeId, offset: Int) -> Bool {
  file = tree.file(id)
  id == tree.find(path) and file.end_of_data_before(size) <= offset < max(size, file.reach())
}

spec fn names(tree: Tree, action: Action, id: NodeId) -> Bool {
  match action {
    :write(path, _, _) => tree.find(path) is none and id == tree.next_id()
    :make_folder(_) | :make_copy(_, _, _) => id == tree.next_id()
    :move(from, to) => from != to and id == tree.find(from)
    :truncate(_, _) | :remove(_) => false
  }
}

spec fn removes(tree: Tree, action: Action, id: NodeId) -> Bool {
  match action {
    :move(from, to) => is_replaced(tree, from, to, id)
    :remove(path) => tree.find(path) is some(top) and (id == top or tree.descendants(top).has(id))
    :write(_, _, _) | :truncate(_, _) | :make_folder(_) | :make_copy(_, _, _) => false
  }
}

// A file that's moved onto another replaces it.
pub spec fn is_replaced(tree: Tree, from: Str, to: Str, id: NodeId) -> Bool {
  from != to
    and id == tree.find(to)
    and not tree.is_folder(id)
    and tree.find(from) is some(moved)
    and not tree.is_folder(moved)
}

// Whether the changes hold all that the tree has lost since `before`, and nothing that it hasn't.
pub spec fn are_recorded(tree: Tree, before: Tree, changes: [Change]) -> Bool {
  are_true = every change in changes { is_true(change, tree, before) }
  have_names = every id: NodeId {
    tree.entries.get(id) == before.entries.get(id)
      or any change in changes { change.node == id and change.effect is not :wrote(_) }
  }

  have_bytes = every id: NodeId, offset: Size {
    tree.file(id).cell_at(offset) == before.file(id).cell_at(offset)
      or any change in changes { change.node == id and displaces(change, offset) }
  }

  are_true and have_names and have_bytes
}

// The same, for changes that are all removals.
pub spec fn are_removals(tree: Tree, before: Tree, changes: [Change]) -> Bool {
  are_true = every change in changes {
    change.effect is :removed(node)
      and before.entries.get(change.node) == node.entry
      and before.contents.get(change.node) == node.content
      and not tree.has(change.node)
  }

  are_true and every id: NodeId {
    tree.agrees_on(before, id) or any change in changes { change.node == id }
  }
}

spec fn displaces(change: Change, offset: Int) -> Bool {
  change.effect is :removed(_) or (change.effect is :wrote(displaced) and covers(displaced, offset))
}

// Whether the change is a write or a removal that found the file like this.
pub spec fn was_made_to(change: Change, file: Content) -> Bool {
  match change.effect {
    :wrote(displaced) => change.old_size == file.size()
      and displaced.size > 0
      and tile(displaced, displaced[0].range.start, displaced[displaced.size - 1].range.end)
      and every extent in displaced { file.is_saved_in(extent) }
    :removed(node) => node.content == file
    :created | :moved(_) => false
  }
}

// Whether the change holds what was there before it, and its stamp is on what's there now.
pub spec fn is_true(change: Change, tree: Tree, before: Tree) -> Bool {
  id = change.node
  match change.effect {
    :wrote(displaced) => was_made_to(change, before.file(id)) and every extent in displaced {
      every offset: Size {
        if extent.range.has(offset) { tree.file(id).cell_at(offset).stamp == change.stamp }
      }
    }
    :created => not before.has(id) and tree.entries.get(id)?.stamp == change.stamp
    :moved(from) => before.entries.get(id) == from and tree.entries.get(id)?.stamp == change.stamp
    :removed(node) => before.entries.get(id) == node.entry
      and before.contents.get(id) == node.content
      and not tree.has(id)
  }
}
