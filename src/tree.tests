fn entry_at(folder: NodeId, name: Str) -> Entry {
  Entry { place: Place { folder, name }, stamp: Stamp { session: 0, number: 1 } }
}

// The folders a (1) and a/b (2), and the file a/b/c (3).
fn sample() -> Tree {
  var tree = Tree.new()
  for folder, name in ["a", "b", "c"] {
    id = tree.new_id()
    tree.insert(Node {
      id,
      entry: entry_at(folder, name),
      content: if name == "c" { Content.new() } else { none },
    })
  }

  tree
}

test "a file keeps its id when its folder moves" {
  var tree = sample()
  expect tree.find("a/b/c") == 3
  tree.move(2, entry_at(root, "d"))
  expect tree.path_of(3) == "d/c" and tree.find("d/c") == 3 and tree.find("a/b") is none
  expect tree.place_of("d/e") == Place { folder: 2, name: "e" } and tree.place_of("d/c/e") is none
  expect tree.remove(3).entry == entry_at(2, "c")
  expect tree.path_of(3) is none and tree.descendants(root) == [1, 2]
}

test "each obstacle stops a change" {
  var tree = sample()
  expect tree.move(3, entry_at(root, "a")) fails :name_in_use
  expect tree.move(2, entry_at(3, "x")) fails :no_folder
  expect tree.move(1, entry_at(2, "x")) fails :inside_itself
  expect tree.remove(2) fails :not_empty
}

test "a folder can move up, but never into itself, however deep" {
  var tree = Tree.new()
  for folder in 0..6 {
    tree.insert(Node { id: tree.new_id(), entry: entry_at(folder, "a"), content: none })
  }

  (moved, into) = (each(1..=6), each(0..=6))
  expect tree.descendants(moved).size == 6 - moved
  if into >= moved {
    expect tree.move(moved, entry_at(into, "b")) fails :inside_itself
  } else {
    tree.move(moved, entry_at(into, "b"))
    deepest = "a/".repeat(into) + "b" + "/a".repeat(6 - moved)
    expect tree.path_of(6) == deepest and tree.find(deepest) == 6
  }
}

test "a removed node's id isn't given out again after a save" {
  var tree = sample()
  _ = tree.remove(3)
  var loaded = Tree.from_stand_in(tree.stand_in()) else panic("it's valid")
  expect loaded.new_id() == 4
}

test "a saved tree reads back, unless it has a loop, a shared name or a bad id" {
  var saved = sample().stand_in()
  expect Tree.from_stand_in(saved) == sample()
  match each(0..4) {
    0 => saved.nodes[0].entry = entry_at(2, "a")
    1 => saved.nodes[2].entry = entry_at(1, "b")
    2 => saved.nodes[2].id = each(0, 1)
    else => saved.last_id = 2
  }

  expect Tree.from_stand_in(saved) is none
}
