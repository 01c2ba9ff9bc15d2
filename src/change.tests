import ./office { Office, job, setup }

test "writes replace, patch, append and leave holes, and truncation cuts and grows" {
  var office = Office([("a", "abcdefgh"), ("b", "abcdefgh"), ("c", "abcdefgh")])
  office.write(job, "a", "XY")
  office.write(job, "a", "Z", :end_of_file)
  office.write(job, "b", "WXYZ", :offset(2))
  office.write(job, "b", "!", :offset(10))
  office.act(job, :truncate("c", 2))
  office.act(job, :truncate("c", 4))
  office.write(job, "d", "")
  expect office.state() == "a=XYZ b=abWXYZgh..! c=ab.. d="
}

test "a file that's cut inside a hole has the size that was asked for" {
  var office = Office([("a", "ab")])
  office.write(job, "a", "!", :offset(9))
  office.act(job, :truncate("a", 4))
  expect office.state() == "a=ab.."
}

test "a write or a truncation records the size that the file had" {
  var office = Office([("a", "abcdefgh")])
  office.write(job, "a", "X", :offset(2))
  office.act(job, :truncate("a", 3))
  office.write(job, "a", "!", :offset(9))
  office.write(job, "a", "")
  expect office.recorders[job].changes.filter_map(change => change.old_size) == [8, 8, 3, 10]
}

test "a copy is a new file like any other, which can be changed and undone by itself" {
  var office = Office([("a", "ab")])
  office.write(setup, "a", "c", :offset(4))
  from = copy office.tree.contents[1]
  for size in [0, 1, 7] { office.act(job, :make_copy("b{size}", from, size)) }
  expect office.recorders[job].changes.size == 5
  expect office.act(job, :make_copy("a", from, 1)) fails Refusal {
    problem: :blocked(:name_in_use),
    ..,
  }

  office.write(job, "b7", "X", :offset(1))
  office.write(setup, "a", "Y", :offset(0))
  expect office.state() == "a=Yb..c b0= b1=a b7=aX..c.."
  expect office.undo(job).is_empty() and office.state() == "a=Yb..c"
}

test "a move over a file records the entry and the file that it displaced" {
  var office = Office([("a", "one"), ("b", "two")])
  office.act(job, :move("a", "a"))
  office.act(job, :move("a", "b"))
  expect office.state() == "b=one"
  expect office.recorders[job].changes is [first, second]
    and first.path == "b"
    and first.effect is :removed(node)
    and node.content?.size() == 3
    and second.effect is :moved(from)
    and from.place.name == "a"
}

test "removing a folder records each thing in it, deepest first" {
  var office = Office([("a/", ""), ("a/b/", ""), ("a/b/c", "text"), ("d", "kept")])
  office.act(job, :remove("a"))
  expect office.state() == "d=kept"
  expect office.recorders[job].changes.map(change => change.path).join(" ") == "a/b/c a/b a"
}

test "actions that make no sense are refused" {
  var office = Office([("a/", ""), ("f", "text")])
  expect office.write(job, "a", "x") fails Refusal { problem: :is_folder, .. }
  expect office.write(job, "f/g", "x") fails Refusal { problem: :blocked(:no_folder), .. }
  expect office.write(job, "f", "x", :offset(1 << 56)) fails Refusal { problem: :too_large, .. }
  expect office.act(job, :remove("b")) fails Refusal { problem: :missing, .. }
  expect office.act(job, :make_folder("f")) fails Refusal { problem: :blocked(:name_in_use), .. }
  expect office.act(job, :move("f", "a")) fails Refusal { problem: :blocked(:name_in_use), .. }
  expect office.act(job, :move("a", "f")) fails Refusal { problem: :blocked(:name_in_use), .. }
  expect office.act(job, :move("a", "a/b")) fails Refusal { problem: :blocked(:inside_itself), .. }
}

test is_path {
  "a/b.txt" => true
  ""        => false
  "/a"      => false
  "a/"      => false
  "a/../b"  => false
  "."       => false
}
