import ./change { Refusal }
import ./history { Session }
import ./office { Office, job, secretary }

// Undoes the job, and lists what would be made.
fn Office.rescue(edit self, folder: VolumePath = "old") -> Text {
  conflicts = @undo(job)
  changes = @recorders[job].changes.reversed()
  session = Session { name: "job", count: u32(changes.size) }
  found = plan(Outcome { session, changes, conflicts }, @tree, folder)
  (found.folders.map(path => "{path}/") + found.copies.map(each => "{each.path}")).join(" ")
}

test "a file gets a copy if a write to it or its removal is listed, unless the session made it" {
  var office = Office([("written", "a"), ("cut", "a"), ("removed", "a"), ("restored", "a")])
  office.act(job, :remove("removed"))
  office.act(job, :truncate("cut", 0))
  for path in ["written", "restored", "new", "written"] { office.write(job, path, "X") }
  for path in ["written", "cut", "removed", "new"] { office.write(secretary, path, "mine") }
  expect office.rescue() == "old/ old/removed old/cut old/written"
}

test "a conflict over a move or a folder gives no copy, and then there's no folder either" {
  var office = Office([("a", "text"), ("d/", "")])
  office.write(job, "a", "X")
  office.act(job, :move("a", "b"))
  office.act(job, :remove("d"))
  for path in ["a", "d"] { office.write(secretary, path, "mine") }
  expect office.undo(job).size == 2 and office.rescue() == ""
}

test "the oldest change of any kind gives the path, and the first write gives the order" {
  var office = Office([("d/", ""), ("d/e/", ""), ("d/e/a", "text"), ("b", "text"), ("top/", "")])
  office.act(job, :move("d/e/a", "c"))
  for session in [job, secretary] {
    for path in ["b", "c"] { office.write(session, path, "X") }
  }

  expect office.rescue("top/old") == "top/old/ top/old/d/ top/old/d/e/ top/old/b top/old/d/e/a"
}

test "a name that a folder or an earlier copy has gets a tilde until it's free" {
  var office = Office()
  for path in ["a", "a~", "a", "a~~~", "a"] {
    office.write(secretary, path, "text")
    office.write(job, path, "X")
    office.act(secretary, :remove(path))
  }

  office.act(secretary, :make_folder("a"))
  for session in [secretary, job, secretary] { office.write(session, "a/b", "X") }
  expect office.rescue() == "old/ old/a/ old/a~ old/a~~ old/a~~~ old/a~~~~ old/a~~~~~ old/a/b"
}

test "the folder has to be possible once the undo is done, even if there are no copies" {
  var office = Office([("back", "text")])
  office.act(job, :remove("back"))
  office.act(job, :make_folder("gone"))
  expect office.rescue("back") fails Refusal { path: "back", problem: :blocked(:name_in_use) }
  expect office.rescue(each("gone/old", "back/old")) fails Refusal {
    problem: :blocked(:no_folder),
    ..,
  }

  expect office.rescue("gone") == ""
}
