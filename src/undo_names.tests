import ./office { Office, job, secretary }

fn rewind_job(edit office: Office) -> List<Reason> {
  changes = office.recorders[job].changes.reversed()
  var removed = removed_by(changes)
  rewind(edit office.tree, edit removed, changes).map(conflict => conflict.reason)
}

test "a moved file goes back with its later edits, into its renamed folder" {
  var office = Office([("d/", ""), ("d/a", "one")])
  office.act(job, :move("d/a", "b"))
  office.write(secretary, "b", "two")
  office.act(secretary, :move("d", "e"))
  expect rewind_job(edit office).is_empty()
  expect office.state() == "e/ e/a=two"
}

test "a name that's in use is never taken" {
  var office = Office([("a", "one"), ("b", "two")])
  office.act(job, :move("a", "c"))
  office.act(job, :remove("b"))
  office.write(secretary, "a", "new")
  office.act(secretary, :make_folder("b"))
  expect rewind_job(edit office) == [:blocked(:name_in_use), :blocked(:name_in_use)]
  expect office.state() == "a=new b/ c=one"
}

test "what someone else has moved or removed since stays that way" {
  var office = Office([("a", "one"), ("b", "two")])
  office.act(job, :move("a", "c"))
  office.act(job, :move("b", "d"))
  office.act(secretary, :move("c", "e"))
  office.act(secretary, :move("e", "c"))
  office.act(secretary, :remove("d"))
  expect rewind_job(edit office) == [:gone, :moved(secretary)]
  expect office.state() == "c=one"
}

test "a temporary name that's now in use is passed over" {
  var office = Office([("a", "one")])
  office.write(job, "tmp", "")
  office.act(job, :move("tmp", "a"))
  office.write(secretary, "tmp", "mine")
  expect rewind_job(edit office).is_empty()
  expect office.state() == "a=one tmp=mine"
}

test "a new file or folder stays if it holds someone else's work" {
  var office = Office()
  office.act(job, :make_folder("d"))
  office.write(job, "tmp", "")
  office.act(job, :move("tmp", "d/a"))
  office.write(secretary, "d/a", "mine")
  expect rewind_job(edit office) == [:holds_other_work, :holds_other_work, :blocked(:not_empty)]
  expect office.state() == "d/ d/a=mine"
}

test "removed files go back into a folder that has been made again" {
  var office = Office([("d/", ""), ("d/a", "one")])
  office.act(job, :remove("d"))
  office.act(secretary, :make_folder("d"))
  expect rewind_job(edit office) == [:blocked(:name_in_use)]
  expect office.state() == "d/ d/a=one"
}

test "removed files go back into nested folders that have been made again" {
  var office = Office([("d/", ""), ("d/e/", ""), ("d/e/a", "one")])
  office.act(job, :remove("d"))
  for path in ["d", "d/e"] { office.act(secretary, :make_folder(path)) }
  expect rewind_job(edit office) == [:blocked(:name_in_use), :blocked(:name_in_use)]
  expect office.state() == "d/ d/e/ d/e/a=one"
}

test "a folder isn't moved into itself, nor a file into a folder that's gone" {
  var office = Office([("a/", ""), ("a/b/", ""), ("c/", ""), ("c/f", "one")])
  office.act(job, :move("a/b", "b"))
  office.act(job, :move("c/f", "f"))
  office.act(secretary, :move("a", "b/a"))
  office.act(secretary, :remove("c"))
  expect rewind_job(edit office) == [:blocked(:no_folder), :blocked(:inside_itself)]
  expect office.state() == "b/ b/a/ f=one"
}
