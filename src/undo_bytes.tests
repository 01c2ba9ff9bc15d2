import ./conflict { Reason }
import ./office { Office, job, secretary }

// Rewinds the job's writes to the office's only file.
fn rewind_job(edit office: Office) -> List<Conflict> {
  writes = office.recorders[job].changes.reversed().filter_map(change => {
    :wrote(displaced) = change.effect else return none
    some(Write { number: change.stamp.number, displaced, old_size: change.old_size })
  })

  rewind(edit office.tree.contents[1], job, writes)
}

fn clash(
  number: u32,
  start: Size,
  end: Size,
  reason: Reason = :overwritten(secretary),
) -> Conflict {
  Conflict { number, range: Range { start, end }, reason }
}

test "bytes around a later edit are restored, even if the edit wrote the same values" {
  var office = Office([("a", "abcdefgh")])
  office.write(job, "a", "XXXXXXXXXXXX")
  office.write(secretary, "a", "X2", :offset(2))
  expect rewind_job(edit office) == [clash(1, 2, 4)]
  expect office.state() == "a=abX2efgh"
}

test "a truncation and then a write are undone together" {
  var office = Office([("a", "abcdefgh")])
  office.act(job, :truncate("a", 0))
  office.write(job, "a", "XXXXX", :end_of_file)
  office.write(secretary, "a", "1", :offset(3))
  expect rewind_job(edit office) == [clash(2, 3, 4), clash(1, 3, 4)]
  expect office.state() == "a=abc1efgh"
}

test "appended bytes stay if someone else's follow them" {
  var office = Office([("a", "abc")])
  office.write(job, "a", "XXXXXXXX")
  office.write(secretary, "a", "12", :end_of_file)
  expect rewind_job(edit office) == [clash(1, 3, 8, :other_bytes_follow)]
  expect office.state() == "a=abcXXXXX12"
}

test "zeros that the session added stay if someone else's bytes follow them" {
  var office = Office([("a", "abc")])
  office.act(job, :truncate("a", 5))
  office.write(secretary, "a", "12", :end_of_file)
  expect rewind_job(edit office) == [clash(1, 3, 5, :other_bytes_follow)]
  expect office.state() == "a=abc..12"
}

test "an old tail isn't attached to a file that has been replaced" {
  var office = Office([("a", "abcdefgh")])
  office.write(job, "a", "X")
  office.write(secretary, "a", "123")
  expect rewind_job(edit office) == [clash(1, 0, 8)]
  expect office.state() == "a=123"
}

test "an edit between two of the session's writes comes back" {
  var office = Office([("a", "abcd")])
  office.write(job, "a", "XXXX")
  office.write(secretary, "a", "1", :offset(1))
  office.write(job, "a", "YYYY")
  expect rewind_job(edit office) == [clash(1, 1, 2)]
  expect office.state() == "a=a1cd"
}

test "a hole that the session filled comes back" {
  var office = Office([("a", "")])
  office.write(secretary, "a", "1", :offset(2))
  office.write(job, "a", "X")
  expect rewind_job(edit office).is_empty()
  expect office.state() == "a=..1"
}
