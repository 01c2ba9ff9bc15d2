// The undo command, and what it reports.
import server/scenarios { CommandResult, read_file_bytes, run_command }
import ./commands { ok, refused, run_faulty_job, with_forms }

test "undo puts everything back, and keeps unrelated work" with scenarios {
  with_forms(() => {
    run_faulty_job()
    ok("write forms/new -s ann", "New")
    expect ok("undo job -v") == """
      reversed #3 remove forms/lunch
      reversed #2 move forms/trip
      reversed #1 write forms/trip
      job: undone: 3 reversed, 0 in conflict, 0 expired

      """
    expect ["trip", "lunch", "new"].map(name => ok("cat forms/{name}")).join("|")
      == "Trip: 5 May|Lunch|New"
    expect run_command("v undo nobody") == refused("there's no session named nobody")
  })
}

test "a dry run, the undo and a repeat all list the same conflicts" with scenarios {
  with_forms(() => {
    run_faulty_job()
    ok("write sent -s ann --at 6", "9")
    ok("mv sent outbox -s ann")
    ok("write forms/lunch -s ann", "Mine")
    stdout = """
      conflict #3 remove forms/lunch: the name is in use
      conflict #2 move forms/trip (now outbox): moved later by ann
      conflict #1 write forms/trip (now outbox), bytes 6-6: changed later by ann
      job: undone with conflicts: 0 reversed, 3 in conflict, 0 expired

      """
    before = read_file_bytes("v")
    expect run_command("v undo job --dry-run") == CommandResult {
      exit_code: 3,
      stdout: stdout + "This was a dry run, so nothing has changed.\n",
    }

    expect read_file_bytes("v") == before
    for _ in 0..2 {
      expect run_command("v undo job") == CommandResult { exit_code: 3, stdout }
      expect ok("cat outbox") == "Trip: 9 May" and ok("cat forms/lunch") == "Mine"
    }
  })
}

test "undo explains conflicts over appended bytes, a removed file and an adopted one"
    with scenarios {
  with_forms(() => {
    ok("run -s job", "# A comment\nwrite letter Dear\nwrite forms/lunch X\nappend forms/trip ?")
    ok("run -s ann", "append letter !\nrm forms/lunch\nappend forms/trip !")
    expect run_command("v undo job").stdout == """
      conflict #4 write forms/trip, bytes 11-11: another session's bytes follow these
      conflict #3 write forms/lunch, bytes 0-4: it has been removed
      conflict #2 write letter, bytes 0-3: another session has written to it
      conflict #1 create letter: another session has written to it
      job: undone with conflicts: 0 reversed, 4 in conflict, 0 expired

      """
  })
}

test "a new file that someone adopts by moving it keeps its bytes, until that move is undone"
    with scenarios {
  with_forms(() => {
    ok("write letter -s job", "Dear Ann")
    ok("mv letter keep -s sec")
    ok("write keep -s job --append", ", hello")
    stdout = """
      conflict #3 write keep, bytes 8-14: moved later by sec
      conflict #2 write letter (now keep), bytes 0-7: moved later by sec
      conflict #1 create letter (now keep): moved later by sec
      job: undone with conflicts: 0 reversed, 3 in conflict, 0 expired

      """
    for _ in 0..2 {
      result = run_command("v undo job")
      expect ok("cat keep") == "Dear Ann, hello"
      expect result == CommandResult { exit_code: 3, stdout }
    }

    ok("undo sec")
    expect ok("undo job") == "job: undone: 3 reversed, 0 in conflict, 0 expired\n"
    expect ok("ls") == "-\tforms/\n5\tforms/lunch\n11\tforms/trip\n"
  })
}

test "a new file that someone adopts by editing it keeps its bytes, until that edit is undone"
    with scenarios {
  with_forms(() => {
    ok("write letter -s job", "Dear Ann, see you on 5 May")
    (edit_command, text) =
      each(("write letter --at 5", "Dear Enn, see you on 5 May"), ("truncate letter 8", "Dear Ann"))
    ok("{edit_command} -s sec", "E")
    stdout = """
      conflict #2 write letter, bytes 0-25: another session has written to it
      conflict #1 create letter: another session has written to it
      job: undone with conflicts: 0 reversed, 2 in conflict, 0 expired

      """
    for _ in 0..2 {
      result = run_command("v undo job")
      expect ok("cat letter") == text
      expect result == CommandResult { exit_code: 3, stdout }
    }

    ok("undo sec")
    expect ok("undo job") == "job: undone: 2 reversed, 0 in conflict, 0 expired\n"
    expect ok("ls") == "-\tforms/\n5\tforms/lunch\n11\tforms/trip\n"
  })
}

test "a file keeps the size that someone gave it, though it ends in a hole that the job filled"
    with scenarios {
  with_forms(() => {
    ok("run -s setup", "write f ab\npatch f 10 END")
    ok("write f -s job --at 4", "JJ")
    ok("truncate f 6 -s sec")
    expect ok("undo job") == "job: undone: 1 reversed, 0 in conflict, 0 expired\n"
    expect ok("cat f") == "ab\0\0\0\0" and ok("ls").starts_with("6\tf\n")
    ok("write f -s ann --append", "!")
    expect ok("cat f") == "ab\0\0\0\0!"
  })
}
