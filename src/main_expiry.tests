// What the commands do once the history is full, or a change is too large for it.
import server/scenarios { CommandResult, read_file_bytes, run_command }
import ./commands { expiry_warning, ok, partial_hint, run_faulty_job, with_forms, with_machine }

test "a session is incomplete once any of its history has expired" with scenarios {
  with_forms("10K", () => {
    run_faulty_job()
    for _ in 0..2 { ok("write notes -s ann", "Notes") }
    expect ok("sessions").contains("job: 3 changes, 1 expired (incomplete)\nann: 3 changes\n")
    expect run_command("v undo job --partial") == CommandResult {
      exit_code: 4,
      stdout: "job: INCOMPLETE: 2 reversed, 0 in conflict, 1 expired\n",
    }

    // The restored file has to outlive the record that it came from.
    for _ in 0..8 { ok("write notes -s ann", "Notes") }
    expect ok("cat forms/lunch") == "Lunch" and ok("cat forms/trip") == "Dear NAME, hello"
    expect run_command("v undo job --partial") == CommandResult {
      exit_code: 4,
      stdout: "job: INCOMPLETE: 0 reversed, 0 in conflict, 3 expired\n",
    }
  })
}

test "removing a file that's too large to keep costs nobody else their history" with scenarios {
  with_machine(() => {
    ok("format --history 12K")
    ok("run -s setup", "write form Original\nwrite video {"x".repeat(13_000)}\n")
    ok("run -s job", "write form 'Dear NAME'\nwrite letter 'Dear Ann'\nwrite spare 'Dear Bob'\n")
    ok("mv letter keep -s sec")
    removal = run_command("v rm video -s sec")
    stdout = """
      reversed #5 write spare
      reversed #4 create spare
      conflict #3 write letter (now keep), bytes 0-7: moved later by sec
      conflict #2 create letter (now keep): moved later by sec
      reversed #1 write form
      job: undone with conflicts: 3 reversed, 2 in conflict, 0 expired

      """
    expect run_command("v undo job -v") == CommandResult { exit_code: 3, stdout }
    expect ok("cat keep") == "Dear Ann" and ok("cat form") == "Original"
    expect removal == CommandResult { stderr: expiry_warning("sec", 1, 2) }
    expect run_command("v undo sec") == CommandResult {
      exit_code: 4,
      stdout: "sec: INCOMPLETE: 0 reversed, 0 in conflict, 2 expired\n"
        + "This was a dry run, so nothing has changed.\n",
      stderr: partial_hint,
    }

    // The session's later changes are kept as usual.
    ok("mv form done -s sec")
    expect run_command("v undo sec --partial").stdout
      == "sec: INCOMPLETE: 1 reversed, 0 in conflict, 2 expired\n"
    expect ok("ls") == "8\tform\n8\tkeep\n"
  })
}

test "an incomplete undo leaves the only copy alone" with scenarios {
  with_forms("10K", () => {
    video = "x".repeat(13_000)
    ok("write video -s setup", video)
    expect run_command("v truncate video 0 -s job")
      == CommandResult { stderr: expiry_warning("job", 1, 1) }
    ok("write video -s job", video)
    before = read_file_bytes("v")
    result = run_command("v undo job")
    expect ok("cat video").size == video.size and read_file_bytes("v") == before
    expect result.exit_code == 4 and result.stdout == run_command("v undo job --dry-run").stdout
    expect result.stderr == partial_hint

    // This is what the option can lose.
    expect run_command("v undo job --partial").exit_code == 4 and ok("cat video") == ""
  })
}

test "on a small history, undo and limit hold back, and an adopted file and a cut size are kept"
    with scenarios {
  with_machine(() => {
    ok("format --history 2000")
    ok("run -s setup", "write f ab\npatch f 10 END\nwrite video Original\n")
    ok("run -s job", "patch f 4 JJ\nwrite letter 'Dear Ann, see you'\nappend letter ' on 5 May'\n")
    steps = "truncate f 6\npatch letter 5 E\ntruncate video 0\nwrite video 'Edited film'\n"
    expect run_command("v run -s sec", input: steps)
      == CommandResult { stderr: expiry_warning("sec", 3, 3) }

    low = run_command("v limit 64")
    expect (low.exit_code, low.stdout) == (1, "") and low.stderr.contains("--expire")
    expect run_command("v undo sec") == CommandResult {
      exit_code: 4,
      stdout: "sec: INCOMPLETE: 1 reversed, 0 in conflict, 3 expired\n"
        + "This was a dry run, so nothing has changed.\n",
      stderr: partial_hint,
    }

    stdout = """
      conflict #4 write letter, bytes 17-25: another session has written to it
      conflict #3 write letter, bytes 0-16: another session has written to it
      conflict #2 create letter: another session has written to it
      reversed #1 write f
      job: undone with conflicts: 1 reversed, 3 in conflict, 0 expired

      """
    expect run_command("v undo job -v") == CommandResult { exit_code: 3, stdout }
    expect ok("ls") == "6\tf\n26\tletter\n11\tvideo\n"
  })
}

test "--expire and --partial go ahead, and a write over someone's edit to a new file is reversed"
    with scenarios {
  with_machine(() => {
    expect ok("format") == ""
    expect ok("run -s setup", "write form Original\nwrite log ab\n") == ""
    expect ok("run -s job", "write form 'Dear NAME'\nappend log JJJJJJ\nwrite note job1\n") == ""
    expect ok("run -s sec", "truncate log 6\nwrite note hers\n") == ""
    expect ok("write note -s job", "garbage longer") == ""
    expect ok("limit 10000 --expire") == ""
    stdout = """
      reversed #5 write note
      conflict #4 write note, bytes 0-3: another session has written to it
      conflict #3 create note: another session has written to it
      conflict #2 write log, bytes 6-7: changed later by sec
      job: INCOMPLETE: 1 reversed, 3 in conflict, 1 expired

      """
    expect run_command("v undo job --partial -v") == CommandResult { exit_code: 4, stdout }
    expect ok("ls") == "9\tform\n2\tlog\n4\tnote\n"

    // The appended bytes have come off, though the log was truncated within them.
    expect ok("cat log") == "ab" and ok("cat note") == "hers"
  })
}

test "a script that pushes out its own first changes warns once" with scenarios {
  with_forms("10K", () => {
    steps = "write forms/trip {"x".repeat(4096)}\n".repeat(6)
    expect run_command("v run -s job", input: steps)
      == CommandResult { stderr: expiry_warning("job", 4, 4) }

    // This one only pushes out an earlier command's.
    ok("write forms/lunch -s job", "Soup")
    expect ok("sessions").contains("job: 7 changes, 5 expired (incomplete)\n")
  })
}

test "the image stops growing once the history is full" with scenarios {
  with_forms("10K", () => {
    for round in 0..200 { ok("write forms/trip -s ann", "Draft {round}") }

    // Two headers, two roots of two blocks each, two files and a new draft, and three of history.
    expect read_file_bytes("v") is some(image) and image.size <= 12 * 4096
  })
}
