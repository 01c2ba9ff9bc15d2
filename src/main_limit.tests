// The limit command.
import server/scenarios { CommandResult, read_file_bytes, run_command, write_file }
import ./commands {
  expiry_warning, history_used, ok, refused, run_faulty_job, with_forms, with_machine,
  with_removed_video,
}

test "the limit can be raised and lowered" with scenarios {
  with_machine(() => {
    ok("format --history 2000")
    expect ok("limit 1M") == ""
    expect ok("sessions") == "The history takes 0 of 1048576 bytes.\n"
    ok("write trip -s setup", "Trip on 5 May\n")
    ok("write trip -s job", "Dear NAME\n")
    expect ok("limit 64K") == ""
    wrong = run_command("v limit lots")
    expect (wrong.exit_code, wrong.stdout) == (2, "") and wrong.stderr.contains("size")
    expect ok("undo job -v")
      == "reversed #1 write trip\njob: undone: 1 reversed, 0 in conflict, 0 expired\n"
  })
}

test "a limit that the history fits in changes nothing else, even between two undos"
    with scenarios {
  with_forms(() => {
    run_faulty_job()
    ok("write forms/lunch -s ann", "Mine")
    undone = run_command("v undo job -v")
    (files, sessions) = (ok("ls"), ok("sessions"))
    limit = each(history_used(), 1 << 20, 1 << 56)
    expect ok("limit {limit}") == ""
    expect ok("ls") == files and ok("sessions") == sessions.replace("of 1048576", "of {limit}")
    expect run_command("v undo job -v") == undone
  })
}

test "a mistyped limit is refused, so the form can still be restored" with scenarios {
  with_forms(() => {
    ok("write forms/trip -s job", "Dear NAME")
    (before, used) = (read_file_bytes("v"), history_used())
    result = run_command("v limit {each(64, used - 1)}")
    is_unchanged = read_file_bytes("v") == before
    ok("limit 64M")
    _ = run_command("v undo job")
    expect ok("cat forms/trip") == "Trip: 5 May" and is_unchanged
    expect (result.exit_code, result.stdout) == (1, "")
    expect result.stderr.contains(" {used} bytes") and result.stderr.contains("--expire")
  })
}

test "a limit that the history doesn't fit in expires the oldest changes, for good" with scenarios {
  with_forms(() => {
    run_faulty_job()
    expect ok("limit 5K --expire") == "" and history_used() <= 5 * 1024
    ok("limit 1M")
    expect run_command("v undo job --partial") == CommandResult {
      exit_code: 4,
      stdout: "job: INCOMPLETE: 2 reversed, 0 in conflict, 1 expired\n",
    }

    ok("limit 0 --expire")
    expect ok("sessions") == """
      setup: 5 changes, 5 expired (incomplete)
      job: 3 changes, 3 expired (incomplete)
      The history takes 0 of 0 bytes.

      """
    expect run_command("v mkdir out -s ann")
      == CommandResult { stderr: expiry_warning("ann", 1, 1) }
    expect ok("cat forms/lunch") == "Lunch" and ok("cat forms/trip") == "Dear NAME, hello"
  })
}

test "a change that's too large for a new limit costs nobody else their history" with scenarios {
  with_removed_video(() => {
    expect ok("limit 16K --expire") == ""
    expect ok("sessions").starts_with(
      "setup: 7 changes\njob: 3 changes\ncleaner: 52 changes, 2 expired (incomplete)\n"
    )
    expect run_command("v undo cleaner --partial").stdout
      == "cleaner: INCOMPLETE: 50 reversed, 0 in conflict, 2 expired\n"
    expect ok("undo job") == "job: undone: 3 reversed, 0 in conflict, 0 expired\n"
    expect ok("cat forms/trip") == "Trip: 5 May" and ok("cat forms/lunch") == "Lunch"
  })
}

test "a limit that's refused changes nothing, and creates nothing" with scenarios {
  with_forms(() => {
    before = read_file_bytes("v")
    for wrong in ["", "''", "-1", "1M 2M", "1M -s ann", "{(1 << 56) + 1}"] {
      result = run_command("v limit {wrong}")
      expect (result.exit_code, result.stdout) == (2, "")
    }

    write_file("notes", "Notes")
    expect run_command("notes limit 1M")
      == refused("notes: it isn't a volume, or both of its headers are damaged")
    expect run_command("w limit 1M") == refused("w: no such file or folder")
    expect read_file_bytes("v") == before and read_file_bytes("notes") == "Notes".bytes
    expect read_file_bytes("w") is none
  })
}
