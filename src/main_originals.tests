// Saving the originals with `undo --originals`.
import server/scenarios { CommandResult, read_file_bytes, run_command }
import ./commands {
  expiry_warning, ok, refused, run_faulty_job, save_originals, with_forms, with_machine,
  with_touched_forms,
}

test "undo saves the originals that it can't put back, even after an earlier undo" with scenarios {
  with_touched_forms(() => {
    undone = """
      conflict #6 write forms/fees, bytes 5-6: changed later by sec
      conflict #5 move tmp (now forms/lunch): another session has written to it
      conflict #4 remove forms/lunch: the name is in use
      conflict #3 write tmp (now forms/lunch), bytes 0-8: another session has written to it
      conflict #2 create tmp (now forms/lunch): another session has written to it
      conflict #1 write forms/trip, bytes 0-12: changed later by sec
      job: undone with conflicts: 1 reversed, 6 in conflict, 0 expired

      """
    stdout = undone + """
      saved old/forms/trip: exact
      saved old/forms/lunch: exact
      saved old/forms/fees: pieced together, 4 bytes lost

      """
    if each(false, true) { expect run_command("v undo job").stdout == undone }
    before = read_file_bytes("v")
    expect run_command("{save_originals} --dry-run") == CommandResult {
      exit_code: 3,
      stdout: stdout + "This was a dry run, so nothing has changed.\n",
    }

    expect read_file_bytes("v") == before
    expect run_command(save_originals) == CommandResult { exit_code: 3, stdout }
    expect ["trip", "lunch", "fees"].map(name => ok("cat old/forms/{name}")).join("|")
      == "Trip on 5 May|Lunch order|Fee: 10 po\0\0\0\0"
    expect ["trip", "lunch", "fees", "bus"].map(name => ok("cat forms/{name}")).join("|")
      == "Trip on 9 May, by coach|Dear NAME!|Fee: 12 po|Bus list"
  })
}

test "if the originals are refused, the undo doesn't happen either" with scenarios {
  with_touched_forms(() => {
    before = read_file_bytes("v")
    command = "v undo {each("job", "sec")}{each("", " --dry-run")}"
    expect run_command("{command} --originals forms -s rescue")
      == refused("forms: the name is in use")
    expect run_command("{command} --originals forms/bus/old -s rescue")
      == refused("forms/bus/old: its folder doesn't exist")
    for wrong in [
      "--originals old",
      "-s rescue",
      "--originals old -s job",
      "--originals ../old -s a",
    ] {
      result = run_command("v undo job {wrong}")
      expect (result.exit_code, result.stdout) == (2, "")
    }

    expect read_file_bytes("v") == before
  })
}

test "with no copies, there's no folder and no new session" with scenarios {
  with_forms(() => {
    run_faulty_job()
    expect ok("undo job --originals sent -s rescue")
      == "job: undone: 3 reversed, 0 in conflict, 0 expired\n"
    expect ok("ls") == "-\tforms/\n5\tforms/lunch\n11\tforms/trip\n"
    expect not ok("sessions").contains("rescue")
  })
}

test "the copies are ordinary work, which can be changed or undone" with scenarios {
  with_touched_forms(() => {
    expect run_command(save_originals).exit_code == 3
    ok("write old/forms/fees -s ann --at 0", "f")
    expect ok("cat forms/fees") == "Fee: 12 po"
    ok("write forms/fees -s bo --at 1", "E")
    expect ok("cat old/forms/fees") == "fee: 10 po\0\0\0\0"
    ok("undo ann")
    expect ok("undo rescue") == "rescue: undone: 8 reversed, 0 in conflict, 0 expired\n"
    expect not ok("ls").contains("old")
  })
}

test "copies that push out their own history are right, and stay readable" with scenarios {
  with_machine(() => {
    ok("format --history 10K")
    ok("write form -s setup", "Original")
    ok("write form -s job", "Dear NAME")
    ok("write form -s sec", "Retyped")
    folder = "f".repeat(5000)
    result = run_command("v undo job --originals {folder} -s rescue")
    expect result.exit_code == 3
      and result.stdout.ends_with("0 expired\nsaved {folder}/form: exact\n")
    expect result.stderr == expiry_warning("rescue", 2, 2)
    expect ok("sessions").contains("job: 1 change, 1 expired (incomplete)\n")
    for _ in 0..8 { ok("write notes -s ann", "Notes") }
    expect ok("cat {folder}/form") == "Original"
  })
}

test "a huge sparse file is saved at once, and a single lost byte is counted" with scenarios {
  with_forms(() => {
    last = (1 << 56) - 1
    ok("run -s setup", "write 'a b' Top\npatch 'a b' {last - 1} XY")
    ok("write 'a b' -s job --at 0", "J")
    ok("run -s sec", "patch 'a b' 0 S\ntruncate 'a b' {last}")
    expect run_command(save_originals).stdout
      .ends_with("saved 'old/a b': pieced together, 1 byte lost\n")
    expect ok("ls").contains("\n{last + 1}\t'old/a b'\n")
  })
}
