// The command line, and the commands that read and change files. Each other subject is in a
// main_*.tests, and audit.tests compares all the commands with a model.
import server/scenarios { read_file_bytes, run_command, start_command, write_file }
import ./commands { ok, refused, with_forms, with_machine }

test "files can be written, moved, removed and read" with scenarios {
  with_forms(() => {
    ok("write forms/trip -s ann --at 6", "9")
    ok("write forms/trip -s ann --append", "!?")
    ok("truncate forms/trip 12 -s ann")
    ok("truncate forms/trip 14 -s ann")
    ok("mv forms/trip 'zoo trip' -s ann")
    ok("rm forms/lunch -s ann")
    expect ok("cat 'zoo trip'") == "Trip: 9 May!\0\0"
    expect ok("ls") == "-\tforms/\n14\t'zoo trip'\n"
  })
}

test "a command that's refused says why, and changes nothing" with scenarios {
  with_forms(() => {
    before = read_file_bytes("v")
    expect run_command("v cat x") == refused("x: no such file or folder")
    expect run_command("v cat forms") == refused("forms: it's a folder")
    expect run_command("v mv forms x/y -s ann") == refused("x/y: its folder doesn't exist")
    expect run_command("v write x -s ann --at {1 << 56}", input: "!")
      == refused("x: the file would be too large")
    expect run_command("v format").exit_code == 1
    for wrong in [
      "rm forms",
      "rm /forms -s ann",
      "write x -s ann --at 1 --append",
      "truncate x -1 -s ann",
      "format --history lots",
    ] {
      expect run_command("v {wrong}").exit_code == 2
    }

    expect read_file_bytes("v") == before
  })
}

test "a file that isn't a volume is left alone" with scenarios {
  with_forms(() => {
    text = "x".repeat(each(0, 10_000))
    write_file("notes", text)
    expect run_command("notes mkdir a -s ann")
      == refused("notes: it isn't a volume, or both of its headers are damaged")
    expect read_file_bytes("notes") == text.bytes
  })
}

test "a name can't add a line to a listing" with scenarios {
  with_forms(() => {
    ok("mkdir 'a\nb' -s job")
    expect ok("ls").lines().size == 4
  })
}

test "a reader that goes away ends the tool with 141" with scenarios {
  with_forms(() => {
    process = start_command("v cat forms/trip")
    process.close_output()
    expect process.wait_for_exit(1m) == 141
  })
}

test "the help gives the options that can lose data" with scenarios {
  with_machine(() => {
    for (command, option) in [("undo", "--partial"), ("limit", "--expire")] {
      expect ok("--help").contains(option) and ok("{command} --help").contains(option)
    }
  })
}

test "a script is made as a whole, or not at all" with scenarios {
  with_forms(() => {
    steps = "mkdir out\nwrite out/a one\nappend out/a ' two'\nmv out/a b\nrm forms\n"
    before = ok("ls") + ok("sessions")
    expect run_command("v run -s job", input: steps + "rm c")
      == refused("line 6: c: no such file or folder")
    expect run_command("v run -s job", input: steps + "rm 'c")
      == refused("line 6: a quote isn't closed")
    expect ok("ls") + ok("sessions") == before
    ok("run -s job", steps)
    expect ok("ls") == "7\tb\n-\tout/\n" and ok("cat b") == "one two"
  })
}
