// These tests run the real main on a simulated machine.
import random
import server/scenarios {
  CommandResult, check_all_or_nothing, check_concurrent, read_file_bytes, run_command,
  start_command, write_file,
}
import ./audit { Audit }
import ./commands {
  damage_warning, expiry_warning, history_used, ok, refused, run_faulty_job, save_originals,
  with_forms, with_machine, with_removed_video, with_touched_forms,
}
import ./model { any_deed }

test "files can be written, moved, removed and read" with scenarios {
  with_forms(() => {
    ok("write forms/trip -s ann --at 6", "9")
    ok("write forms/trip -s ann --append", "!?")
    ok("truncate forms/trip 12 -s ann")
    ok("truncate forms/trip 14 -s ann")
    ok("mv forms/trip 'zoo trip' -s ann")
    ok("rm forms/lunch -s ann")
    expect ok("cat 'zoo trip'") == "Trip: 9 May!\0\0"
    expect ok("ls") == "-\tforms/\n14\t'zoo trip'\n"
  })
}

test "a command that's refused says why, and changes nothing" with scenarios {
  with_forms(() => {
    before = read_file_bytes("v")
    expect run_command("v cat x") == refused("x: no such file or folder")
    expect run_command("v cat forms") == refused("forms: it's a folder")
    expect run_command("v mv forms x/y -s ann") == refused("x/y: its folder doesn't exist")
    expect run_command("v write x -s ann --at {1 << 56}", input: "!")
      == refused("x: the file would be too large")
    expect run_command("v format").exit_code == 1
    for wrong in [
      "rm forms",
      "rm /forms -s ann",
      "write x -s ann --at 1 --append",
      "truncate x -1 -s ann",
      "format --history lots",
    ] {
      expect run_command("v {wrong}").exit_code == 2
    }

    expect read_file_bytes("v") == before
  })
}

test "a file that isn't a volume is left alone" with scenarios {
  with_forms(() => {
    text = "x".repeat(each(0, 10_000))
    write_file("notes", text)
    expect run_command("notes mkdir a -s ann")
      == refused("notes: it isn't a volume, or both of its headers are damaged")
    expect read_file_bytes("notes") == text.bytes
  })
}

test "a name can't add a line to a listing" with scenarios {
  with_forms(() => {
    ok("mkdir 'a\nb' -s job")
    expect ok("ls").lines().size == 4
  })
}

test "a reader that goes away ends the tool with 141" with scenarios {
  with_forms(() => {
    process = start_command("v cat forms/trip")
    process.close_output()
    expect process.wait_for_exit(1m) == 141
  })
}

test "the help gives the options that can lose data" with scenarios {
  with_machine(() => {
    for (command, option) in [("undo", "--partial"), ("limit", "--expire")] {
      expect ok("--help").contains(option) and ok("{command} --help").contains(option)
    }
  })
}

test "the commands and their reports agree with the model, as the history expires" (seed: u32)
    with scenarios {
  with_machine(() => {
    var rng = random.new(seed)
    var audit = Audit([0, 1000, 5000, 10_000, 20_000, 40_000, 1 << 20][rng.below(7)])
    for _ in 0..40 { audit.act(rng.below(3), any_deed(edit rng)) }
    for who in [1, 2, 0, 1] { audit.act(who, :undo) }
  })
}

test "so do the originals that undo saves" (seed: u32) with scenarios {
  with_machine(() => {
    var rng = random.new(seed)
    var audit = Audit([1000, 5000, 20_000, 40_000, 1 << 20][rng.below(5)])
    for _ in 0..6 {
      for _ in 0..6 { audit.act(rng.below(3), any_deed(edit rng)) }
      who = rng.below(3)
      audit.undo(u32(who), author: u32((who + 1 + rng.below(2)) % 3))
    }
  })
}

test "and so does a volume whose limit keeps changing" (seed: u32) with scenarios {
  with_machine(() => {
    var rng = random.new(seed), audit = Audit(1 << 20)
    for _ in 0..5 {
      for _ in 0..8 { audit.act(rng.below(3), any_deed(edit rng)) }
      audit.set_limit([0, 1000, 5000, 10_000, 20_000, 40_000, 1 << 20][rng.below(7)])
    }

    for who in [1, 2, 0, 1] { audit.act(who, :undo) }
  })
}

test "a script is made as a whole, or not at all" with scenarios {
  with_forms(() => {
    steps = "mkdir out\nwrite out/a one\nappend out/a ' two'\nmv out/a b\nrm forms\n"
    before = ok("ls") + ok("sessions")
    expect run_command("v run -s job", input: steps + "rm c")
      == refused("line 6: c: no such file or folder")
    expect run_command("v run -s job", input: steps + "rm 'c")
      == refused("line 6: a quote isn't closed")
    expect ok("ls") + ok("sessions") == before
    ok("run -s job", steps)
    expect ok("ls") == "7\tb\n-\tout/\n" and ok("cat b") == "one two"
  })
}

const state: List<Text> = ["v ls", "v sessions", "v cat sent", "v cat forms/trip", "v undo job -n"]

table Concurrent | arguments: Str {
  undo           | "v undo job"
  rescue         | "v undo job --originals old -s rescue"
  patch          | "v write sent -s ann --at 2"
  create         | "v write forms/trip -s bo"
  read           | "v cat sent"
  limit          | "v limit 5K --expire"
  low_limit      | "v limit 5K"
}

test "two commands at once act as if one ran after the other" (
  first: Concurrent,
  second: Concurrent,
) with scenarios {
  with_forms(() => {
    run_faulty_job()
    check_concurrent(
      first.arguments,
      second.arguments,
      reads: state,
      first_input: "one",
      second_input: "two",
    )
  })
}

test "whatever fails, an undo happens completely or not at all" with scenarios {
  with_forms(() => {
    run_faulty_job()
    check_all_or_nothing("v undo job", reads: state)
  })
}

test "so does a script that reuses blocks, fills log pages and expires history" with scenarios {
  with_forms("10K", () => {
    run_faulty_job()
    steps = "write sent {"x".repeat(9000)}\n" + "append sent y\n".repeat(60)
    check_all_or_nothing("v run -s ann", input: steps, reads: state)
  })
}

test "so does an undo along with its copies" with scenarios {
  with_touched_forms(() => {
    reads: List<Text> = ["v ls", "v sessions", "v cat forms/bus", "v cat old/forms/trip"]
    check_all_or_nothing(save_originals, reads: reads)
  })
}

test "so does setting the limit" with scenarios {
  with_forms(() => {
    run_faulty_job()
    check_all_or_nothing("v limit {each("2M", "5K --expire")}", reads: state)
  })
}

test "so does a limit for which the log is rewritten" with scenarios {
  with_removed_video(() => check_all_or_nothing("v limit 16K --expire", reads: state))
}

test "so does formatting" with scenarios {
  with_forms(() => check_all_or_nothing("w format", reads: ["w sessions"]))
}

// Nearly fills 32K of history with small changes, and flips a bit in the block with the oldest.
fn with_damaged_history(scene: fn()) {
  with_machine(() => {
    ok("format --history 32K")
    ok("run -s setup", "mkdir oldest\nmv oldest d\nwrite form Original\n")
    ok("run -s filer", "mv d e\nmv e d\n".repeat(40))
    while history_used() < 28 * 1024 + 100 { ok("run -s job", "mv d e\nmv e d\n".repeat(20)) }
    expect not ok("sessions").contains("expired")

    // Roots that are no longer in use may have the name too.
    var image = read_file_bytes("v") else panic("it was formatted")
    for start in 0..image.size by 4096 {
      if image[start..start + 4096].contains("oldest") { image[start + 100] ^= 1 }
    }

    write_file("v", image)
    scene()
  })
}

test "a change goes ahead if the history that's due to expire is damaged" with scenarios {
  with_damaged_history(() => {
    before = read_file_bytes("v")
    undone = run_command("v undo filer")
    expect undone.exit_code == 1 and undone.stderr.ends_with(" is damaged\n")
    expect read_file_bytes("v") == before

    expect run_command("v {each("write", "rm")} form -s sec", input: "Replaced")
      == CommandResult { stderr: damage_warning }
    expect history_used() < 2 * 4096
    for session in ["setup", "filer", "job"] {
      result = run_command("v undo {session}")
      expect result.exit_code == 4 and result.stdout.contains("INCOMPLETE: 0 reversed")
    }

    ok("write form -s sec", "Again")
    ok("undo sec")
    expect ok("ls") == "-\td/\n8\tform\n" and ok("cat form") == "Original"
  })
}

test "an undo's copies go ahead too, with the same warning" with scenarios {
  with_damaged_history(() => {
    // Appending displaces no block, so these still fit.
    for session in ["merge", "sec"] { ok("write form -s {session} --append", "!") }
    folder = "f".repeat(2000)
    result = run_command("v undo merge --originals {folder} -s rescue")
    expect result.exit_code == 3 and result.stderr.starts_with(damage_warning)
    expect ok("cat {folder}/form") == "Original"
  })
}

test "a script's own earlier changes are dropped with the damaged history" with scenarios {
  with_damaged_history(() => {
    expect run_command("v run -s sec", input: "mkdir a\nrm form\nmkdir b\n")
      == CommandResult { stderr: damage_warning + expiry_warning("sec", 1, 1) }
    expect run_command("v undo sec --partial").stdout
      == "sec: INCOMPLETE: 2 reversed, 0 in conflict, 1 expired\n"
  })
}

test "a change that's too large needs no room, so it leaves damaged history alone" with scenarios {
  with_damaged_history(() => {
    ok("write video -s sec", "x".repeat(40_000))
    expect run_command("v rm video -s sec") == CommandResult { stderr: expiry_warning("sec", 1, 3) }
    ok("undo job")
  })
}

test "a new limit only drops damaged history if that has to make room" with scenarios {
  with_damaged_history(() => {
    ok("limit {history_used()}")
    expect not ok("sessions").contains("expired")
    expect run_command("v limit 16K --expire") == CommandResult { stderr: damage_warning }
    expect ok("sessions").count("(incomplete)") == 3
    expect ok("sessions").ends_with("The history takes 0 of 16384 bytes.\n")
    ok("write form -s sec", "Replaced")
    ok("undo sec")
    expect ok("cat form") == "Original"
  })
}

test "whatever fails, damaged history is dropped along with a change or not at all" with scenarios {
  with_damaged_history(() => {
    check_all_or_nothing("v write form -s sec", input: "New", reads: ["v sessions", "v cat form"])
  })
}

test "a damaged image gives the right bytes or an error" (position: u16, cuts: Bool)
    with scenarios {
  with_forms(() => {
    run_faulty_job()
    var image = read_file_bytes("v") else panic("it was formatted")

    // Only the start of each block is in use.
    at = (Int(position) / 512 * 4096 + position % 512) % image.size
    if cuts { image.truncate(at) } else { image[at] ^= 0x10 }
    write_file("v", image)
    undone = run_command("v undo job")
    result = if undone.exit_code == 0 { run_command("v cat forms/trip") } else { undone }
    expect result == CommandResult { stdout: "Trip: 5 May" }
      or (result.exit_code == 1 and result.stdout == "" and result.stderr.contains("damaged"))
  })
}
