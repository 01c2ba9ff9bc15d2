// What the commands do with an image that has been damaged.
import server/scenarios {
  CommandResult, check_all_or_nothing, read_file_bytes, run_command, write_file,
}
import ./commands {
  damage_warning, expiry_warning, history_used, ok, run_faulty_job, with_forms, with_machine,
}

// Nearly fills 32K of history with small changes, and flips a bit in the block with the oldest.
fn with_damaged_history(scene: fn()) {
  with_machine(() => {
    ok("format --history 32K")
    ok("run -s setup", "mkdir oldest\nmv oldest d\nwrite form Original\n")
    ok("run -s filer", "mv d e\nmv e d\n".repeat(40))
    while history_used() < 28 * 1024 + 100 { ok("run -s job", "mv d e\nmv e d\n".repeat(20)) }
    expect not ok("sessions").contains("expired")

    // Roots that are no longer in use may have the name too.
    var image = read_file_bytes("v") else panic("it was formatted")
    for start in 0..image.size by 4096 {
      if image[start..start + 4096].contains("oldest") { image[start + 100] ^= 1 }
    }

    write_file("v", image)
    scene()
  })
}

test "a change goes ahead if the history that's due to expire is damaged" with scenarios {
  with_damaged_history(() => {
    before = read_file_bytes("v")
    undone = run_command("v undo filer")
    expect undone.exit_code == 1 and undone.stderr.ends_with(" is damaged\n")
    expect read_file_bytes("v") == before

    expect run_command("v {each("write", "rm")} form -s sec", input: "Replaced")
      == CommandResult { stderr: damage_warning }
    expect history_used() < 2 * 4096
    for session in ["setup", "filer", "job"] {
      result = run_command("v undo {session}")
      expect result.exit_code == 4 and result.stdout.contains("INCOMPLETE: 0 reversed")
    }

    ok("write form -s sec", "Again")
    ok("undo sec")
    expect ok("ls") == "-\td/\n8\tform\n" and ok("cat form") == "Original"
  })
}

test "an undo's copies go ahead with a warning if the history is damaged" with scenarios {
  with_damaged_history(() => {
    // Appending displaces no block, so these still fit.
    for session in ["merge", "sec"] { ok("write form -s {session} --append", "!") }
    folder = "f".repeat(2000)
    result = run_command("v undo merge --originals {folder} -s rescue")
    expect result.exit_code == 3 and result.stderr.starts_with(damage_warning)
    expect ok("cat {folder}/form") == "Original"
  })
}

test "a script's own earlier changes are dropped with the damaged history" with scenarios {
  with_damaged_history(() => {
    expect run_command("v run -s sec", input: "mkdir a\nrm form\nmkdir b\n")
      == CommandResult { stderr: damage_warning + expiry_warning("sec", 1, 1) }
    expect run_command("v undo sec --partial").stdout
      == "sec: INCOMPLETE: 2 reversed, 0 in conflict, 1 expired\n"
  })
}

test "a change that's too large needs no room, so it leaves damaged history alone" with scenarios {
  with_damaged_history(() => {
    ok("write video -s sec", "x".repeat(40_000))
    expect run_command("v rm video -s sec") == CommandResult { stderr: expiry_warning("sec", 1, 3) }
    ok("undo job")
  })
}

test "a new limit only drops damaged history if that has to make room" with scenarios {
  with_damaged_history(() => {
    ok("limit {history_used()}")
    expect not ok("sessions").contains("expired")
    expect run_command("v limit 16K --expire") == CommandResult { stderr: damage_warning }
    expect ok("sessions").count("(incomplete)") == 3
    expect ok("sessions").ends_with("The history takes 0 of 16384 bytes.\n")
    ok("write form -s sec", "Replaced")
    ok("undo sec")
    expect ok("cat form") == "Original"
  })
}

test "whatever fails, damaged history is dropped along with a change or not at all" with scenarios {
  with_damaged_history(() => {
    check_all_or_nothing("v write form -s sec", input: "New", reads: ["v sessions", "v cat form"])
  })
}

test "a damaged image gives the right bytes or an error" (position: u16, cuts: Bool)
    with scenarios {
  with_forms(() => {
    run_faulty_job()
    var image = read_file_bytes("v") else panic("it was formatted")

    // Only the start of each block is in use.
    at = (Int(position) / 512 * 4096 + position % 512) % image.size
    if cuts { image.truncate(at) } else { image[at] ^= 0x10 }
    write_file("v", image)
    undone = run_command("v undo job")
    result = if undone.exit_code == 0 { run_command("v cat forms/trip") } else { undone }
    expect result == CommandResult { stdout: "Trip: 5 May" }
      or (result.exit_code == 1 and result.stdout == "" and result.stderr.contains("damaged"))
  })
}
