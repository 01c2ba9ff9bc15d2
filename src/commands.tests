// Helpers for the tests that run the real commands, on a simulated machine whose volume is `v`.
import server/scenarios { CommandResult, run_command }
import ./main

// Runs a command on the volume v, expects it to succeed, and returns what it printed.
pub fn ok(command: Str, input: Str = "") -> ignorable Text {
  result = run_command("v {command}", input: input)
  expect (result.exit_code, result.stderr) == (0, "")
  result.stdout
}

// The number of bytes that the history takes, as `sessions` gives it.
pub fn history_used() -> Int {
  number_before(ok("sessions"), " of ") else panic("it's listed")
}

pub fn number_before(line: Str, suffix: Str) -> Int? {
  (before, some(_)) = line.cut_text(suffix) else return none
  (try before.words().last()).to_int()
}

pub fn refused(message: Str) -> CommandResult {
  CommandResult { exit_code: 1, stderr: "undofs: {message}\n" }
}

// What a command prints if `count` of its own changes have expired, up to the one numbered `last`.
pub fn expiry_warning(session: Str, count: Int, last: Int) -> Text {
  "undofs: warning: the history couldn't keep {count} of this command's changes, "
    + "so {session}'s changes up to #{last} can't be undone\n"
}

pub const damage_warning =
  "undofs: warning: the history is damaged, so every session's earlier changes have expired\n"

pub const partial_hint =
  "undofs: some of the session's changes have expired; --partial goes ahead, and may lose data\n"

// Starts a machine that has no volume yet.
pub fn with_machine(scene: fn()) { scenarios.run(main.main, autostart: false, scene) }

pub fn with_forms(history: Str = "1M", scene: fn()) {
  with_machine(() => {
    ok("format --history {history}")
    ok("mkdir forms -s setup")
    ok("write forms/trip -s setup", "Trip: 5 May")
    ok("write forms/lunch -s setup", "Lunch")
    scene()
  })
}

pub fn run_faulty_job() {
  ok("write forms/trip -s job", "Dear NAME, hello")
  ok("mv forms/trip sent -s job")
  ok("rm forms/lunch -s job")
}

// The job's changes are older than the removal of a file that takes four blocks.
pub fn with_removed_video(scene: fn()) {
  with_forms(() => {
    ok("write video -s setup", "x".repeat(13_000))
    run_faulty_job()
    ok("run -s cleaner", "mkdir bin\nrm video\n" + "mv bin tray\nmv tray bin\n".repeat(25))
    scene()
  })
}

// The job wrecks four forms, and the secretary then works on three of them.
pub fn with_touched_forms(scene: fn()) {
  with_machine(() => {
    ok("format")
    ok(
      "run -s setup",
      """
        mkdir forms
        write forms/trip 'Trip on 5 May'
        write forms/lunch 'Lunch order'
        write forms/fees 'Fee: 10 pounds'
        write forms/bus 'Bus list'
        """,
    )
    ok(
      "run -s job",
      """
        write forms/trip 'Dear NAME'
        write tmp 'Dear NAME'
        mv tmp forms/lunch
        patch forms/fees 5 99
        write forms/bus 'Dear NAME'
        """,
    )
    ok(
      "run -s sec",
      """
        write forms/trip 'Trip on 9 May, by coach'
        append forms/lunch '!'
        patch forms/fees 5 12
        truncate forms/fees 10
        """,
    )
    scene()
  })
}

pub const save_originals = "v undo job --originals old -s rescue"
