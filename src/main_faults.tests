// A command happens completely or not at all, whatever fails and whatever runs beside it.
import server/scenarios { check_all_or_nothing, check_concurrent }
import ./commands {
  run_faulty_job, save_originals, with_forms, with_removed_video, with_touched_forms,
}

const state: List<Text> = ["v ls", "v sessions", "v cat sent", "v cat forms/trip", "v undo job -n"]

table Concurrent | arguments: Str {
  undo           | "v undo job"
  rescue         | "v undo job --originals old -s rescue"
  patch          | "v write sent -s ann --at 2"
  create         | "v write forms/trip -s bo"
  read           | "v cat sent"
  limit          | "v limit 5K --expire"
  low_limit      | "v limit 5K"
}

test "two commands at once act as if one ran after the other" (
  first: Concurrent,
  second: Concurrent,
) with scenarios {
  with_forms(() => {
    run_faulty_job()
    check_concurrent(
      first.arguments,
      second.arguments,
      reads: state,
      first_input: "one",
      second_input: "two",
    )
  })
}

test "whatever fails, an undo happens completely or not at all" with scenarios {
  with_forms(() => {
    run_faulty_job()
    check_all_or_nothing("v undo job", reads: state)
  })
}

test "whatever fails, a script that reuses blocks and expires history is all or nothing"
    with scenarios {
  with_forms("10K", () => {
    run_faulty_job()
    steps = "write sent {"x".repeat(9000)}\n" + "append sent y\n".repeat(60)
    check_all_or_nothing("v run -s ann", input: steps, reads: state)
  })
}

test "whatever fails, an undo and its copies happen together or not at all" with scenarios {
  with_touched_forms(() => {
    reads: List<Text> = ["v ls", "v sessions", "v cat forms/bus", "v cat old/forms/trip"]
    check_all_or_nothing(save_originals, reads: reads)
  })
}

test "whatever fails, the limit is set completely or not at all" with scenarios {
  with_forms(() => {
    run_faulty_job()
    check_all_or_nothing("v limit {each("2M", "5K --expire")}", reads: state)
  })
}

test "whatever fails, a limit that rewrites the log is set completely or not at all"
    with scenarios {
  with_removed_video(() => check_all_or_nothing("v limit 16K --expire", reads: state))
}

test "whatever fails, a volume is formatted completely or not at all" with scenarios {
  with_forms(() => check_all_or_nothing("w format", reads: ["w sessions"]))
}
