// Tests a file that changes while it's checked. test/changing.sh does so on a real disk.
import io
import sim
import tasks
import server/scenarios { CommandResult, main_host, write_file }
import ../main { run_check, with_tool }

const trace_changed = CommandResult {
  exit_code: 2,
  stderr: "liftheap: the trace changed while it was being checked; check a copy\n",
}

table Meddling | changes_bytes: Bool {
  overwrite    | true
  cut          | true
  add_to       | true
  rename       | false
  rename_over  | false
  remove       | false
}

fn meddle(meddling: Meddling, other: [u8]) {
  match meddling {
    :overwrite => io.open_to_write("trace").write_at(0, other)
    :cut => io.open_to_write("trace").resize(other.size / 2)
    :add_to => io.open_to_write("trace").add("free 1\n")
    :rename => io.rename("trace", "elsewhere")
    :rename_over => io.save("trace", other)
    :remove => io.remove("trace")
  }
}

test "whenever a file is changed, it gets one version's report or is refused" with scenarios {
  set_time_limit(120s)

  // Each version takes several reads, and has a fault where the other has none.
  (filler, ending) = ("# {"-".repeat(9000)}\n", each("", "stop\n"))
  first = "alloc 1 8 a\nwrite 1 0 8\n{filler}write 1 1 8\n{ending}"
  second = "alloc 1 8 a\nwrite 1 1 8\n{filler}write 1 0 8\n{ending}"
  meddling = each(Meddling.all)
  with_tool(() => {
    write_file("trace", first)
    as_it_was = run_check("trace")
    var results = List<CommandResult>(), as_it_became = as_it_was
    loop {
      write_file("trace", first)
      _ = tasks.sleep(1s)
      (result, meddled) = sim.pause_at_file_operation(
        results.size + 1,
        1m,
        () => run_check("trace"),
        _ => main_host().run_function(() => meddle(meddling, second)),
      )
      if meddled is none { break }

      results.push(result)
      as_it_became = run_check("trace")
    }

    // The earliest changes come before the check has looked at the file.
    results.dedup()
    expect results == [as_it_became, if meddling.changes_bytes { trace_changed } else { as_it_was }]
  })
}
