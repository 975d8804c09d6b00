// A file that changes during a run never gives wrong counts.
import sim
import tasks
import server/scenarios { main_host, run_command, write_file }
import ./tool { printing, with_tool }

test "a file that's rewritten at any moment gives one version's answer, or an error"
    with scenarios {
  with_tool(() => {
    write_file("baskets", "a,b\nc\n")
    operation = each(1..=12)
    (outcome, rewrite) = sim.pause_at_file_operation(
      operation,
      1m,
      () => run_command("baskets -c 1"),
      _ => {
        _ = tasks.sleep(1s)  // A file's time goes up in steps.
        write_file("baskets", "a,c\nb\n")
      },
    )

    if operation == 12 { expect rewrite is none }  // So no operation was left out.
    if rewrite is none {
      expect outcome == printing(["a\tb\t1\t2.00", "b\ta\t1\t2.00"])
    } else if outcome.exit_code == 0 {
      expect outcome == printing(["a\tc\t1\t2.00", "c\ta\t1\t2.00"])
    } else {
      expect outcome.exit_code == 2 and outcome.stderr.contains("changed")
      expect printing([]).stdout.starts_with(outcome.stdout)
    }
  })
}

// The system doesn't record every write. One through a memory mapping may move none of the times.
test "a rewrite that leaves no trace never gives a mix of both versions" with scenarios {
  a_block = " ".repeat(1 << 17)
  with_tool(() => {
    write_file("baskets", "a,b\n{a_block}\na,b\nc\n")
    operation = each(1..=16)
    (outcome, rewrite) = sim.pause_at_file_operation(
      operation,
      1m,
      () => run_command("baskets -c 1"),
      _ => main_host().edit_disk(disk => {
        disk.files["baskets"] = "a,c\n{a_block}\na,c\nb\n".into_bytes()
      }),
    )

    if operation == 16 { expect rewrite is none and outcome.exit_code == 0 }
    if outcome.exit_code == 0 {
      expect outcome == printing(["a\tb\t2\t1.50", "b\ta\t2\t1.50"])
        or outcome == printing(["a\tc\t2\t1.50", "c\ta\t2\t1.50"])
    } else {
      expect outcome.exit_code == 2 and outcome.stderr.contains("changed")
      expect printing([]).stdout.starts_with(outcome.stdout)
    }
  })
}
