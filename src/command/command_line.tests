// Options that are refused or repeated.
import server/scenarios { run_command, write_file }
import ./tool { printing, with_tool, write_tea_shop }

fn expect_refused(options: Str, named: Str) {
  outcome = run_command("in {options}")
  expect outcome.exit_code == 2 and outcome.stdout == ""
  expect outcome.stderr.lines()[0].contains(named)
}

test "a bad option is refused" with scenarios {
  with_tool(() => {
    for options in ["", "in -c 0", "in -m 64", "in -m lots", "in -m 257T", "in -s colon"] {
      outcome = run_command(options)
      expect outcome.exit_code == 2 and outcome.stdout == ""
    }

    expect run_command("--help").stdout.contains("usage")
  })
}

test "a bad value for a shortlist is refused, by its option's name" with scenarios {
  with_tool(() => {
    expect_refused("--lift-above 0.99", "--lift-above")
    for value in ["-1", "11", "1.5"] { expect_refused("--margin {value}", "--margin") }
    for value in ["-1", "0", "1.5"] { expect_refused("--top {value}", "--top") }
    expect_refused("--products in --per-category 0", "--per-category")
    expect_refused("--per-category 1", "--per-category needs --products")
  })
}

test "--all is refused with any option of a shortlist, even at its default" with scenarios {
  with_tool(() => {
    for option in ["--top 3", "--per-category 1", "--products in", "--lift-above 1", "--margin 0"] {
      expect_refused("--all {option}", "--all")
    }
  })
}

test "--offer is refused without a name, or with --all" with scenarios {
  with_tool(() => {
    expect_refused("--top 1 --offer ''", "--offer")
    expect_refused("--offer --stats", "--offer")
    expect_refused("--all --offer limon", "--offer")
  })
}

test "a second --offer replaces the first" with scenarios {
  with_tool(() => {
    write_tea_shop()
    expect run_command("baskets -c 2 --top 1 --offer limon --offer simit")
      == run_command("baskets -c 2 --top 1 --offer simit")
  })
}

test "a second --products replaces the first" with scenarios {
  with_tool(() => {
    write_file("baskets", "çay,simit\nçay,simit\nun\n")
    write_file("old", "çay\n")
    write_file("stock", "simit\n")
    expect run_command("baskets -c 2 --products old --products stock")
      == printing(["çay\tsimit\t2\t1.50"])
  })
}
