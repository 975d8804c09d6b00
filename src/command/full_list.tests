// What a run with no shortlist prints.
import server/scenarios { run_command, start_command, write_file }
import ./tool { printing, with_tool }

// The bag is in every basket, and tea is with olives just as often as chance predicts.
test "it suggests the frequent pairs that beat chance" with scenarios {
  with_tool(() => {
    expect run_command("in --min-count 2") == printing([
      "beyaz peynir\tzeytin\t2\t2.00",
      "simit\tçay\t3\t1.50",
      "zeytin\tbeyaz peynir\t2\t2.00",
      "çay\tsimit\t3\t1.50",
    ])
    expect run_command("in -c 3") == printing(["simit\tçay\t3\t1.50", "çay\tsimit\t3\t1.50"])
    expect run_command("in -c 4") == printing([])
    expect run_command("in -c 9223372036854775807 -m 256T") == printing([])
  })
}

test "the minimum count is 10 by default" with scenarios {
  with_tool(() => {
    write_file("baskets", "çay,simit\n".repeat(10) + "un,maya\n".repeat(9))
    expect run_command("baskets") == printing(["simit\tçay\t10\t1.90", "çay\tsimit\t10\t1.90"])
  })
}

test "a lift that's only just above 1 is suggested, although it shows as 1.00" with scenarios {
  with_tool(() => {
    write_file("baskets", "un,su\n".repeat(201) + "tuz\n")
    expect run_command("baskets") == printing(["su\tun\t201\t1.00", "un\tsu\t201\t1.00"])
  })
}

test "--all prints the frequent pairs that don't beat chance too" with scenarios {
  with_tool(() => {
    expect run_command("in -c 4 --all") == printing(["poşet\tçay\t4\t1.00", "çay\tpoşet\t4\t1.00"])
  })
}

test "--stats says what each pass found" with scenarios {
  with_tool(() => {
    expect run_command("in -c 3 --stats").stderr.lines() == [
      "pass 1: 6 baskets, 4 of 6 products frequent, 4 of 1600 buckets busy",
      "pass 2: products 1 to 4, 4 of 4 surviving pairs frequent",
    ]
  })
}

test "a reader that goes away ends the tool with 141" with scenarios {
  with_tool(() => {
    process = start_command("in")
    process.close_output()
    expect process.wait_for_exit(1m) == 141
  })
}
