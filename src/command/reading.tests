// How the lines of a file of baskets are read.
import server/scenarios { run_command, write_file }
import ./tool { printing, with_tool }

test "it reads a spreadsheet's export" with scenarios {
  with_tool(() => {
    write_file("export", "\u{feff}süt 1,5 L;un\r\nun;süt 1,5 L\r\ntuz;\r\n;\r\n")
    expect run_command("export -c 2 -s semicolon")
      == printing(["süt 1,5 L\tun\t2\t1.50", "un\tsüt 1,5 L\t2\t1.50"])
  })
}

test "tabs may separate the names, and a line with none isn't a basket" with scenarios {
  with_tool(() => {
    write_file("baskets", "çay 0,5 kg\tkahve\tkahve\nçay 0,5 kg\nçay 0,5 kg\t\n\t\nkahve\n\tkahve")
    expect run_command("baskets -c 1 --all -s tab")
      == printing(["kahve\tçay 0,5 kg\t1\t0.56", "çay 0,5 kg\tkahve\t1\t0.56"])
  })
}

test "spaces may separate the names, and numbers are names like any other" with scenarios {
  with_tool(() => {
    write_file("baskets", "9 10  100\n 100 10 9 9 \n9\n7\n")
    expect run_command("baskets -c 2 -s space") == printing([
      "10\t100\t2\t2.00",
      "10\t9\t2\t1.33",
      "100\t10\t2\t2.00",
      "100\t9\t2\t1.33",
      "9\t10\t2\t1.33",
      "9\t100\t2\t1.33",
    ])
  })
}

test "exports that were joined are counted as one file" with scenarios {
  with_tool(() => {
    write_file("joined", "\u{feff}çay,simit\r\nekmek\r\n".repeat(2))
    expect run_command("joined -c 2") == printing(["simit\tçay\t2\t2.00", "çay\tsimit\t2\t2.00"])
  })
}

test "a carriage return before a line's first name or after its last is ignored" with scenarios {
  with_tool(() => {
    write_file("baskets", "çay,simit,\r,\r\r\n\r,çay, simit \r\n\r\r\n\run,\r")
    expect run_command("baskets -c 2") == printing(["simit\tçay\t2\t1.50", "çay\tsimit\t2\t1.50"])
  })
}
