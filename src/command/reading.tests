// How the lines of a file of baskets are read.
import server/scenarios { run_command, write_file }
import ./tool { printing, with_tool }

test "it reads a spreadsheet's export" with scenarios {
  with_tool(() => {
    write_file("export", "\u{feff}süt 1,5 L;un\r\nun;süt 1,5 L\r\ntuz;\r\n;\r\n")
    expect run_command("export -c 2 -s semicolon")
      == printing(["süt 1,5 L\tun\t2\t1.50", "un\tsüt 1,5 L\t2\t1.50"])
  })
}

test "exports that were joined are counted as one file" with scenarios {
  with_tool(() => {
    write_file("joined", "\u{feff}çay,simit\r\nekmek\r\n".repeat(2))
    expect run_command("joined -c 2") == printing(["simit\tçay\t2\t2.00", "çay\tsimit\t2\t2.00"])
  })
}

test "a carriage return before a line's first name or after its last is ignored" with scenarios {
  with_tool(() => {
    write_file("baskets", "çay,simit,\r,\r\r\n\r,çay, simit \r\n\r\r\n\run,\r")
    expect run_command("baskets -c 2") == printing(["simit\tçay\t2\t1.50", "çay\tsimit\t2\t1.50"])
  })
}
