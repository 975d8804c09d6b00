// The options that cut a product's companions down to a shortlist.
import server/scenarios { run_command, write_file }
import ./tool { printing, with_tool, write_tea_shop }

test "--top prints each product's best companions" with scenarios {
  with_tool(() => {
    write_tea_shop()
    expect run_command("baskets -c 2 --top 2") == printing([
      "limon\tçay\t2\t1.25",
      "poğaça\tsigara\t2\t10.00",
      "poğaça\tçay\t2\t2.50",
      "sigara\tpoğaça\t2\t10.00",
      "sigara\tçay\t2\t2.50",
      "simit\tşeker\t3\t5.00",
      "simit\tçay\t3\t2.50",
      "çay\tsimit\t3\t2.50",
      "çay\tpoğaça\t2\t2.50",
      "şeker\tsimit\t3\t5.00",
      "şeker\tçay\t3\t1.88",
    ])
    expect run_command("baskets -c 2 --top 9223372036854775807") == run_command("baskets -c 2")
  })
}

test "--lift-above leaves out a lift that only equals it" with scenarios {
  with_tool(() => {
    write_tea_shop()
    expect run_command("baskets -c 2 --lift-above 2.5") == printing([
      "poğaça\tsigara\t2\t10.00",
      "sigara\tpoğaça\t2\t10.00",
      "simit\tşeker\t3\t5.00",
      "şeker\tsimit\t3\t5.00",
    ])
  })
}

test "--margin leaves out what may be luck, and prints the real counts" with scenarios {
  with_tool(() => {
    pairs = "çay,simit\n".repeat(9) + "un,maya\n".repeat(8) + "havyar,trüf\n"
    write_file("baskets", pairs + "ekmek\n".repeat(9))
    expect run_command("baskets -c 1 --lift-above 2 --margin 1") == printing([
      "maya\tun\t8\t3.38",
      "un\tmaya\t8\t3.38",
    ])
  })
}

test "a product that isn't in --products still counts and gets companions, but uses no place"
    with scenarios {
  with_tool(() => {
    write_tea_shop()
    write_file("stock", "şeker\nkahve\n")
    expect run_command("baskets -c 2 --products stock --top 1")
      == printing(["simit\tşeker\t3\t5.00", "çay\tşeker\t3\t1.88"])
    expect run_command("baskets -c 2 --products stock --top 1 --margin 1 --stats").stderr
      == run_command("baskets -c 2 --stats").stderr
  })
}

test "a full category leaves its places to the next companions" with scenarios {
  with_tool(() => {
    write_tea_shop()
    bakery = "\u{feff}simit,fırın\r\n poğaça , fırın\r\n\r\n"
    write_file("stock", bakery + "şeker\r\nlimon,\r\nçay,çay\r\nkahve,çay\r\nsimit,fırın")
    expect run_command("baskets -c 2 --products stock --per-category 1 --top 3") == printing([
      "limon\tçay\t2\t1.25",
      "poğaça\tçay\t2\t2.50",
      "sigara\tpoğaça\t2\t10.00",
      "sigara\tçay\t2\t2.50",
      "simit\tşeker\t3\t5.00",
      "simit\tçay\t3\t2.50",
      "çay\tsimit\t3\t2.50",
      "çay\tşeker\t3\t1.88",
      "çay\tlimon\t2\t1.25",
      "şeker\tsimit\t3\t5.00",
      "şeker\tçay\t3\t1.88",
    ])
  })
}

// Açma has tea's highest lift, but fails the margin.
test "neither the product nor a companion that fails the lift uses a category's place"
    with scenarios {
  with_tool(() => {
    with_tea =
      "çay;açma\n".repeat(2) + "çay;simit\n".repeat(9) + "çay;poğaça;şeker 0,5 kg\n".repeat(9)
    alone = "simit\n" + "poğaça\n".repeat(3) + "şeker 0,5 kg\n".repeat(6) + "ekmek\n".repeat(30)
    write_file("baskets", with_tea + alone)
    breakfast = "açma;kahvaltı\nsimit;kahvaltı\npoğaça;kahvaltı\nçay;kahvaltı\n"
    write_file("stock", breakfast + "şeker 0,5 kg;şeker\n")
    options = "--margin 1 --products stock --per-category 1 --top 2"
    expect run_command("baskets -c 2 -s semicolon -m 1K {options}") == printing([
      "poğaça\tşeker 0,5 kg\t9\t3.00",
      "poğaça\tçay\t9\t2.25",
      "simit\tçay\t9\t2.70",
      "çay\tsimit\t9\t2.70",
      "çay\tşeker 0,5 kg\t9\t1.80",
      "şeker 0,5 kg\tpoğaça\t9\t3.00",
    ])
  })
}
