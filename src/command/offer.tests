// The offer, which comes on top of a shortlist.
import server/scenarios { run_command, write_file }
import ./tool { printing, with_tool, write_tea_shop }

test "--top never cuts the offer, however far down it comes" with scenarios {
  with_tool(() => {
    write_tea_shop()
    expect run_command("baskets -c 2 --top 1 --offer limon") == printing([
      "limon\tçay\t2\t1.25",
      "poğaça\tsigara\t2\t10.00",
      "sigara\tpoğaça\t2\t10.00",
      "simit\tşeker\t3\t5.00",
      "çay\tsimit\t3\t2.50",
      "çay\tlimon\t2\t1.25",
      "şeker\tsimit\t3\t5.00",
    ])
    expect run_command("baskets -c 2 --top 1 --offer limon --stats").stderr
      == run_command("baskets -c 2 --stats").stderr
  })
}

test "the offer uses no place, among the top or in its category" with scenarios {
  with_tool(() => {
    write_tea_shop()
    write_file("stock", "simit,fırın\npoğaça,fırın\nçay,içecek\nşeker\n")
    options = "--top 1 --per-category 1 --offer simit --products stock"
    expect run_command("baskets -c 2 {options}") == printing([
      "limon\tçay\t2\t1.25",
      "poğaça\tçay\t2\t2.50",
      "sigara\tpoğaça\t2\t10.00",
      "simit\tşeker\t3\t5.00",
      "çay\tsimit\t3\t2.50",
      "çay\tpoğaça\t2\t2.50",
      "şeker\tsimit\t3\t5.00",
      "şeker\tçay\t3\t1.88",
    ])
  })
}

test "a full category never cuts the offer" with scenarios {
  with_tool(() => {
    write_tea_shop()
    write_file("stock", "simit,fırın\npoğaça,fırın\nçay,içecek\nşeker\nlimon\n")
    options = "--top 2 --per-category 1 --offer poğaça --products stock"
    expect run_command("baskets -c 2 {options}") == printing([
      "limon\tçay\t2\t1.25",
      "poğaça\tçay\t2\t2.50",
      "sigara\tpoğaça\t2\t10.00",
      "sigara\tçay\t2\t2.50",
      "simit\tşeker\t3\t5.00",
      "simit\tçay\t3\t2.50",
      "çay\tsimit\t3\t2.50",
      "çay\tpoğaça\t2\t2.50",
      "çay\tşeker\t3\t1.88",
      "şeker\tsimit\t3\t5.00",
      "şeker\tçay\t3\t1.88",
    ])
  })
}

test "an offer that isn't in --products has sold out" with scenarios {
  with_tool(() => {
    write_tea_shop()
    write_file("stock", "simit\nçay\n")
    options = "--top 1 --offer limon --products stock"
    expect run_command("baskets -c 2 {options}") == printing([
      "limon\tçay\t2\t1.25",
      "poğaça\tçay\t2\t2.50",
      "sigara\tçay\t2\t2.50",
      "simit\tçay\t3\t2.50",
      "çay\tsimit\t3\t2.50",
      "şeker\tsimit\t3\t5.00",
    ])
  })
}

test "--lift-above and --margin don't apply to the offer, but the minimum count does"
    with scenarios {
  with_tool(() => {
    pairs = "çay;simit\n".repeat(9) + "çay;süt 1,5 L\n".repeat(2) + "kakao;süt 1,5 L\n"
    write_file("baskets", pairs + "ekmek\n".repeat(28))
    options = "--lift-above 2.42 --margin 1 --offer 'süt 1,5 L'"
    expect run_command("baskets -c 2 -m 1K --separator semicolon {options}")
      == printing(["simit\tçay\t9\t3.64", "çay\tsimit\t9\t3.64", "çay\tsüt 1,5 L\t2\t2.42"])
  })
}

// Tea's lift is 1.5 with simit, 1 with olives and 0.75 with cheese. The bag's is always 1.
test "the offer is only shown where it beats its popularity" with scenarios {
  with_tool(() => {
    expect run_command("in -c 1 --lift-above 9 --offer çay") == printing(["simit\tçay\t3\t1.50"])
    expect run_command("in -c 1 --lift-above 9 --offer poşet") == printing([])
    expect run_command("in -c 1 --offer çay") == run_command("in -c 1")
  })
}

test "an offer that nobody bought changes nothing" with scenarios {
  with_tool(() => {
    write_tea_shop()
    expect run_command("baskets -c 2 --lift-above 2.5 --offer Limon") == printing([
      "poğaça\tsigara\t2\t10.00",
      "sigara\tpoğaça\t2\t10.00",
      "simit\tşeker\t3\t5.00",
      "şeker\tsimit\t3\t5.00",
    ])
  })
}

test "the offer's name is compared just as it's given" with scenarios {
  with_tool(() => {
    write_tea_shop()
    for name in ["Limon", " limon", "limon ", " ", "limo", "limonata", "limon,şeker", "\"limon\""] {
      expect run_command("baskets -c 2 --top 1 --offer '{name}'")
        == run_command("baskets -c 2 --top 1")
    }

    write_file("baskets", "a,-x,-y\nb\n")
    expect run_command("baskets -c 1 --top 1 --offer=-y").stdout.contains("a\t-y\t1\t2.00\n")
  })
}
