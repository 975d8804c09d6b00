// Input that's refused, and which fault is reported if there are several.
import server/scenarios { run_command, write_file }
import ./tool { failing, no_pairs, none_bought, printing, with_tool, write_tea_shop }

const control = "a product's name has a control character, such as a tab"
const quoted = "names can't be quoted, so use a --separator that none of them contains"
const stray_return = "a carriage return is between two names, but only a line feed ends a line"

test "a bad line or a missing file prints nothing but the error" with scenarios {
  with_tool(() => {
    write_file("tabs", "a,b\n\na\tb\n")
    expect run_command("tabs") == failing(1, "tabs:3: {control}")
    expect run_command("x") == failing(2, "x: no such file or folder")
  })
}

test "old Mac line endings are refused, in the baskets or in a list" with scenarios {
  with_tool(() => {
    write_file("baskets", "ekmek,tuz\r\n\nçay,simit,\rçay,simit,\run,\r")
    expect run_command("baskets -c 1 --all") == failing(1, "baskets:3: {stray_return}")
    write_file("baskets", "çay,simit\nçay,simit\nun\n")
    write_file("stock", "çay,içecek\r\nsimit\r,fırın\r\n")
    expect run_command("baskets -c 2 --products stock") == failing(1, "stock:2: {stray_return}")
  })
}

test "a stray carriage return is reported after its line's other faults, and ahead of later ones"
    with scenarios {
  with_tool(() => {
    write_file("baskets", "çay,simit\nçay,\rsimit,\"un\n")
    expect run_command("baskets -c 1") == failing(1, "baskets:2: {quoted}")
    write_file("baskets", "çay,simit\nçay,\rsimit\n\"un\n")
    expect run_command("baskets -c 1") == failing(1, "baskets:2: {stray_return}")
    write_file("baskets", "çay,simit\nun\n")
    write_file("stock", "çay,içecek,\rsimit,fırın,\r")
    expect run_command("baskets -c 1 --products stock")
      == failing(1, "stock:1: a line can only have a product and its category")
  })
}

test "a list's first bad line is reported, before the baskets are opened" with scenarios {
  with_tool(() => {
    write_tea_shop()
    write_file("stock", "simit,fırın\n\nçay,içecek\nsimit\nlimon,meyve,sebze\n")
    for baskets in ["baskets", "missing"] {
      expect run_command("{baskets} -c 2 --products stock")
        == failing(1, "stock:4: the product's category isn't the same as on an earlier line")
      expect run_command("{baskets} --products x") == failing(2, "x: no such file or folder")
    }
  })
}

test "a list with no names is refused, ahead of any fault in the baskets" with scenarios {
  with_tool(() => {
    write_file("stock", each("", "\u{feff}\r\n , \n"))
    write_file("quoted", "çay,\"simit\n")
    write_file("empty", "")
    for baskets in ["in", "quoted", "empty", "missing"] {
      expect run_command("{baskets} -c 2 --products stock") == failing(1, "stock: no products")
    }
  })
}

test "a bad line is reported ahead of a wrong separator" with scenarios {
  with_tool(() => {
    write_file("baskets", "{each("çay;simit", "çay,simit")}\nun\tmaya\n")
    write_file("stock", "kahve\n")
    expect run_command("baskets --products stock") == failing(1, "baskets:2: {control}")
  })
}

test "a file in which no basket has two different products is refused" with scenarios {
  with_tool(() => {
    write_file("baskets", each("çay;simit\nçay;simit\nun,un\n", "çay;simit\nçay;simit\nun", ""))
    write_file("stock", "kahve\n")
    for options in ["-c 2", "--all", "-m 1K", "--products stock"] {
      expect run_command("baskets {options}") == failing(1, "baskets: {no_pairs}")
    }
  })
}

test "a list is refused unless one of its products was bought, however seldom" with scenarios {
  with_tool(() => {
    write_file("baskets", "çay,simit\nçay,simit\nun\n")
    write_file("stock", "simit;fırın\nkahve,çay\n")
    expect run_command("baskets -c 2 -m 1K --products stock") == failing(1, "stock: {none_bought}")
    write_file("stock", "kahve\nun,bakliyat\n")
    expect run_command("baskets -c 2 --products stock") == printing([])
  })
}
