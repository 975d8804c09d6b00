// These tests run the real main on a simulated machine.
import random
import sim
import tasks
import server/scenarios { CommandResult, main_host, run_command, start_command, write_file }
import ./model

const breakfasts = """
  çay,simit,poşet
  simit,çay,çay,poşet
  çay,simit,zeytin,poşet
  zeytin,beyaz peynir,poşet
  beyaz peynir,zeytin,çay,poşet
  ekmek,poşet
  """

const blank = ascii_set(" \t\r")
const blank_or_comma = ascii_set(" \t\r,")

fn with_tool(scene: fn()) {
  scenarios.run(main, autostart: false, files: [("in", breakfasts)], scene)
}

fn printing(lines: [Str]) -> CommandResult {
  var stdout = "product\tcompanion\ttogether\tlift\n"
  for line in lines { stdout.add("{line}\n") }
  CommandResult { stdout }
}

fn failing(exit_code: Int, message: Str) -> CommandResult {
  CommandResult { exit_code, stderr: "bought-together: {message}\n" }
}

// The bag is in every basket, and tea is with olives just as often as chance predicts.
test "it suggests the frequent pairs that beat chance" with scenarios {
  with_tool(() => {
    expect run_command("in --min-count 2") == printing([
      "beyaz peynir\tzeytin\t2\t2.00",
      "simit\tçay\t3\t1.50",
      "zeytin\tbeyaz peynir\t2\t2.00",
      "çay\tsimit\t3\t1.50",
    ])
    expect run_command("in -c 3") == printing(["simit\tçay\t3\t1.50", "çay\tsimit\t3\t1.50"])
    expect run_command("in -c 4") == printing([])
    expect run_command("in -c 9223372036854775807 -m 256T") == printing([])
  })
}

test "--all prints the frequent pairs that don't beat chance too" with scenarios {
  with_tool(() => {
    expect run_command("in -c 4 --all") == printing(["poşet\tçay\t4\t1.00", "çay\tpoşet\t4\t1.00"])
  })
}

test "--stats says what each pass found" with scenarios {
  with_tool(() => {
    expect run_command("in -c 3 --stats").stderr.lines() == [
      "pass 1: 6 baskets, 4 of 6 products frequent, 4 of 1600 buckets busy",
      "pass 2: products 1 to 4, 4 of 4 surviving pairs frequent",
    ]
  })
}

test "it reads a spreadsheet's export" with scenarios {
  with_tool(() => {
    write_file("export", "\u{feff}süt 1,5 L;un\r\nun;süt 1,5 L\r\ntuz;\r\n;\r\n")
    expect run_command("export -c 2 -s semicolon")
      == printing(["süt 1,5 L\tun\t2\t1.50", "un\tsüt 1,5 L\t2\t1.50"])
  })
}

const no_pairs = "no basket has two different products, so check --separator"
const none_bought = "none of its products is in any basket, so check --separator"

test "a file in which no basket has two different products is refused" with scenarios {
  with_tool(() => {
    write_file("baskets", each("çay;simit\nçay;simit\nun,un\n", "çay;simit\nçay;simit\nun", ""))
    write_file("stock", "kahve\n")
    for options in ["-c 2", "--all", "-m 1K", "--products stock"] {
      expect run_command("baskets {options}") == failing(1, "baskets: {no_pairs}")
    }
  })
}

test "a list is refused unless one of its products was bought, however seldom" with scenarios {
  with_tool(() => {
    write_file("baskets", "çay,simit\nçay,simit\nun\n")
    write_file("stock", "simit;fırın\nkahve,çay\n")
    expect run_command("baskets -c 2 -m 1K --products stock") == failing(1, "stock: {none_bought}")
    write_file("stock", "kahve\nun,bakliyat\n")
    expect run_command("baskets -c 2 --products stock") == printing([])
  })
}

test "a bad line is reported ahead of a wrong separator" with scenarios {
  with_tool(() => {
    write_file("baskets", "{each("çay;simit", "çay,simit")}\nun\tmaya\n")
    write_file("stock", "kahve\n")
    expect run_command("baskets --products stock")
      == failing(1, "baskets:2: a product's name has a control character, such as a tab")
  })
}

test "exports that were joined are counted as one file" with scenarios {
  with_tool(() => {
    write_file("joined", "\u{feff}çay,simit\r\nekmek\r\n".repeat(2))
    expect run_command("joined -c 2") == printing(["simit\tçay\t2\t2.00", "çay\tsimit\t2\t2.00"])
  })
}

test "a bad line or a missing file prints nothing but the error" with scenarios {
  with_tool(() => {
    write_file("tabs", "a,b\n\na\tb\n")
    expect run_command("tabs")
      == failing(1, "tabs:3: a product's name has a control character, such as a tab")
    expect run_command("x") == failing(2, "x: no such file or folder")
  })
}

const stray_return = "a carriage return is between two names, but only a line feed ends a line"

test "old Mac line endings are refused, in the baskets or in a list" with scenarios {
  with_tool(() => {
    write_file("baskets", "ekmek,tuz\r\n\nçay,simit,\rçay,simit,\run,\r")
    expect run_command("baskets -c 1 --all") == failing(1, "baskets:3: {stray_return}")
    write_file("baskets", "çay,simit\nçay,simit\nun\n")
    write_file("stock", "çay,içecek\r\nsimit\r,fırın\r\n")
    expect run_command("baskets -c 2 --products stock") == failing(1, "stock:2: {stray_return}")
  })
}

test "a carriage return before a line's first name or after its last is ignored" with scenarios {
  with_tool(() => {
    write_file("baskets", "çay,simit,\r,\r\r\n\r,çay, simit \r\n\r\r\n\run,\r")
    expect run_command("baskets -c 2") == printing(["simit\tçay\t2\t1.50", "çay\tsimit\t2\t1.50"])
  })
}

test "a bad option is refused" with scenarios {
  with_tool(() => {
    for options in ["", "in -c 0", "in -m 64", "in -m lots", "in -m 257T", "in -s colon"] {
      outcome = run_command(options)
      expect outcome.exit_code == 2 and outcome.stdout == ""
    }

    expect run_command("--help").stdout.contains("usage")
  })
}

test "a reader that goes away ends the tool with 141" with scenarios {
  with_tool(() => {
    process = start_command("in")
    process.close_output()
    expect process.wait_for_exit(1m) == 141
  })
}

test "a file that's rewritten at any moment gives one version's answer, or an error"
    with scenarios {
  with_tool(() => {
    write_file("baskets", "a,b\nc\n")
    operation = each(1..=12)
    (outcome, rewrite) = sim.pause_at_file_operation(
      operation,
      1m,
      () => run_command("baskets -c 1"),
      _ => {
        _ = tasks.sleep(1s)  // A file's time goes up in steps.
        write_file("baskets", "a,c\nb\n")
      },
    )

    if operation == 12 { expect rewrite is none }  // So no operation was left out.
    if rewrite is none {
      expect outcome == printing(["a\tb\t1\t2.00", "b\ta\t1\t2.00"])
    } else if outcome.exit_code == 0 {
      expect outcome == printing(["a\tc\t1\t2.00", "c\ta\t1\t2.00"])
    } else {
      expect outcome.exit_code == 2 and outcome.stderr.contains("changed")
      expect printing([]).stdout.starts_with(outcome.stdout)
    }
  })
}

// The system doesn't record every write. One through a memory mapping may move none of the times.
test "a rewrite that leaves no trace never gives a mix of both versions" with scenarios {
  a_block = " ".repeat(1 << 17)
  with_tool(() => {
    write_file("baskets", "a,b\n{a_block}\na,b\nc\n")
    operation = each(1..=16)
    (outcome, rewrite) = sim.pause_at_file_operation(
      operation,
      1m,
      () => run_command("baskets -c 1"),
      _ => main_host().edit_disk(disk => {
        disk.files["baskets"] = "a,c\n{a_block}\na,c\nb\n".into_bytes()
      }),
    )

    if operation == 16 { expect rewrite is none and outcome.exit_code == 0 }
    if outcome.exit_code == 0 {
      expect outcome == printing(["a\tb\t2\t1.50", "b\ta\t2\t1.50"])
        or outcome == printing(["a\tc\t2\t1.50", "c\ta\t2\t1.50"])
    } else {
      expect outcome.exit_code == 2 and outcome.stderr.contains("changed")
      expect printing([]).stdout.starts_with(outcome.stdout)
    }
  })
}

fn write_baskets(baskets: [List<Text>]) {
  write_file("baskets", baskets.map(basket => basket.join(",")).join("\n"))
}

// What should come of these baskets in the file `baskets`, with any list in the file `stock`.
fn by_model(
  baskets: [List<Text>],
  min_count: Int,
  all: Bool,
  shortlist: model.Shortlist = model.Shortlist {},
) -> CommandResult {
  refusal = model.refusal(baskets, shortlist)
    else return CommandResult { stdout: model.expected_output(baskets, min_count, all, shortlist) }
  match refusal {
    :empty_list => failing(1, "stock: no products")
    :no_pairs => failing(1, "baskets: {no_pairs}")
    :none_bought => failing(1, "stock: {none_bought}")
  }
}

// Some products come up far more often than others, as they would in a shop.
fn random_baskets(seed: u64) -> List<List<Text>> {
  var rng = random.new(seed), baskets = List<List<Text>>()
  for _ in 0..40 {
    baskets.push(List.filled_by(rng.below(12), _ => "ürün {rng.below(1 + rng.below(30))}"))
  }

  baskets
}

test "it matches the model on a few baskets" (lines: List<List<u8>>, threshold: u8, all: Bool)
    with scenarios {
  baskets = lines.map(line => line.map(product => "ürün {product % 12}"))
  min_count = 1 + Int(threshold) % 3
  with_tool(() => {
    write_baskets(baskets)
    expect run_command("baskets -c {min_count} {if all { "--all" } else { "" }}")
      == by_model(baskets, min_count, all)
  })
}

test "it matches the model whatever the allowance" (seed: u64, extra_bytes: u16, all: Bool)
    with scenarios {
  baskets = random_baskets(seed)
  min_count = 1 + Int(seed % 3)
  memory = 1024 + Int(extra_bytes) % 8192
  with_tool(() => {
    write_baskets(baskets)
    expect run_command("baskets -c {min_count} -m {memory} {if all { "--all" } else { "" }}")
      == by_model(baskets, min_count, all)
  })
}

// There are enough products here that many aren't best sellers.
test "it matches the model in a larger shop" (seed: u64, kilobytes: u8, all: Bool) with scenarios {
  var rng = random.new(seed)
  baskets =
    List.filled_by(25, _ => List.filled_by(rng.below(45), _ => "{rng.below(1 + rng.below(150))}"))
  min_count = 1 + Int(seed % 3)
  with_tool(() => {
    write_baskets(baskets)
    expect run_command(
      "baskets -c {min_count} -m {8 + Int(kilobytes)}K {if all { "--all" } else { "" }}"
    ) == by_model(baskets, min_count, all)
  })
}

// Most baskets have just one product, perhaps repeated, and most of the list was never bought. So
// one basket or one name decides, and its products may or may not be best sellers.
test "a run succeeds just when it had a pair to count and a product to suggest" (
  seed: u64,
  kilobytes: u8,
) with scenarios {
  var rng = random.new(seed), shortlist = model.Shortlist {}
  var baskets = List.filled_by(rng.below(100), n => List.filled(1 + rng.below(3), "{n}"))
  for _ in 0..rng.below(3) {
    baskets.insert(rng.below(baskets.size + 1), List.filled_by(2, _ => "{rng.below(100)}"))
  }

  // Every category has a product's name.
  var stock = Map<Text, Text>()
  for _ in 0..rng.below(4) { stock["{rng.below(200)}"] = "{rng.below(10)}" }
  min_count = 1 + rng.below(3)
  option = ["", "--all", "--products stock", "--products stock"][rng.below(4)]
  if option == "--products stock" { shortlist.products = stock }
  with_tool(() => {
    write_baskets(baskets)
    write_file("stock", stock.map((product, category) => "{product},{category}").join("\n"))
    expect run_command("baskets -c {min_count} -m {1 + Int(kilobytes)}K {option}")
      == by_model(baskets, min_count, option == "--all", shortlist)
  })
}

test "a small allowance takes extra passes to print the same" with scenarios {
  with_tool(() => {
    write_baskets(random_baskets(1))
    roomy = run_command("baskets -c 2 --stats")
    tight = run_command("baskets -c 2 --stats -m 1K")
    expect tight.stdout == roomy.stdout and roomy.stdout.lines().size > 100
    expect roomy.stderr.lines().size == 2 and tight.stderr.lines().size > 5
  })
}

test "a damaged byte gives the right answer for what's there, or an error" (
  position: u16,
  new_byte: u8,
) with scenarios {
  var input = copy breakfasts.bytes
  input[Int(position) % input.size] = new_byte
  with_tool(() => {
    write_file("damaged", input)
    outcome = run_command("damaged -c 1")
    baskets = input.utf8_lossy().split('\n').map(line => {
      line.split(',').map(name => "{name.trim_chars(blank)}").filter(name => not name.is_empty())
    })

    is_damaged = input.utf8() is none or baskets.flatten().any(name => {
      name.starts_with("\"") or name.chars.any(c => c is '\u{0}'..='\u{1f}' | '\u{7f}'..='\u{9f}')
    })

    joins_lines =
      input.utf8_lossy().split('\n').any(line => { line.trim_chars(blank_or_comma).contains("\r") })

    if is_damaged or joins_lines {
      expect outcome.exit_code == 1 and outcome.stdout == ""
    } else {
      expect outcome == CommandResult { stdout: model.expected_output(baskets, 1, false) }
    }
  })
}

// Returns up to two of the things that may stand around a name, apart from a carriage return.
fn padding(separator: Str, edit rng: random.Rng) -> Text {
  List.filled_by(rng.below(3), _ => "{[" ", "\t", "\u{feff}", separator][rng.below(4)]}").join("")
}

// Each record is what someone meant as a line. It may end in any way, so several may share a line.
test "records are read apart however they end, or else the first line that joins two is refused" (
  seed: u64,
  is_list: Bool,
) with scenarios {
  var rng = random.new(seed)
  option = Separator.all[rng.below(4)]
  separator = "{Char(option.byte)}"
  var records: List<List<Text>> = [["çay", "simit"]], text = "çay{separator}simit\n"

  // The rest may be in a block that the sample doesn't read.
  if rng.below(8) == 0 { text.add(" ".repeat(1 << 17)) }
  var line = 2, line_has_names = false, bad_line: Int? = none
  for _ in 0..rng.below(14) {
    record = [["un"], ["çay", "simit"], ["tuz", "un"], List<Text>()][rng.below(4)]
    if line_has_names and not record.is_empty() and bad_line is none { bad_line = line }
    for name in record {
      text.add("{padding(separator, edit rng)}{name}{padding(separator, edit rng)}{separator}")
    }

    ending = ["\n", "\r\n", "\r\r\n", "\n\r", "\r", "\r{separator}"][rng.below(6)]
    text.add(padding(separator, edit rng) + ending)
    line += ending.count("\n")
    line_has_names = (line_has_names or not record.is_empty()) and not ending.contains("\n")
    records.push(record)
  }

  baskets: List<List<Text>> = [["çay", "un"], ["çay", "tuz"], ["simit"]]
  with_tool(() => {
    write_file("drawn", text)
    write_file("baskets", baskets.map(basket => basket.join(separator)).join("\n"))
    files = if is_list { "baskets --products drawn" } else { "drawn --all" }
    outcome = run_command("{files} -c 1 -s {option.name} -m {1 + rng.below(64)}K")
    if bad_line is some(number) {
      expect outcome.exit_code == 1 and outcome.stdout == ""
      expect outcome.stderr.starts_with("bought-together: drawn:{number}: ")
    } else if is_list {
      var products = Map<Text, Text>()
      for names in records.filter(names => not names.is_empty()) { products[names[0]] = "" }
      expect outcome.stdout
        == model.expected_output(baskets, 1, false, model.Shortlist { products })
    } else {
      expect outcome == CommandResult { stdout: model.expected_output(records, 1, true) }
    }
  })
}

fn write_tea_shop() {
  with_tea =
    "çay,simit,şeker\n".repeat(3) + "çay,poğaça,sigara\n".repeat(2) + "çay,limon\n".repeat(2)
  write_file("baskets", with_tea + "çay\nşeker\nlimon\nlimon\n" + "ekmek\n".repeat(9))
}

test "--top prints each product's best companions" with scenarios {
  with_tool(() => {
    write_tea_shop()
    expect run_command("baskets -c 2 --top 2") == printing([
      "limon\tçay\t2\t1.25",
      "poğaça\tsigara\t2\t10.00",
      "poğaça\tçay\t2\t2.50",
      "sigara\tpoğaça\t2\t10.00",
      "sigara\tçay\t2\t2.50",
      "simit\tşeker\t3\t5.00",
      "simit\tçay\t3\t2.50",
      "çay\tsimit\t3\t2.50",
      "çay\tpoğaça\t2\t2.50",
      "şeker\tsimit\t3\t5.00",
      "şeker\tçay\t3\t1.88",
    ])
    expect run_command("baskets -c 2 --top 9223372036854775807") == run_command("baskets -c 2")
  })
}

test "--lift-above leaves out a lift that only equals it" with scenarios {
  with_tool(() => {
    write_tea_shop()
    expect run_command("baskets -c 2 --lift-above 2.5") == printing([
      "poğaça\tsigara\t2\t10.00",
      "sigara\tpoğaça\t2\t10.00",
      "simit\tşeker\t3\t5.00",
      "şeker\tsimit\t3\t5.00",
    ])
  })
}

test "--margin leaves out what may be luck, and prints the real counts" with scenarios {
  with_tool(() => {
    pairs = "çay,simit\n".repeat(9) + "un,maya\n".repeat(8) + "havyar,trüf\n"
    write_file("baskets", pairs + "ekmek\n".repeat(9))
    expect run_command("baskets -c 1 --lift-above 2 --margin 1") == printing([
      "maya\tun\t8\t3.38",
      "un\tmaya\t8\t3.38",
    ])
  })
}

test "a product that isn't in --products still counts and gets companions, but uses no place"
    with scenarios {
  with_tool(() => {
    write_tea_shop()
    write_file("stock", "şeker\nkahve\n")
    expect run_command("baskets -c 2 --products stock --top 1")
      == printing(["simit\tşeker\t3\t5.00", "çay\tşeker\t3\t1.88"])
    expect run_command("baskets -c 2 --products stock --top 1 --margin 1 --stats").stderr
      == run_command("baskets -c 2 --stats").stderr
  })
}

test "a full category leaves its places to the next companions" with scenarios {
  with_tool(() => {
    write_tea_shop()
    bakery = "\u{feff}simit,fırın\r\n poğaça , fırın\r\n\r\n"
    write_file("stock", bakery + "şeker\r\nlimon,\r\nçay,çay\r\nkahve,çay\r\nsimit,fırın")
    expect run_command("baskets -c 2 --products stock --per-category 1 --top 3") == printing([
      "limon\tçay\t2\t1.25",
      "poğaça\tçay\t2\t2.50",
      "sigara\tpoğaça\t2\t10.00",
      "sigara\tçay\t2\t2.50",
      "simit\tşeker\t3\t5.00",
      "simit\tçay\t3\t2.50",
      "çay\tsimit\t3\t2.50",
      "çay\tşeker\t3\t1.88",
      "çay\tlimon\t2\t1.25",
      "şeker\tsimit\t3\t5.00",
      "şeker\tçay\t3\t1.88",
    ])
  })
}

// Açma has tea's highest lift, but fails the margin.
test "neither the product nor a companion that fails the lift uses a category's place"
    with scenarios {
  with_tool(() => {
    with_tea =
      "çay;açma\n".repeat(2) + "çay;simit\n".repeat(9) + "çay;poğaça;şeker 0,5 kg\n".repeat(9)
    alone = "simit\n" + "poğaça\n".repeat(3) + "şeker 0,5 kg\n".repeat(6) + "ekmek\n".repeat(30)
    write_file("baskets", with_tea + alone)
    breakfast = "açma;kahvaltı\nsimit;kahvaltı\npoğaça;kahvaltı\nçay;kahvaltı\n"
    write_file("stock", breakfast + "şeker 0,5 kg;şeker\n")
    options = "--margin 1 --products stock --per-category 1 --top 2"
    expect run_command("baskets -c 2 -s semicolon -m 1K {options}") == printing([
      "poğaça\tşeker 0,5 kg\t9\t3.00",
      "poğaça\tçay\t9\t2.25",
      "simit\tçay\t9\t2.70",
      "çay\tsimit\t9\t2.70",
      "çay\tşeker 0,5 kg\t9\t1.80",
      "şeker 0,5 kg\tpoğaça\t9\t3.00",
    ])
  })
}

test "a list's first bad line is reported, before the baskets are opened" with scenarios {
  with_tool(() => {
    write_tea_shop()
    write_file("stock", "simit,fırın\n\nçay,içecek\nsimit\nlimon,meyve,sebze\n")
    for baskets in ["baskets", "missing"] {
      expect run_command("{baskets} -c 2 --products stock")
        == failing(1, "stock:4: the product's category isn't the same as on an earlier line")
      expect run_command("{baskets} --products x") == failing(2, "x: no such file or folder")
    }
  })
}

test "a list with no names is refused, ahead of any fault in the baskets" with scenarios {
  with_tool(() => {
    write_file("stock", each("", "\u{feff}\r\n , \n"))
    write_file("quoted", "çay,\"simit\n")
    write_file("empty", "")
    for baskets in ["in", "quoted", "empty", "missing"] {
      expect run_command("{baskets} -c 2 --products stock") == failing(1, "stock: no products")
    }
  })
}

test "a lift is written in digits, with one or two decimals if it has a point" {
  texts = ["1", "1.0", "1.01", "1.1", "002.50", "1000000", "1000000.00"]
  expect texts.map(text => LiftAbove.read(text)?.hundredths)
    == [100, 100, 101, 110, 250, 100_000_000, 100_000_000]
  expect LiftAbove.read(each("0.99", "1000000.01", "99999999999999999999", "-2")) is none
  expect LiftAbove.read(each("", ".", "2.", ".99", "2.500", "2..5", "2.+5", "2,5")) is none
  expect LiftAbove.read(each("+2", " 2", "2 ", "1e2", "1_0", "inf")) is none
}

fn expect_refused(options: Str, named: Str) {
  outcome = run_command("in {options}")
  expect outcome.exit_code == 2 and outcome.stdout == ""
  expect outcome.stderr.lines()[0].contains(named)
}

test "a bad value for a shortlist is refused, by its option's name" with scenarios {
  with_tool(() => {
    expect_refused("--lift-above 0.99", "--lift-above")
    for value in ["-1", "11", "1.5"] { expect_refused("--margin {value}", "--margin") }
    for value in ["-1", "0", "1.5"] { expect_refused("--top {value}", "--top") }
    expect_refused("--products in --per-category 0", "--per-category")
    expect_refused("--per-category 1", "--per-category needs --products")
  })
}

test "--all is refused with any option of a shortlist, even at its default" with scenarios {
  with_tool(() => {
    for option in ["--top 3", "--per-category 1", "--products in", "--lift-above 1", "--margin 0"] {
      expect_refused("--all {option}", "--all")
    }
  })
}

test "--top never cuts the offer, however far down it comes" with scenarios {
  with_tool(() => {
    write_tea_shop()
    expect run_command("baskets -c 2 --top 1 --offer limon") == printing([
      "limon\tçay\t2\t1.25",
      "poğaça\tsigara\t2\t10.00",
      "sigara\tpoğaça\t2\t10.00",
      "simit\tşeker\t3\t5.00",
      "çay\tsimit\t3\t2.50",
      "çay\tlimon\t2\t1.25",
      "şeker\tsimit\t3\t5.00",
    ])
    expect run_command("baskets -c 2 --top 1 --offer limon --stats").stderr
      == run_command("baskets -c 2 --stats").stderr
  })
}

test "the offer uses no place, among the top or in its category" with scenarios {
  with_tool(() => {
    write_tea_shop()
    write_file("stock", "simit,fırın\npoğaça,fırın\nçay,içecek\nşeker\n")
    options = "--top 1 --per-category 1 --offer simit --products stock"
    expect run_command("baskets -c 2 {options}") == printing([
      "limon\tçay\t2\t1.25",
      "poğaça\tçay\t2\t2.50",
      "sigara\tpoğaça\t2\t10.00",
      "simit\tşeker\t3\t5.00",
      "çay\tsimit\t3\t2.50",
      "çay\tpoğaça\t2\t2.50",
      "şeker\tsimit\t3\t5.00",
      "şeker\tçay\t3\t1.88",
    ])
  })
}

test "a full category never cuts the offer" with scenarios {
  with_tool(() => {
    write_tea_shop()
    write_file("stock", "simit,fırın\npoğaça,fırın\nçay,içecek\nşeker\nlimon\n")
    options = "--top 2 --per-category 1 --offer poğaça --products stock"
    expect run_command("baskets -c 2 {options}") == printing([
      "limon\tçay\t2\t1.25",
      "poğaça\tçay\t2\t2.50",
      "sigara\tpoğaça\t2\t10.00",
      "sigara\tçay\t2\t2.50",
      "simit\tşeker\t3\t5.00",
      "simit\tçay\t3\t2.50",
      "çay\tsimit\t3\t2.50",
      "çay\tpoğaça\t2\t2.50",
      "çay\tşeker\t3\t1.88",
      "şeker\tsimit\t3\t5.00",
      "şeker\tçay\t3\t1.88",
    ])
  })
}

test "an offer that isn't in --products has sold out" with scenarios {
  with_tool(() => {
    write_tea_shop()
    write_file("stock", "simit\nçay\n")
    options = "--top 1 --offer limon --products stock"
    expect run_command("baskets -c 2 {options}") == printing([
      "limon\tçay\t2\t1.25",
      "poğaça\tçay\t2\t2.50",
      "sigara\tçay\t2\t2.50",
      "simit\tçay\t3\t2.50",
      "çay\tsimit\t3\t2.50",
      "şeker\tsimit\t3\t5.00",
    ])
  })
}

test "--lift-above and --margin don't apply to the offer, but the minimum count does"
    with scenarios {
  with_tool(() => {
    pairs = "çay;simit\n".repeat(9) + "çay;süt 1,5 L\n".repeat(2) + "kakao;süt 1,5 L\n"
    write_file("baskets", pairs + "ekmek\n".repeat(28))
    options = "--lift-above 2.42 --margin 1 --offer 'süt 1,5 L'"
    expect run_command("baskets -c 2 -m 1K --separator semicolon {options}")
      == printing(["simit\tçay\t9\t3.64", "çay\tsimit\t9\t3.64", "çay\tsüt 1,5 L\t2\t2.42"])
  })
}

// Tea's lift is 1.5 with simit, 1 with olives and 0.75 with cheese. The bag's is always 1.
test "the offer is only shown where it beats its popularity" with scenarios {
  with_tool(() => {
    expect run_command("in -c 1 --lift-above 9 --offer çay") == printing(["simit\tçay\t3\t1.50"])
    expect run_command("in -c 1 --lift-above 9 --offer poşet") == printing([])
    expect run_command("in -c 1 --offer çay") == run_command("in -c 1")
  })
}

test "an offer that nobody bought changes nothing" with scenarios {
  with_tool(() => {
    write_tea_shop()
    expect run_command("baskets -c 2 --lift-above 2.5 --offer Limon") == printing([
      "poğaça\tsigara\t2\t10.00",
      "sigara\tpoğaça\t2\t10.00",
      "simit\tşeker\t3\t5.00",
      "şeker\tsimit\t3\t5.00",
    ])
  })
}

test "the offer's name is compared just as it's given" with scenarios {
  with_tool(() => {
    write_tea_shop()
    for name in ["Limon", " limon", "limon ", " ", "limo", "limonata", "limon,şeker", "\"limon\""] {
      expect run_command("baskets -c 2 --top 1 --offer '{name}'")
        == run_command("baskets -c 2 --top 1")
    }

    write_file("baskets", "a,-x,-y\nb\n")
    expect run_command("baskets -c 1 --top 1 --offer=-y").stdout.contains("a\t-y\t1\t2.00\n")
  })
}

test "a second --offer replaces the first" with scenarios {
  with_tool(() => {
    write_tea_shop()
    expect run_command("baskets -c 2 --top 1 --offer limon --offer simit")
      == run_command("baskets -c 2 --top 1 --offer simit")
  })
}

test "--offer is refused without a name, or with --all" with scenarios {
  with_tool(() => {
    expect_refused("--top 1 --offer ''", "--offer")
    expect_refused("--offer --stats", "--offer")
    expect_refused("--all --offer limon", "--offer")
  })
}

test "a shortlist matches the model whatever the allowance" (seed: u64, extra_bytes: u16)
    with scenarios {
  var rng = random.new(seed), shortlist = model.Shortlist {}

  // Baskets of just bread raise the other lifts, so that some pass even with a margin.
  baskets = random_baskets(seed) + List.filled<List<Text>>(rng.below(200), ["ekmek"])
  min_count = 1 + rng.below(3)
  var command = "baskets -c {min_count} -m {1024 + Int(extra_bytes) % 8192}"
  if rng.below(2) == 0 {
    lift = 100 + 5 * rng.below(30)
    shortlist.lift_in_hundredths = lift
    command.add(" --lift-above {lift / 100}.{(lift % 100).zero_pad(2)}")
  }

  if rng.below(2) == 0 {
    shortlist.margin = rng.below(3)
    command.add(" --margin {shortlist.margin}")
  }

  if rng.below(2) == 0 {
    top = 1 + rng.below(6)
    shortlist.top = top
    command.add(" --top {top}")
  }

  var stock = Map<Text, Text>()
  for n in 0..35 {
    if rng.below(4) > 0 {
      stock["ürün {n}"] = ["", "fırın", "Fırın", "ürün 0"][rng.below(4)]
    }
  }

  if rng.below(3) > 0 {
    shortlist.products = stock
    command.add(" --products stock")
    if rng.below(3) > 0 {
      places = 1 + rng.below(3)
      shortlist.per_category = places
      command.add(" --per-category {places}")
    }
  }

  offer = "ürün {rng.below(1 + rng.below(35))}"
  with_offer = model.Shortlist { ..shortlist, offer }
  with_tool(() => {
    write_file("stock", stock.map((product, category) => "{product},{category}").join("\n"))
    write_baskets(baskets)
    plain = run_command(command)
    expect plain == by_model(baskets, min_count, false, shortlist)
    offered = run_command("{command} --offer '{offer}'")
    expect offered == by_model(baskets, min_count, false, with_offer)

    // The offer costs no other companion its line.
    expect Set.of(offered.stdout.lines()).has_all(Set.of(plain.stdout.lines()))
  })
}
