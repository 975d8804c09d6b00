// Compares the command with the model, on drawn input.
import random
import server/scenarios { CommandResult, run_command, write_file }
import ../lines { Separator }
import ../model
import ./tool { breakfasts, failing, no_pairs, none_bought, with_tool }

const blank = ascii_set(" \t\r")
const blank_or_comma = ascii_set(" \t\r,")

fn write_baskets(baskets: [List<Text>]) {
  write_file("baskets", baskets.map(basket => basket.join(",")).join("\n"))
}

// What should come of these baskets in the file `baskets`, with any list in the file `stock`.
fn by_model(
  baskets: [List<Text>],
  min_count: Int,
  all: Bool,
  shortlist: model.Shortlist = model.Shortlist {},
) -> CommandResult {
  refusal = model.refusal(baskets, shortlist)
    else return CommandResult { stdout: model.expected_output(baskets, min_count, all, shortlist) }
  match refusal {
    :empty_list => failing(1, "stock: no products")
    :no_pairs => failing(1, "baskets: {no_pairs}")
    :none_bought => failing(1, "stock: {none_bought}")
  }
}

// Some products come up far more often than others, as they would in a shop.
fn random_baskets(seed: u64) -> List<List<Text>> {
  var rng = random.new(seed), baskets = List<List<Text>>()
  for _ in 0..40 {
    baskets.push(List.filled_by(rng.below(12), _ => "ürün {rng.below(1 + rng.below(30))}"))
  }

  baskets
}

// Returns up to two of the things that may stand around a name, apart from a carriage return.
fn padding(separator: Str, edit rng: random.Rng) -> Text {
  List.filled_by(rng.below(3), _ => "{[" ", "\t", "\u{feff}", separator][rng.below(4)]}").join("")
}

test "it matches the model on a few baskets" (lines: List<List<u8>>, threshold: u8, all: Bool)
    with scenarios {
  baskets = lines.map(line => line.map(product => "ürün {product % 12}"))
  min_count = 1 + Int(threshold) % 3
  with_tool(() => {
    write_baskets(baskets)
    expect run_command("baskets -c {min_count} {if all { "--all" } else { "" }}")
      == by_model(baskets, min_count, all)
  })
}

test "it matches the model whatever the allowance" (seed: u64, extra_bytes: u16, all: Bool)
    with scenarios {
  baskets = random_baskets(seed)
  min_count = 1 + Int(seed % 3)
  memory = 1024 + Int(extra_bytes) % 8192
  with_tool(() => {
    write_baskets(baskets)
    expect run_command("baskets -c {min_count} -m {memory} {if all { "--all" } else { "" }}")
      == by_model(baskets, min_count, all)
  })
}

// There are enough products here that many aren't best sellers.
test "it matches the model in a larger shop" (seed: u64, kilobytes: u8, all: Bool) with scenarios {
  var rng = random.new(seed)
  baskets =
    List.filled_by(25, _ => List.filled_by(rng.below(45), _ => "{rng.below(1 + rng.below(150))}"))
  min_count = 1 + Int(seed % 3)
  with_tool(() => {
    write_baskets(baskets)
    expect run_command(
      "baskets -c {min_count} -m {8 + Int(kilobytes)}K {if all { "--all" } else { "" }}"
    ) == by_model(baskets, min_count, all)
  })
}

test "a small allowance takes extra passes to print the same" with scenarios {
  with_tool(() => {
    write_baskets(random_baskets(1))
    roomy = run_command("baskets -c 2 --stats")
    tight = run_command("baskets -c 2 --stats -m 1K")
    expect tight.stdout == roomy.stdout and roomy.stdout.lines().size > 100
    expect roomy.stderr.lines().size == 2 and tight.stderr.lines().size > 5
  })
}

test "a shortlist matches the model whatever the allowance" (seed: u64, extra_bytes: u16)
    with scenarios {
  var rng = random.new(seed), shortlist = model.Shortlist {}

  // Baskets of just bread raise the other lifts, so that some pass even with a margin.
  baskets = random_baskets(seed) + List.filled<List<Text>>(rng.below(200), ["ekmek"])
  min_count = 1 + rng.below(3)
  var command = "baskets -c {min_count} -m {1024 + Int(extra_bytes) % 8192}"
  if rng.below(2) == 0 {
    lift = 100 + 5 * rng.below(30)
    shortlist.lift_in_hundredths = lift
    command.add(" --lift-above {lift / 100}.{(lift % 100).zero_pad(2)}")
  }

  if rng.below(2) == 0 {
    shortlist.margin = rng.below(3)
    command.add(" --margin {shortlist.margin}")
  }

  if rng.below(2) == 0 {
    top = 1 + rng.below(6)
    shortlist.top = top
    command.add(" --top {top}")
  }

  var stock = Map<Text, Text>()
  for n in 0..35 {
    if rng.below(4) > 0 {
      stock["ürün {n}"] = ["", "fırın", "Fırın", "ürün 0"][rng.below(4)]
    }
  }

  if rng.below(3) > 0 {
    shortlist.products = stock
    command.add(" --products stock")
    if rng.below(3) > 0 {
      places = 1 + rng.below(3)
      shortlist.per_category = places
      command.add(" --per-category {places}")
    }
  }

  offer = "ürün {rng.below(1 + rng.below(35))}"
  with_offer = model.Shortlist { ..shortlist, offer }
  with_tool(() => {
    write_file("stock", stock.map((product, category) => "{product},{category}").join("\n"))
    write_baskets(baskets)
    plain = run_command(command)
    expect plain == by_model(baskets, min_count, false, shortlist)
    offered = run_command("{command} --offer '{offer}'")
    expect offered == by_model(baskets, min_count, false, with_offer)

    // The offer costs no other companion its line.
    expect Set.of(offered.stdout.lines()).has_all(Set.of(plain.stdout.lines()))
  })
}

// Most baskets have just one product, perhaps repeated, and most of the list was never bought. So
// one basket or one name decides, and its products may or may not be best sellers.
test "a run succeeds just when it had a pair to count and a product to suggest" (
  seed: u64,
  kilobytes: u8,
) with scenarios {
  var rng = random.new(seed), shortlist = model.Shortlist {}
  var baskets = List.filled_by(rng.below(100), n => List.filled(1 + rng.below(3), "{n}"))
  for _ in 0..rng.below(3) {
    baskets.insert(rng.below(baskets.size + 1), List.filled_by(2, _ => "{rng.below(100)}"))
  }

  // Every category has a product's name.
  var stock = Map<Text, Text>()
  for _ in 0..rng.below(4) { stock["{rng.below(200)}"] = "{rng.below(10)}" }
  min_count = 1 + rng.below(3)
  option = ["", "--all", "--products stock", "--products stock"][rng.below(4)]
  if option == "--products stock" { shortlist.products = stock }
  with_tool(() => {
    write_baskets(baskets)
    write_file("stock", stock.map((product, category) => "{product},{category}").join("\n"))
    expect run_command("baskets -c {min_count} -m {1 + Int(kilobytes)}K {option}")
      == by_model(baskets, min_count, option == "--all", shortlist)
  })
}

test "a damaged byte gives the right answer for what's there, or an error" (
  position: u16,
  new_byte: u8,
) with scenarios {
  var input = copy breakfasts.bytes
  input[Int(position) % input.size] = new_byte
  with_tool(() => {
    write_file("damaged", input)
    outcome = run_command("damaged -c 1")
    baskets = input.utf8_lossy().split('\n').map(line => {
      line.split(',').map(name => "{name.trim_chars(blank)}").filter(name => not name.is_empty())
    })

    is_damaged = input.utf8() is none or baskets.flatten().any(name => {
      name.starts_with("\"") or name.chars.any(c => c is '\u{0}'..='\u{1f}' | '\u{7f}'..='\u{9f}')
    })

    joins_lines =
      input.utf8_lossy().split('\n').any(line => { line.trim_chars(blank_or_comma).contains("\r") })

    if is_damaged or joins_lines {
      expect outcome.exit_code == 1 and outcome.stdout == ""
    } else {
      expect outcome == CommandResult { stdout: model.expected_output(baskets, 1, false) }
    }
  })
}

// Each record is what someone meant as a line. It may end in any way, so several may share a line.
test "records are read apart however they end, or else the first line that joins two is refused" (
  seed: u64,
  is_list: Bool,
) with scenarios {
  var rng = random.new(seed)
  option = Separator.all[rng.below(4)]
  separator = "{Char(option.byte)}"
  var records: List<List<Text>> = [["çay", "simit"]], text = "çay{separator}simit\n"

  // The rest may be in a block that the sample doesn't read.
  if rng.below(8) == 0 { text.add(" ".repeat(1 << 17)) }
  var line = 2, line_has_names = false, bad_line: Int? = none
  for _ in 0..rng.below(14) {
    record = [["un"], ["çay", "simit"], ["tuz", "un"], List<Text>()][rng.below(4)]
    if line_has_names and not record.is_empty() and bad_line is none { bad_line = line }
    for name in record {
      text.add("{padding(separator, edit rng)}{name}{padding(separator, edit rng)}{separator}")
    }

    ending = ["\n", "\r\n", "\r\r\n", "\n\r", "\r", "\r{separator}"][rng.below(6)]
    text.add(padding(separator, edit rng) + ending)
    line += ending.count("\n")
    line_has_names = (line_has_names or not record.is_empty()) and not ending.contains("\n")
    records.push(record)
  }

  baskets: List<List<Text>> = [["çay", "un"], ["çay", "tuz"], ["simit"]]
  with_tool(() => {
    write_file("drawn", text)
    write_file("baskets", baskets.map(basket => basket.join(separator)).join("\n"))
    files = if is_list { "baskets --products drawn" } else { "drawn --all" }
    outcome = run_command("{files} -c 1 -s {option.name} -m {1 + rng.below(64)}K")
    if bad_line is some(number) {
      expect outcome.exit_code == 1 and outcome.stdout == ""
      expect outcome.stderr.starts_with("bought-together: drawn:{number}: ")
    } else if is_list {
      var products = Map<Text, Text>()
      for names in records.filter(names => not names.is_empty()) { products[names[0]] = "" }
      expect outcome.stdout
        == model.expected_output(baskets, 1, false, model.Shortlist { products })
    } else {
      expect outcome == CommandResult { stdout: model.expected_output(records, 1, true) }
    }
  })
}
