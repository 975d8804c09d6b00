// Compares the command with the model, on drawn input.
import random
import server/scenarios { CommandResult, run_command, write_file }
import ../line_rules { Separator }
import ../model
import ./tool { breakfasts, failing, no_pairs, none_bought, with_tool }

const blank = ascii_set(" \t\r")
const blank_or_comma = ascii_set(" \t\r,")

// One run's input and options. Its baskets go in the file `baskets`, and any LIST in `stock`.
data Case {
  baskets: List<List<Text>>,
  min_count: Int,
  memory: Text? = none,
  separator: Separator? = none,
  all: Bool = false,
  shortlist: model.Shortlist = model.Shortlist {},
}

fn Case.write_files(self) {
  between = "{Char(@separator?.byte else ',')}"
  write_file("baskets", @baskets.map(basket => basket.join(between)).join("\n"))
  if @shortlist.products is some(stock) {
    write_file("stock", stock.map((product, category) => product + between + category).join("\n"))
  }
}

fn Case.command(self) -> Text {
  var command = "baskets -c {@min_count}"
  if @memory is some(size) { command.add(" -m {size}") }
  if @separator is some(separator) { command.add(" -s {separator.name}") }
  if @all { command.add(" --all") }
  if @shortlist.lift_in_hundredths is some(lift) {
    command.add(" --lift-above {lift / 100}.{(lift % 100).zero_pad(2)}")
  }

  if @shortlist.margin is some(margin) { command.add(" --margin {margin}") }
  if @shortlist.top is some(top) { command.add(" --top {top}") }
  if @shortlist.products is not none { command.add(" --products stock") }
  if @shortlist.per_category is some(places) { command.add(" --per-category {places}") }
  if @shortlist.offer is some(name) { command.add(" --offer '{name}'") }
  command
}

// What should come of it, if its files have no bad line.
fn Case.by_model(self) -> CommandResult {
  refusal = model.refusal(@baskets, @shortlist) else return CommandResult {
    stdout: model.expected_output(@baskets, @min_count, @all, @shortlist),
  }

  match refusal {
    :empty_list => failing(1, "stock: no products")
    :no_pairs => failing(1, "baskets: {no_pairs}")
    :none_bought => failing(1, "stock: {none_bought}")
  }
}

fn expect_as_model(case: Case) {
  with_tool(() => {
    case.write_files()
    expect run_command(case.command()) == case.by_model()
  })
}

// Some products come up far more often than others, as they would in a shop.
fn random_baskets(seed: u64) -> List<List<Text>> {
  var rng = random.new(seed), baskets = List<List<Text>>()
  for _ in 0..40 {
    baskets.push(List.filled_by(rng.below(12), _ => "ürün {rng.below(1 + rng.below(30))}"))
  }

  baskets
}

// Returns up to two of the things that may stand around a name, apart from a carriage return.
fn padding(separator: Str, edit rng: random.Rng) -> Text {
  List.filled_by(rng.below(3), _ => "{[" ", "\t", "\u{feff}", separator][rng.below(4)]}").join("")
}

test "it matches the model on a few baskets" (lines: List<List<u8>>, threshold: u8, all: Bool)
    with scenarios {
  baskets = lines.map(line => line.map(product => "ürün {product % 12}"))
  expect_as_model(Case { baskets, min_count: 1 + Int(threshold) % 3, all })
}

test "it matches the model whatever the allowance" (seed: u64, extra_bytes: u16, all: Bool)
    with scenarios {
  memory = "{1024 + Int(extra_bytes) % 8192}"
  expect_as_model(Case { baskets: random_baskets(seed), min_count: 1 + Int(seed % 3), memory, all })
}

// There are enough products here that many aren't best sellers.
test "it matches the model in a larger shop" (seed: u64, kilobytes: u8, all: Bool) with scenarios {
  var rng = random.new(seed)
  baskets =
    List.filled_by(25, _ => List.filled_by(rng.below(45), _ => "{rng.below(1 + rng.below(150))}"))
  memory = "{8 + Int(kilobytes)}K"
  expect_as_model(Case { baskets, min_count: 1 + Int(seed % 3), memory, all })
}

test "a small allowance takes extra passes to print the same" with scenarios {
  case = Case { baskets: random_baskets(1), min_count: 2 }
  with_tool(() => {
    case.write_files()
    roomy = run_command("{case.command()} --stats")
    tight = run_command("{case.command()} --stats -m 1K")
    expect tight.stdout == roomy.stdout and roomy.stdout.lines().size > 100
    expect roomy.stderr.lines().size == 2 and tight.stderr.lines().size > 5
  })
}

test "a shortlist matches the model whatever the allowance" (seed: u64, extra_bytes: u16)
    with scenarios {
  var rng = random.new(seed), shortlist = model.Shortlist {}

  // Baskets of just bread raise the other lifts, so that some pass even with a margin.
  baskets = random_baskets(seed) + List.filled<List<Text>>(rng.below(200), ["ekmek"])
  min_count = 1 + rng.below(3)
  if rng.below(2) == 0 { shortlist.lift_in_hundredths = 100 + 5 * rng.below(30) }
  if rng.below(2) == 0 { shortlist.margin = rng.below(3) }
  if rng.below(2) == 0 { shortlist.top = 1 + rng.below(6) }
  var stock = Map<Text, Text>()
  for n in 0..35 {
    if rng.below(4) > 0 {
      stock["ürün {n}"] = ["", "fırın", "Fırın", "ürün 0"][rng.below(4)]
    }
  }

  if rng.below(3) > 0 {
    shortlist.products = stock
    if rng.below(3) > 0 { shortlist.per_category = 1 + rng.below(3) }
  }

  case = Case { baskets, min_count, memory: "{1024 + Int(extra_bytes) % 8192}", shortlist }
  offer = "ürün {rng.below(1 + rng.below(35))}"
  with_offer = Case { ..case, shortlist: model.Shortlist { ..shortlist, offer } }
  with_tool(() => {
    case.write_files()
    plain = run_command(case.command())
    expect plain == case.by_model()
    offered = run_command(with_offer.command())
    expect offered == with_offer.by_model()

    // The offer costs no other companion its line.
    expect Set.of(offered.stdout.lines()).has_all(Set.of(plain.stdout.lines()))
  })
}

// Most baskets have just one product, perhaps repeated, and most of the list was never bought. So
// one basket or one name decides, and its products may or may not be best sellers.
test "a run succeeds just when it had a pair to count and a product to suggest" (
  seed: u64,
  kilobytes: u8,
) with scenarios {
  var rng = random.new(seed)
  var baskets = List.filled_by(rng.below(100), n => List.filled(1 + rng.below(3), "{n}"))
  for _ in 0..rng.below(3) {
    baskets.insert(rng.below(baskets.size + 1), List.filled_by(2, _ => "{rng.below(100)}"))
  }

  // Every category has a product's name.
  var stock = Map<Text, Text>()
  for _ in 0..rng.below(4) { stock["{rng.below(200)}"] = "{rng.below(10)}" }
  var case = Case { baskets, min_count: 1 + rng.below(3), memory: "{1 + Int(kilobytes)}K" }
  match rng.below(4) {
    0 => {}
    1 => case.all = true
    else => case.shortlist.products = stock
  }

  expect_as_model(case)
}

test "a damaged byte gives the right answer for what's there, or an error" (
  position: u16,
  new_byte: u8,
) with scenarios {
  var input = copy breakfasts.bytes
  input[Int(position) % input.size] = new_byte
  lines = input.utf8_lossy().split('\n').map(line => "{line}")
  baskets = lines.map(line => {
    line.split(',').map(name => "{name.trim_chars(blank)}").filter(name => not name.is_empty())
  })

  is_damaged = input.utf8() is none or baskets.flatten().any(name => {
    name.starts_with("\"") or name.chars.any(c => c is '\u{0}'..='\u{1f}' | '\u{7f}'..='\u{9f}')
  })

  joins_lines = lines.any(line => line.trim_chars(blank_or_comma).contains("\r"))
  case = Case { baskets, min_count: 1 }
  with_tool(() => {
    write_file("baskets", input)
    outcome = run_command(case.command())
    if is_damaged or joins_lines {
      expect outcome.exit_code == 1 and outcome.stdout == ""
    } else {
      expect outcome == case.by_model()
    }
  })
}

// Each record is what someone meant as a line. It may end in any way, so several may share a line.
test "records are read apart however they end, or else the first line that joins two is refused" (
  seed: u64,
  is_list: Bool,
) with scenarios {
  var rng = random.new(seed)
  option = Separator.all[rng.below(4)]
  separator = "{Char(option.byte)}"
  var records: List<List<Text>> = [["çay", "simit"]], text = "çay{separator}simit\n"

  // The rest may be in a block that the sample doesn't read.
  if rng.below(8) == 0 { text.add(" ".repeat(1 << 17)) }
  var line = 2, line_has_names = false, bad_line: Int? = none
  for _ in 0..rng.below(14) {
    record = [["un"], ["çay", "simit"], ["tuz", "un"], List<Text>()][rng.below(4)]
    if line_has_names and not record.is_empty() and bad_line is none { bad_line = line }
    for name in record {
      text.add("{padding(separator, edit rng)}{name}{padding(separator, edit rng)}{separator}")
    }

    ending = ["\n", "\r\n", "\r\r\n", "\n\r", "\r", "\r{separator}"][rng.below(6)]
    text.add(padding(separator, edit rng) + ending)
    line += ending.count("\n")
    line_has_names = (line_has_names or not record.is_empty()) and not ending.contains("\n")
    records.push(record)
  }

  var case = Case {
    baskets: records,
    min_count: 1,
    memory: "{1 + rng.below(64)}K",
    separator: option,
  }

  if is_list {
    case.baskets = [["çay", "un"], ["çay", "tuz"], ["simit"]]
    case.shortlist.products =
      Map.of(records.filter(names => not names.is_empty()), names => (names[0], ""))
  } else {
    case.all = true
  }

  file = if is_list { "stock" } else { "baskets" }
  with_tool(() => {
    case.write_files()
    write_file(file, text)  // This one has the drawn padding and endings.
    outcome = run_command(case.command())
    if bad_line is some(number) {
      expect outcome.exit_code == 1 and outcome.stdout == ""
      expect outcome.stderr.starts_with("bought-together: {file}:{number}: ")
    } else {
      expect outcome == case.by_model()
    }
  })
}
