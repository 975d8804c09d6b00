// The command line. The comments on Options and its fields are the text of --help.
import cli
import settings
import system
import ./budget { Allowance }
import ./lift { Hundredths, Margin, Threshold }
import ./line_rules { Input, Separator }
import ./product_list { ProductList }
import ./shortlist { Limit, Rules }

// Suggests products that are often bought together. FILE has a basket on each line.
pub data Options {
  file: cli.File,
  min_count: MinCount = 10,  // how many baskets a pair has to be in
  memory: Memory = Memory { bytes: 512 << 20 },  // how much the pairs may take, such as 500K or 2G
  separator: Separator = :comma,  // what's between the products on a line
  top: Limit?,  // print at most N companions for each product
  lift_above: LiftAbove?,  // suggest a companion only if its lift is above this (1 by default)
  margin: Margin?,  // for that, first lower its count by Z times its square root (0 by default)
  products: cli.File?,  // suggest only these, one on each line, perhaps with its category
  per_category: Limit?,  // print at most K companions of any one category for each product
  offer: OfferName?,  // keep this product on every shortlist that it's suggested for
  all: Bool,  // print every pair that reaches the minimum count, even if it's not a suggestion
  stats: Bool,  // say what each pass found, on standard error
}
  where not all
      or (top is none
        and lift_above is none
        and margin is none
        and products is none
        and per_category is none
        and offer is none),
    "--all can't be used with --top, --lift-above, --margin, --products, --per-category or --offer",
    per_category is none or products is not none, "--per-category needs --products"

pub Options is cli.Cli {
  file as "FILE",
  min_count as "-c --min-count N",
  memory as "-m --memory SIZE",
  separator as "-s --separator",
  top as "--top N",
  lift_above as "--lift-above X",
  margin as "--margin Z",
  products as "--products LIST",
  per_category as "--per-category K",
  offer as "--offer NAME"
}

// This reads LIST, if there is one.
pub fn Options.read_rules(self) -> Rules {
  threshold = Threshold { hundredths: @lift_above?.hundredths else 100, margin: @margin else 0 }
  Rules {
    lift: if @all { :any_lift } else { :above(threshold) },
    top: @top,
    products: @products.map(list => ProductList.read(list.path(), @separator.byte)),
    per_category: @per_category,
    offer: @offer.map(name => system.raw_name_bytes(name)),
  }
}

// Returns the file's name, as it was given.
pub fn Options.name_of(self, input: Input) -> Text {
  file = match input {
    :baskets => @file
    :list => @products else panic("only --products names a list")
  }

  "{file.text()}"
}

pub type MinCount = Int where it >= 1, "has to be at least 1"
pub type OfferName = Text where not it.is_empty(), "can't be empty"
pub data Memory { bytes: Allowance }

pub Memory is Shown {
  fn text(self) -> Text {
    if @bytes % (1 << 20) == 0 { "{@bytes >> 20}M" } else { "{@bytes}" }
  }
}

pub Memory is FromText {
  misfit = "has to be a size from 1K to 256T, such as 64M"

  fn read(text: Str) -> Memory? {
    Memory { bytes: try Allowance.of(try settings.SizeBase.binary.parse_size(text)) }
  }
}

pub type LiftAbove { hundredths: Hundredths }

pub LiftAbove is Shown {
  fn text(self) -> Text { "{@hundredths / 100}.{(@hundredths % 100).zero_pad(2)}" }
}

pub LiftAbove is FromText {
  misfit = "has to be from 1 to 1000000, with at most two decimals, such as 2.5"

  fn read(text: Str) -> LiftAbove? {
    (whole, after_point) = text.cut('.')
    decimals = after_point else "00"
    if decimals.size is not 1..=2 { return none }
    digits = "{whole}{decimals.pad_end(2, '0')}"
    LiftAbove { hundredths: try Hundredths.of(try digits.parse_digits(10)) }
  }
}
