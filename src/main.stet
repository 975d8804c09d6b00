// bought-together FILE [OPTIONS]
//
// Makes the passes over the file, and prints each product's companions as soon as they're counted.
import cli
import cores
import io
import settings
import system
import ./basket_file { BasketFile, LongLine, NotRegular }
import ./baskets { Baskets }
import ./batches { Batches }
import ./buckets { Width }
import ./budget { Allowance, Filter, Plan }
import ./catalog { Catalog }
import ./counted { Counted }
import ./exact_pass { ExactPass }
import ./first_pass { FirstPass, Parsed, bytes_for }
import ./kept { Kept }
import ./lift { Hundredths, Margin, Threshold }
import ./line_rules { BadLine, Input, Separator }
import ./lines { Lines }
import ./product_list { EmptyList, ProductList }
import ./report
import ./sample { Sample }
import ./shortlist { Limit, Rules }
import ./survey { Survey }

// Suggests products that are often bought together. FILE has a basket on each line.
data Options {
  file: cli.File,
  min_count: MinCount = 10,  // how many baskets a pair has to be in
  memory: Memory = Memory { bytes: 512 << 20 },  // how much the pairs may take, such as 500K or 2G
  separator: Separator = :comma,  // what's between the products on a line
  top: Limit?,  // print at most N companions for each product
  lift_above: LiftAbove?,  // suggest a companion only if its lift is above this (1 by default)
  margin: Margin?,  // for that, first lower its count by Z times its square root (0 by default)
  products: cli.File?,  // suggest only these, one on each line, perhaps with its category
  per_category: Limit?,  // print at most K companions of any one category for each product
  offer: OfferName?,  // keep this product on every shortlist that it's suggested for
  all: Bool,  // print every pair that reaches the minimum count, even if it's not a suggestion
  stats: Bool,  // say what each pass found, on standard error
}
  where not all
      or (top is none
        and lift_above is none
        and margin is none
        and products is none
        and per_category is none
        and offer is none),
    "--all can't be used with --top, --lift-above, --margin, --products, --per-category or --offer",
    per_category is none or products is not none, "--per-category needs --products"

Options is cli.Cli {
  file as "FILE",
  min_count as "-c --min-count N",
  memory as "-m --memory SIZE",
  separator as "-s --separator",
  top as "--top N",
  lift_above as "--lift-above X",
  margin as "--margin Z",
  products as "--products LIST",
  per_category as "--per-category K",
  offer as "--offer NAME"
}

// This reads LIST, if there is one.
fn Options.read_rules(self) -> Rules {
  threshold = Threshold { hundredths: @lift_above?.hundredths else 100, margin: @margin else 0 }
  Rules {
    lift: if @all { :any_lift } else { :above(threshold) },
    top: @top,
    products: @products.map(list => ProductList.read(list.path(), @separator.byte)),
    per_category: @per_category,
    offer: @offer.map(name => system.raw_name_bytes(name)),
  }
}

// Returns the file's name, as it was given.
fn Options.name_of(self, input: Input) -> Text {
  file = match input {
    :baskets => @file
    :list => @products else panic("only --products names a list")
  }

  "{file.text()}"
}

type MinCount = Int where it >= 1, "has to be at least 1"
type OfferName = Text where not it.is_empty(), "can't be empty"
type Memory { bytes: Allowance }

Memory is Shown {
  fn text(self) -> Text {
    if @bytes % (1 << 20) == 0 { "{@bytes >> 20}M" } else { "{@bytes}" }
  }
}

Memory is FromText {
  misfit = "has to be a size from 1K to 256T, such as 64M"

  fn read(text: Str) -> Memory? {
    Memory { bytes: try Allowance.of(try settings.SizeBase.binary.parse_size(text)) }
  }
}

type LiftAbove { hundredths: Hundredths }

LiftAbove is Shown {
  fn text(self) -> Text { "{@hundredths / 100}.{(@hundredths % 100).zero_pad(2)}" }
}

LiftAbove is FromText {
  misfit = "has to be from 1 to 1000000, with at most two decimals, such as 2.5"

  fn read(text: Str) -> LiftAbove? {
    (whole, after_point) = text.cut('.')
    decimals = after_point else "00"
    if decimals.size is not 1..=2 { return none }
    digits = "{whole}{decimals.pad_end(2, '0')}"
    LiftAbove { hundredths: try Hundredths.of(try digits.parse_digits(10)) }
  }
}

type OutputLost { cause: io.Error }

// What comes of the wrong separator, in the baskets or in the list. An empty table would pass for
// success.
type NothingToFind = no_pairs | none_bought

fn run(options: Options) {
  claim before FirstPass.new(_, layouts, strips, min_count) {
    last Kept.new(room) returned _
      and bytes_for(layouts, strips, Width.for_count(min_count)) + room <= options.memory.bytes
  }

  // Each time that the first pass is made, it ends with a check of its own.
  claim before FirstPass.finish(_) {
    last BasketFile.fail_if_changed returned _
      and BasketFile.fail_if_changed.calls.size > FirstPass.finish.calls.size
  }

  // Input that's refused prints nothing, not even the header.
  claim if fails BadLine(_) | EmptyList(_) | NothingToFind(_) { print never called }

  rules = options.read_rules()
  var file = BasketFile.open(options.file.path())
  sampled = take_sample(file, options)
  var filter = budget.first_filter(
    options.memory.bytes,
    options.min_count,
    sampled,
    file.size(),
    file.block_count(),
  )
  var (survey, batches, kept) = count_buckets(edit file, sampled.catalog, filter, options)
  var pass_number = 1
  if options.stats { io.print_error("pass 1: {survey.summary()}") }
  if budget.wider_filter(options.memory.bytes, survey, filter, file.size()) is some(wider) {
    // The new counters need the room that the old bits and the kept baskets took.
    _ = take kept
    (filter, pass_number) = (wider, 2)
    (survey, batches, kept) = count_buckets(edit file, survey.into_catalog(), filter, options)
    if options.stats { io.print_error("pass 2: {survey.summary()}") }
  }

  if not survey.has_a_pair() { fail NothingToFind.no_pairs }
  if rules.products is some(list) and not list.listings.any((name, _) => survey.was_bought(name)) {
    fail NothingToFind.none_bought
  }

  print(report.header)
  var first = 0, end = survey.frequent.size
  while first < survey.frequent.size {
    pass_number += 1
    (counted, plan) = count_exactly(file, batches, options, survey, filter, edit kept, first, end)
    if options.stats {
      io.print_error("pass {pass_number}: {counted.summary(survey)}")
    }

    print_companions(counted, survey, plan.spare_slots / budget.slots_per_line, options, rules)
    (first, end) = (counted.end, exact_pass.next_end(survey, first, counted.end))
  }
}

// Makes the first pass. It also returns the batches that it read, and those that it could keep.
fn count_buckets(
  edit file: BasketFile,
  take catalog: Catalog,
  filter: Filter,
  options: Options,
) -> (Survey, Batches, Kept) {
  // No block is left out of this pass, or of the later ones' batches.
  claim before FirstPass.finish(finished) { finished.seen.size == (old file).block_count() }
  claim if succeeds { result.1.finished == file.block_count() }

  if filter.wants_huge_pages() { cores.use_huge_pages() }
  var kept = Kept.new(filter.room_for_baskets)
  var first_pass = FirstPass.new(catalog, filter.layouts, filter.strips, options.min_count)
  var batches = Batches.new(file.block_count(), budget.room_for_batch(options.memory.bytes))
  steps = file.steps()
  for n, numbers in steps {
    invariant batches.finished + batches.waiting.size == steps[..n].flat_map(step => step).size
    invariant first_pass.seen.size == batches.finished
    invariant batches.waiting.size == 0
      or batches.finished + batches.waiting.size < batches.block_count

    blocks = file.read_first(numbers, text => Parsed.of(parse(text, options, first_pass.catalog)))
    batch = batches.add(first_pass.baskets_of(blocks)) else continue
    first_pass.add(batch)
    kept.add_if_it_fits(batch)
  }

  file.fail_if_changed()
  (first_pass.finish(), batches, kept)
}

// Makes a pass for the products in first..end, which uses up any baskets that were kept.
fn count_exactly(
  file: BasketFile,
  batches: Batches,
  options: Options,
  survey: Survey,
  filter: Filter,
  edit kept: Kept,
  first: Size,
  end: Size,
) -> (Counted, Plan) {
  // It reads only what's compared with the first pass's text, and gives no counts for a file that
  // was found to have changed.
  claim never uses files except [BasketFile.read_again, BasketFile.fail_if_changed]
  claim if succeeds {
    BasketFile.fail_if_changed returned _ and BasketFile.read_again never failed
  }

  // Every batch has just been compared with the file, even one that was kept.
  claim before ExactPass.add(_, batch, _) {
    last BasketFile.read_again(_, numbers, _) returned _ and numbers.size == batch.size
  }

  // No batch is left out.
  claim before ExactPass.finish(finished, _) {
    finished.given.size == batches.numbers.sum(numbers => numbers.size)
  }

  (counts, plan) = budget.for_exact_pass(options.memory.bytes, survey, filter, edit kept)
  var pass = ExactPass.new(survey, counts, plan, first, end)
  for numbers in batches.numbers {
    // The budget's counts start blank, and each batch keeps them exact.
    invariant pass.is_exact(survey)

    batch = if kept.next() is some(blocks) {
      if blocks.size != numbers.size { panic("every pass has the same batches") }
      _ = file.read_again(numbers, text => text.size)
      blocks
    } else {
      file.read_again(numbers, text => Baskets.of(parse(text, options, survey.catalog)))
    }

    pass.add(batch, survey)
  }

  file.fail_if_changed()
  (pass.finish(survey.min_count), plan)
}

fn take_sample(file: BasketFile, options: Options) -> Sample {
  var found = Sample.new()
  for numbers in sample.batches(file.block_count()) {
    found.add(file.peek(numbers, text => parse(text, options, found.catalog)))
  }

  found.ranked()
}

fn parse(text: [u8], options: Options, catalog: Catalog) -> Lines {
  lines.parse(text, options.separator.byte, catalog)
}

// One core prints a job's text while the others make the next jobs'.
fn print_companions(counted: Counted, survey: Survey, room: Size, options: Options, rules: Rules) {
  report.each_round(counted, survey, room, round => {
    _ = cores.fold(
      round.jobs(survey, budget.room_for_job(options.memory.bytes, cores.count())),
      :in_order,
      0,
      job => round.text_of(job, counted, survey, rules),
      (edit _, take text) => print(text),
    )
  })
}

fn print(text: [u8]) {
  io.with_stdout(add => add(text)) catch cause { fail OutputLost { cause } }
}

fn report_error(exit_code: u8, message: Str) -> u8 {
  io.report(exit_code, "bought-together: {system.unquoted_line(message)}")
}

fn main() -> u8 {
  options = cli.read<Options>("bought-together") catch e { return cli.report(e) }
  name = options.name_of(:baskets)
  run(options) catch e {
    return match e {
      BadLine(line) =>
        report_error(1, "{options.name_of(line.input)}:{line.number}: {line.problem.message}")
      EmptyList(_) => report_error(1, "{options.name_of(:list)}: no products")
      NothingToFind(:no_pairs) =>
        report_error(1, "{name}: no basket has two different products, so check --separator")
      NothingToFind(:none_bought) => report_error(
        1,
        "{options.name_of(:list)}: none of its products is in any basket, so check --separator",
      )
      LongLine(_) => report_error(1, "{name}: a line is longer than 4 GB")
      NotRegular(_) =>
        report_error(2, "{name}: it's read more than once, so it has to be a file of known size")
      io.Error(cause) => report_error(2, cause.unquoted())
      OutputLost(lost) => report_error(3, "the output is incomplete: {lost.cause.unquoted()}")
    }
  }

  0
}
