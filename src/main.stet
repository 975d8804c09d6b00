// bought-together FILE [OPTIONS]
//
// Makes the passes over the file, and prints each product's companions as soon as they're counted.
import cli
import cores
import io
import system
import ./basket_file { LongLine, NotRegular }
import ./budget { Allowance }
import ./counted { Counted }
import ./first_pass { FirstPass }
import ./line_rules { BadLine }
import ./options { Options }
import ./passes { Passes }
import ./product_list { EmptyList }
import ./report
import ./shortlist { Rules }
import ./survey { Survey }

type OutputLost { cause: io.Error }

// What comes of the wrong separator, in the baskets or in the list. An empty table would pass for
// success.
type NothingToFind = no_pairs | none_bought

// The whole method. A sample shapes the hash, the first pass finds the buckets that may have a
// frequent pair, and the exact passes count just the pairs in those.
fn run(options: Options) {
  // Input that's refused prints nothing, not even the header.
  claim if fails BadLine(_) | EmptyList(_) | NothingToFind(_) { print never called }

  // Every first pass goes through `count_buckets`, so its claims cover them all.
  claim never uses FirstPass.new except [Passes.count_buckets]
  claim never uses FirstPass.finish except [Passes.count_buckets]

  rules = options.read_rules()
  var passes = Passes.new(options)
  sample = passes.take_sample()
  groundwork = passes.make_first(sample)
  if nothing_to_find(groundwork.survey, rules) is some(reason) { fail reason }

  print(report.header)
  passes.make_exact(groundwork, (counted, survey, room) => {
    print_companions(counted, survey, room, rules, options.memory.bytes)
  })
}

fn nothing_to_find(survey: Survey, rules: Rules) -> NothingToFind? {
  if not survey.has_a_pair() { return :no_pairs }
  list = try rules.products
  if list.listings.any((name, _) => survey.was_bought(name)) { none } else { :none_bought }
}

// One core prints a job's text while the others make the next jobs'.
fn print_companions(
  counted: Counted,
  survey: Survey,
  room: Size,
  rules: Rules,
  allowance: Allowance,
) {
  report.each_round(counted, survey, room, round => {
    _ = cores.fold(
      round.jobs(survey, budget.room_for_job(allowance, cores.count())),
      :in_order,
      0,
      job => round.text_of(job, counted, survey, rules),
      (edit _, take text) => print(text),
    )
  })
}

fn print(text: [u8]) {
  io.with_stdout(add => add(text)) catch cause { fail OutputLost { cause } }
}

fn report_error(exit_code: u8, message: Str) -> u8 {
  io.report(exit_code, "bought-together: {system.unquoted_line(message)}")
}

fn main() -> u8 {
  options = cli.read<Options>("bought-together") catch e { return cli.report(e) }
  name = options.name_of(:baskets)
  run(options) catch e {
    return match e {
      BadLine(line) =>
        report_error(1, "{options.name_of(line.input)}:{line.number}: {line.problem.message}")
      EmptyList(_) => report_error(1, "{options.name_of(:list)}: no products")
      NothingToFind(:no_pairs) =>
        report_error(1, "{name}: no basket has two different products, so check --separator")
      NothingToFind(:none_bought) => report_error(
        1,
        "{options.name_of(:list)}: none of its products is in any basket, so check --separator",
      )
      LongLine(_) => report_error(1, "{name}: a line is longer than 4 GB")
      NotRegular(_) =>
        report_error(2, "{name}: it's read more than once, so it has to be a file of known size")
      io.Error(cause) => report_error(2, cause.unquoted())
      OutputLost(lost) => report_error(3, "the output is incomplete: {lost.cause.unquoted()}")
    }
  }

  0
}
