// bought-together FILE [OPTIONS]
//
// Makes the passes over the file, and prints each product's companions as soon as they're counted.
import cli
import io
import settings
import system
import ./basket_file { BasketFile, NotRegular }
import ./baskets { BadLine, Separator }
import ./budget { Allowance, Plan }
import ./exact_pass { ExactPass, FrequentPairs }
import ./first_pass { FirstPass, Survey }
import ./report

// Suggests products that are often bought together. FILE has a basket on each line.
data Options {
  file: cli.File,
  min_count: MinCount = 10,                     // how many baskets a pair has to be in
  memory: Memory = Memory { bytes: 64 << 20 },  // how much the pairs may take, such as 500K or 2G
  separator: Separator = :comma,                // what's between the products on a line
}

Options is cli.Cli {
  file as "FILE",
  min_count as "-c --min-count N",
  memory as "-m --memory SIZE",
  separator as "-s --separator"
}

type MinCount = Int where it >= 1, "has to be at least 1"
type Memory { bytes: Allowance }

Memory is Shown {
  fn text(self) -> Text {
    if @bytes % (1 << 20) == 0 { "{@bytes >> 20}M" } else { "{@bytes}" }
  }
}

Memory is FromText {
  misfit = "has to be a size from 1K to 256T, such as 64M"

  fn read(text: Str) -> Memory? {
    Memory { bytes: try Allowance.of(try settings.SizeBase.binary.parse_size(text)) }
  }
}

type OutputLost { cause: io.Error }

fn run(options: Options) {
  file = BasketFile.open(options.file.path())
  per_shard = budget.buckets_per_shard(options.memory.bytes, file.size())
  var first_pass = FirstPass.new(options.separator, per_shard)
  file.each_block(block => first_pass.add(block))
  survey = first_pass.finish(options.min_count)

  plan = budget.plan(options.memory.bytes, per_shard, u32(survey.frequent.size()))
  io.with_stdout(print => print(report.header)) catch cause { fail OutputLost { cause } }
  var first = 0
  while first < survey.frequent.size() {
    var pairs = count_pairs(file, options.separator, survey, plan, first)
    for edit list in pairs.lists { list.retain(entry => report.is_suggested(entry, survey)) }
    io.with_stdout(print => report.write(pairs, survey, plan.spare_slots, print)) catch cause {
      fail OutputLost { cause }
    }

    first = pairs.end
  }
}

fn count_pairs(
  file: BasketFile,
  separator: Separator,
  survey: Survey,
  plan: Plan,
  first: Size,
) -> FrequentPairs {
  var pass = ExactPass.new(separator, survey, plan, first)
  file.each_block(block => pass.add(block, survey))
  pass.finish(survey.min_count)
}

fn report_error(exit_code: u8, message: Str) -> u8 {
  io.report(exit_code, "bought-together: {system.unquoted_line(message)}")
}

fn main() -> u8 {
  options = cli.read<Options>("bought-together") catch e { return cli.report(e) }
  name = options.file.text()
  run(options) catch e {
    return match e {
      BadLine(line) => report_error(1, "{name}:{line.number}: {line.problem.message}")
      NotRegular(_) => report_error(2, "{name}: it's read more than once, so it has to be a file")
      io.Error(cause) => report_error(2, cause.unquoted())
      OutputLost(lost) => report_error(3, "the output is incomplete: {lost.cause.unquoted()}")
    }
  }

  0
}
