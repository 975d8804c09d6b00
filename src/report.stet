// Prints each product's companions, a line for each, with the highest lift first.
import parallel
import ./exact_pass { FrequentPairs }
import ./first_pass { Place, Survey }
import ./lift { Counts }
import ./pair_table { PairCount }

pub const header = "product\tcompanion\ttogether\tlift\n"

// A thread turns this many lines into text at once, and this many of those jobs are then printed.
const lines_per_job = 1024
const jobs_per_round = 32

// It's no larger than a table's slot, which is the unit that room is given in.
type Line { product: Place, companion: Place, together: Size }

const blank_line = Line { product: 0, companion: 0, together: 0 }

// Lift is the same in both directions, so a pair is a suggestion for both its products or neither.
pub fn keep_suggestions(edit pairs: FrequentPairs, survey: Survey) {
  pairs.lists.parallel_each((_, edit list) => {
    list.retain(entry => due_line(entry).counts(survey).is_suggested())
  })
}

// Writes the lines of the products in the pairs' range. A pair is stored once and printed for both
// of its products, so the lines are gathered for a few products at a time, at most `room` of them.
pub fn write<E>(pairs: FrequentPairs, survey: Survey, room: Size, print: fn([u8]) fails E) {
  // The lines of the range's product number n are those from starts[n] to starts[n + 1].
  var starts = List.filled(pairs.end - pairs.first + 1, 0)
  each_line(pairs, pairs.first, pairs.end, line => { starts[line.product - pairs.first + 1] += 1 })
  for number in 1..starts.size { starts[number] += starts[number - 1] }

  var lines = List.filled(min(room, starts[starts.size - 1]), blank_line)
  var first = pairs.first
  while first < pairs.end {
    rest = starts[first - pairs.first..]
    bounds = rest[..rest.partition_point(start => start - rest[0] <= room)].map(at => at - rest[0])
    if bounds.size < 2 { panic("there's always room for one product's companions") }
    gather(pairs, first, bounds, edit lines)

    // allow(slow-guard): Checking the bounds costs far less than sorting between them.
    parallel.parts(edit lines, bounds, (_, edit own) => {
      own.sort_with((a, b) => goes_before(a, b, survey))
    })

    print_lines(lines[..bounds[bounds.size - 1]], survey, print)
    first += bounds.size - 1
  }
}

// Puts the lines of product `first + n` in lines[bounds[n]..bounds[n + 1]].
fn gather(pairs: FrequentPairs, first: Size, bounds: [Int], edit lines: [Line]) {
  var next = copy bounds[..bounds.size - 1]
  each_line(pairs, first, first + next.size, line => {
    lines[next[line.product - first]] = line
    next[line.product - first] += 1
  })
}

// Visits the lines of the products in first..end, in no particular order.
inline fn each_line(pairs: FrequentPairs, first: Size, end: Size, visit: fn(Line)) {
  for list in pairs.lists {
    for entry in list {
      line = due_line(entry)
      if first <= line.product < end { visit(line) }
      if first <= line.companion < end {
        visit(Line { ..line, product: line.companion, companion: line.product })
      }
    }
  }
}

fn due_line(entry: PairCount) -> Line {
  Line { product: entry.pair.due, companion: entry.pair.other, together: entry.count }
}

// Orders two lines of the same product. Equal lifts go by count, and then by name.
fn goes_before(a: Line, b: Line, survey: Survey) -> Bool {
  (of_a, of_b) = (a.counts(survey), b.counts(survey))
  if of_a.has_more_lift_than(of_b) { return true }
  if of_b.has_more_lift_than(of_a) { return false }
  (-a.together, a.companion) < (-b.together, b.companion)
}

fn print_lines<E>(lines: [Line], survey: Survey, print: fn([u8]) fails E) {
  for round in lines.chunks(lines_per_job * jobs_per_round) {
    texts = parallel.map(round.chunks(lines_per_job).list(), job => text_of(job, survey))
    for text in texts { print(text) }
  }
}

fn text_of(lines: [Line], survey: Survey) -> Text {
  var text = ""
  for line in lines {
    hundredths = line.counts(survey).lift_in_hundredths()
    text.add("{survey.name(line.product)}\t{survey.name(line.companion)}\t")
    text.add("{line.together}\t{hundredths / 100}.{(hundredths % 100).zero_pad(2)}\n")
  }

  text
}

fn Line.counts(self, survey: Survey) -> Counts {
  Counts {
    baskets: survey.basket_count,
    product: survey.counts[@product],
    companion: survey.counts[@companion],
    together: @together,
  }
}
