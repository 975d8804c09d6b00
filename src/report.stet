// Prints each product's companions, a line for each, with the highest lift first.
import ./catalog { ProductId }
import ./exact_pass { FrequentPairs }
import ./first_pass { Survey }
import ./lift { Counts }
import ./pair_table { PairCount }

pub const header = "product\tcompanion\ttogether\tlift\n"

// It's no larger than a table's slot, which is the unit that room is given in.
type Companion { id: ProductId, together: Size }

// Lift is the same in both directions, so a pair is a suggestion for both its products or neither.
pub fn keep_suggestions(edit pairs: FrequentPairs, survey: Survey) {
  for edit list in pairs.lists {
    list.retain(entry => {
      companion = Companion { id: entry.pair.partner, together: entry.count }
      companion.counts(entry.pair.owner, survey).is_suggested()
    })
  }
}

// Writes the lines of the products in the pairs' range. A pair is stored once and printed for both
// of its products, so the lines are gathered for a few products at a time, at most `room` of them.
pub fn write<E>(pairs: FrequentPairs, survey: Survey, room: Size, print: fn([u8]) fails E) {
  // The lines of the range's product number n are those from starts[n] to starts[n + 1].
  var starts = List.filled(pairs.end - pairs.first + 1, 0)
  each_companion(pairs, pairs.first, pairs.end, (number, _) => { starts[number + 1] += 1 })
  for number in 1..starts.size { starts[number] += starts[number - 1] }

  var companions = List.filled(min(room, starts[starts.size - 1]), Companion { id: 0, together: 0 })
  var first = pairs.first
  while first < pairs.end {
    rest = starts[first - pairs.first..]
    bounds = rest[..rest.partition_point(start => start - rest[0] <= room)].map(at => at - rest[0])
    if bounds.size < 2 { panic("there's always room for one product's companions") }
    gather(pairs, first, bounds, edit companions)
    for number in 0..bounds.size - 1 {
      edit own = companions[bounds[number]..bounds[number + 1]]
      print(lines_of(ProductId(first + number), edit own, survey))
    }

    first += bounds.size - 1
  }
}

// Puts the companions of product `first + n` in companions[bounds[n]..bounds[n + 1]].
fn gather(pairs: FrequentPairs, first: Size, bounds: [Int], edit companions: [Companion]) {
  var next = copy bounds[..bounds.size - 1]
  each_companion(pairs, first, first + next.size, (number, companion) => {
    companions[next[number]] = companion
    next[number] += 1
  })
}

// Visits each companion of the products in first..end, with the product's number in that range.
fn each_companion(pairs: FrequentPairs, first: Size, end: Size, visit: fn(Int, Companion)) {
  for list in pairs.lists {
    for PairCount { pair, count } in list {
      if first <= pair.owner < end {
        visit(pair.owner - first, Companion { id: pair.partner, together: count })
      }

      if first <= pair.partner < end {
        visit(pair.partner - first, Companion { id: pair.owner, together: count })
      }
    }
  }
}

fn lines_of(product: ProductId, edit companions: [Companion], survey: Survey) -> Text {
  companions.sort_with((a, b) => goes_before(a, b, product, survey))
  var lines = ""
  for companion in companions {
    hundredths = companion.counts(product, survey).lift_in_hundredths()
    lines.add("{survey.frequent.name(product)}\t{survey.frequent.name(companion.id)}\t")
    lines.add("{companion.together}\t{hundredths / 100}.{(hundredths % 100).zero_pad(2)}\n")
  }

  lines
}

// Equal lifts go by count, and then by name.
fn goes_before(a: Companion, b: Companion, product: ProductId, survey: Survey) -> Bool {
  (of_a, of_b) = (a.counts(product, survey), b.counts(product, survey))
  if of_a.has_more_lift_than(of_b) { return true }
  if of_b.has_more_lift_than(of_a) { return false }
  (-a.together, a.id) < (-b.together, b.id)
}

fn Companion.counts(self, product: ProductId, survey: Survey) -> Counts {
  Counts {
    baskets: survey.basket_count,
    product: survey.counts[product],
    companion: survey.counts[@id],
    together: @together,
  }
}
