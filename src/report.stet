// Turns each product's companions into text, a line for each, with the highest lift first.
import ./catalog { ProductId }
import ./counted { Counted }
import ./lift { Counts }
import ./line_text
import ./product { Product }
import ./ranking { Companion }
import ./shortlist { Candidates, Rules }
import ./survey { Survey }

pub const header = "product\tcompanion\ttogether\tlift\n"

// A product that another was bought with, and in how many baskets. It takes the room of
// `budget.slots_per_line` of a table's slots.
type Pairing { product: ProductId, together: Size }

// Some products with consecutive places, whose text one core makes.
pub data Job { first: Size, end: Size }

// The products from `first` on that are printed together. Product `first + n` has the companions
// from_tables[bounds[n]..bounds[n + 1]], and those outside the tables.
pub type Round { first: Size, bounds: List<Int>, from_tables: List<Pairing> }

// Visits rounds that cover the counted range. The tables have a pair once, and it's printed for
// both of its products, so its lines are gathered for a few products at a time, at most `room` of
// them.
pub fn each_round<E>(counted: Counted, survey: Survey, room: Size, visit: fn(Round) fails E) {
  // The range's product number n has the tables' pairs from starts[n] to starts[n + 1].
  var starts = List.filled(counted.end - counted.first + 1, 0)
  each_in_tables(counted, counted.first, counted.end, (number, _, _) => { starts[number + 1] += 1 })
  for number in 1..starts.size { starts[number] += starts[number - 1] }

  from_tables = List.filled(min(room, starts[starts.size - 1]), Pairing { product: 0, together: 0 })
  var round = Round { first: counted.first, bounds: [], from_tables }
  while round.first < counted.end {
    rest = starts[round.first - counted.first..]
    round.bounds =
      rest[..rest.partition_point(start => start - rest[0] <= room)].map(at => at - rest[0])
    if round.bounds.size < 2 { panic("there's always room for one product's companions") }
    round.gather(counted, survey)
    visit(round)
    round.first = round.end()
  }
}

fn Round.end(self) -> Size { @first + @bounds.size - 1 }

fn Round.gather(edit self, counted: Counted, survey: Survey) {
  var next = copy @bounds
  each_in_tables(counted, @first, @end(), (number, other, together) => {
    @from_tables[next[number]] = Pairing { product: survey.frequent[other], together }
    next[number] += 1
  })
}

// Visits the tables' pairs of the products in first..end, in no particular order. It gives the
// product's number in that range, the other one's place and their count.
inline fn each_in_tables(counted: Counted, first: Size, end: Size, visit: fn(Int, u32, Size)) {
  for list in counted.lists {
    list.each((pair, count) => {
      if first <= pair.due < end { visit(pair.due - first, pair.other, count) }
      if first <= pair.other < end { visit(pair.other - first, pair.due, count) }
    })
  }
}

fn Round.from_tables_of(self, place: Size) -> [Pairing] {
  @from_tables[@bounds[place - @first]..@bounds[place - @first + 1]]
}

// A job has as many products as are sure to fit their text in `room` bytes, or else just one.
pub fn Round.jobs(self, survey: Survey, room: Size) -> List<Job> {
  longest_name = survey.frequent.map(id => Int(survey.products[id].name_size)).max() else 0

  // Neither a count nor a lift is above the number of baskets.
  rest_of_line = "\t\t{survey.basket_count}\t{survey.basket_count}.00\n".size
  var jobs = List<Job>(), bytes = room
  for place in @first..@end() {
    id = survey.frequent[place]
    lines = 1 + @from_tables_of(place).size + survey.most_outside_tables(id)
    most = lines * (Int(survey.products[id].name_size) + longest_name + rest_of_line)
    if bytes + most > room {
      jobs.push(Job { first: place, end: place })
      bytes = 0
    }

    jobs[jobs.size - 1].end += 1
    bytes += most
  }

  jobs
}

// Returns the job's lines.
pub simd fn Round.text_of(
  self,
  job: Job,
  counted: Counted,
  survey: Survey,
  rules: Rules,
) -> List<u8> {
  // Nothing else is written.
  claim before write_lines(_, of, written, _, _) {
    every companion in written { is_printed(of, companion, survey, rules) }
  }

  // What's written is the shortlist of them all, each ranked once, with the highest lift first.
  claim before write_lines(_, _, written, positions, _) {
    last Rules.pick(used, ranked, candidates) returned shown
      and identical(used, rules)
      and candidates.companions == written
      and candidates.names == survey.catalog.all_names()
      and shown == positions
      and if every companion in written { companion.product.count > 0 } {
        ranking.is_ranking(ranked, written)
      }
  }

  var text = List<u8>()
  var pairings = List<Pairing>()
  var companions = List<Companion>()
  var order = List<u64>()
  for place in job.first..job.end {
    // Each step fetches what the next one reads.
    pairings.clear()
    pairings.extend(@from_tables_of(place))
    counted.each_outside_tables(survey.frequent[place], survey, (other, together) => {
      survey.products.prefetch(other)
      if together >= survey.min_count { pairings.push(Pairing { product: other, together }) }
    })

    product = survey.products[survey.frequent[place]]
    choose(pairings, product, survey, rules, edit companions)
    ranking.rank(companions, survey.frequent.size.bit_width(), edit order)
    shown = rules.pick(order, Candidates { companions, names: survey.catalog.all_names() })
    write_lines(edit text, product, companions, shown, survey)
  }

  text
}

// The companion's share of the product's baskets has to be above its share of all baskets, and by
// as much as the threshold asks, unless it's the offer.
spec fn is_printed(product: Product, companion: Companion, survey: Survey, rules: Rules) -> Bool {
  :above(least) = rules.lift else return true
  counts = Counts {
    baskets: survey.basket_count,
    product: product.count,
    companion: companion.product.count,
    together: companion.together,
  }

  counts.together * counts.baskets > counts.companion * counts.product
    and (counts.is_above(least) or rules.is_offer(companion.product, survey.catalog.all_names()))
}

spec fn companion_of(pairing: Pairing, survey: Survey) -> Companion {
  Companion {
    together: pairing.together,
    product: survey.products.get(pairing.product)
      else Product { count: 0, name_start: 0, name_size: 0 },
  }
}

inline fn choose(
  pairings: [Pairing],
  product: Product,
  survey: Survey,
  rules: Rules,
  edit companions: List<Companion>,
) {
  claim companions == pairings
    .map(pairing => companion_of(pairing, survey))
    .filter(companion => is_printed(product, companion, survey, rules))

  names = survey.catalog.all_names()
  companions.clear()
  for pairing in pairings {
    companion = Companion { together: pairing.together, product: survey.products[pairing.product] }
    names.prefetch(companion.product.name_start)
    names.prefetch(companion.product.name_start + 31)
    counts = counts_of(product, companion, survey)
    if rules.admits(companion.product, counts, names) { companions.push(companion) }
  }
}

inline fn write_lines(
  edit text: List<u8>,
  product: Product,
  companions: [Companion],
  order: [u64],
  survey: Survey,
) {
  names = survey.catalog.all_names()
  name = product.name_onward(names)
  var at = text.size
  for position in order {
    companion = companions[Int(position)]
    other_name = companion.product.name_onward(names)
    room = name.1 + other_name.1 + line_text.room_besides_names
    if at + room > text.size { text.grow_by(room + 2048, 0) }
    lift = counts_of(product, companion, survey).lift_in_hundredths()
    at = line_text.write_line(edit text, at, name, other_name, companion.together, lift)
  }

  text.truncate(at)
}

inline fn counts_of(product: Product, companion: Companion, survey: Survey) -> Counts {
  Counts {
    baskets: survey.basket_count,
    product: product.count,
    companion: companion.product.count,
    together: companion.together,
  }
}
