// The spec, done in the slow and obvious way. It shares no code with the program.

data Line { product: Text, companion: Text, together: Int, lift: F64 }

// Each option is none if it wasn't given.
pub data Shortlist {
  lift_in_hundredths: Int? = none,
  margin: Int? = none,
  top: Int? = none,
  products: Map<Text, Text>? = none,  // Each one's category, which is empty if it has none.
  per_category: Int? = none,
  offer: Text? = none,
}

pub type Refusal = empty_list | no_pairs | none_bought

// Returns why there's no table at all, for files that have no bad line.
pub fn refusal(baskets: [List<Text>], shortlist: Shortlist) -> Refusal? {
  if shortlist.products is some(listed) and listed.is_empty() { return :empty_list }
  if baskets.all(basket => Set.of(basket).size < 2) { return :no_pairs }
  listed = try shortlist.products
  if baskets.flatten().any(product => listed.has(product)) { none } else { :none_bought }
}

pub fn expected_output(
  baskets: [List<Text>],
  min_count: Int,
  all: Bool,
  shortlist: Shortlist = Shortlist {},
) -> Text {
  sets = baskets.filter(basket => not basket.is_empty()).map(basket => Set.of(basket))
  products = Set.of(baskets.flatten()).keys()
  var lines = List<Line>()
  for product in products {
    with_product = sets.filter(set => set.has(product))
    for companion in products {
      together = with_product.count(set => set.has(companion))
      if companion == product or together < min_count { continue }

      // One division of small whole numbers is exact enough to keep every tie.
      with_companion = sets.count(set => set.has(companion))
      lift = F64(together * sets.size) / F64(with_product.size * with_companion)

      // There can only be a tie if the root is whole, and then all of this is exact.
      lowered = F64(together) - F64(shortlist.margin else 0) * F64(together).sqrt()
      passes = lowered * F64(100 * sets.size)
        > F64((shortlist.lift_in_hundredths else 100) * with_product.size * with_companion)
      is_kept_offer = shortlist.offer == companion and lift > 1.0
      if all or passes or is_kept_offer { lines.push(Line { product, companion, together, lift }) }
    }
  }

  lines.sort_by(line => (line.product[..], -line.lift, -line.together, line.companion[..]))
  var output = "product\tcompanion\ttogether\tlift\n"
  var shown = Map<Text, List<Text>>()
  for line in lines {
    edit earlier = shown.get_or_insert(line.product, [])
    is_offer = shortlist.offer == line.companion
    if not is_offer and shortlist.top == earlier.size { continue }
    if shortlist.products is some(listed) {
      category = listed.get(line.companion) else continue
      alike = earlier.count(other => listed[other] == category)
      if not is_offer and category != "" and shortlist.per_category == alike { continue }
    }

    if not is_offer { earlier.push(line.companion) }
    lift = (line.lift + 1e-9).to_fixed(2)  // A half is rounded up.
    output.add("{line.product}\t{line.companion}\t{line.together}\t{lift}\n")
  }

  output
}
