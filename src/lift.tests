test "a pair that's exactly as common as chance predicts isn't suggested" {
  counts = Counts { baskets: 100, product: 20, companion: 50, together: 10 }
  expect not counts.is_suggested() and counts.lift_in_hundredths() == 100
  expect Counts { ..counts, together: 11 }.is_suggested()
}

test "the smallest excess is seen, in more baskets than a float could tell apart" {
  half = 1 << 53
  counts = Counts { baskets: 2 * half + 1, product: half, companion: half, together: half / 2 }
  expect counts.is_suggested()
  expect not Counts { ..counts, baskets: 2 * half }.is_suggested()
}

test "a lift is rounded to the nearest hundredth" {
  expect Counts { baskets: 9, product: 2, companion: 4, together: 1 }.lift_in_hundredths() == 113
  expect Counts { baskets: 4, product: 3, companion: 3, together: 3 }.lift_in_hundredths() == 133
}

test "a lift is rounded the same way in very many baskets" {
  scale = 1 << each(0..50)
  counts = Counts { baskets: 9 * scale, product: 2 * scale, companion: 4 * scale, together: scale }
  expect counts.lift_in_hundredths() == 113
}

test "a lift that equals the threshold doesn't pass, in any number of baskets" {
  scale = 1 << each(0..=51)
  counts = Counts {
    baskets: 20 * scale,
    product: 8 * scale,
    companion: 3 * scale,
    together: 3 * scale,
  }

  expect counts.passes(Threshold { hundredths: 249 })
  expect not counts.passes(Threshold { hundredths: 250 })
  expect Counts { ..counts, baskets: 20 * scale + 1 }.passes(Threshold { hundredths: 250 })
}

test "with a margin of 3, a count of 100 is taken as 70" {
  counts = Counts { baskets: 1000, product: 100, companion: 100, together: 100 }
  expect counts.passes(Threshold { hundredths: 699, margin: 3 })
  expect not counts.passes(Threshold { hundredths: 700, margin: 3 })
}

test "a count that the margin takes to zero or below never passes" {
  together = each(1..=10)
  counts = Counts { baskets: 1 << each(20, 56), product: together, companion: together, together }
  expect counts.passes(Threshold { margin: 3 }) == (together == 10)
}

// The lowered count is root * (root - 3), so its lift is exactly 2.
test "one basket decides a tie with the margin, in any number of baskets" {
  root = 7 + (1 << each(0..=26))
  counts = Counts {
    baskets: 4 * root * root,
    product: root * root,
    companion: 2 * root * (root - 3),
    together: root * root,
  }

  threshold = Threshold { hundredths: 200, margin: 3 }
  expect not counts.passes(threshold)
  expect Counts { ..counts, baskets: counts.baskets + 1 }.passes(threshold)
}

test "nothing overflows on either side of the switch to big integers" {
  sizes = [1, (1 << 8) - 1, (1 << 28) - 1, 1 << 28, (1 << 48) - 1, 1 << 48, (1 << 56) - 1, 1 << 56]
  threshold = Threshold { hundredths: each(100, 100_000_000), margin: each(0, 10) }
  for baskets in sizes {
    for together in sizes {
      for product in sizes {
        counts = Counts { baskets, product, companion: product, together }
        expect counts.passes(threshold) == counts.passes_at_any_size(threshold)
      }
    }
  }
}
