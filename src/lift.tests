test "a pair that's exactly as common as chance predicts isn't suggested" {
  counts = Counts { baskets: 100, product: 20, companion: 50, together: 10 }
  expect not counts.is_suggested() and counts.lift_in_hundredths() == 100
  expect Counts { ..counts, together: 11 }.is_suggested()
}

test "the smallest excess is seen, in more baskets than a float could tell apart" {
  half = 1 << 53
  counts = Counts { baskets: 2 * half + 1, product: half, companion: half, together: half / 2 }
  expect counts.is_suggested()
  expect not Counts { ..counts, baskets: 2 * half }.is_suggested()
}

test "a lift is rounded to the nearest hundredth" {
  expect Counts { baskets: 9, product: 2, companion: 4, together: 1 }.lift_in_hundredths() == 113
  expect Counts { baskets: 4, product: 3, companion: 3, together: 3 }.lift_in_hundredths() == 133
}

test "a lift is rounded the same way in very many baskets" {
  scale = 1 << each(0..50)
  counts = Counts { baskets: 9 * scale, product: 2 * scale, companion: 4 * scale, together: scale }
  expect counts.lift_in_hundredths() == 113
}
