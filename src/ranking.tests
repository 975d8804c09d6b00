fn product_with(count: Size, standing: Size) -> Product {
  Product { count, name_start: 0, name_size: 0, standing: u32(standing) }
}

// The counts are close together, so that many lifts are equal, or differ only in their last bits.
test "it gives the order of the exact lifts" (offsets: List<(u8, u8)>, scale: u8, spare_bits: u8) {
  base = 1 << (scale % 50)
  companions = List.filled_by(offsets.size, n => Companion {
    together: base + Int(offsets[n].0 % 4),
    product: product_with(2 * base + 2 + Int(offsets[n].1 % 8), standing: n * 7919 % 10_007),
  })

  var order: List<u64> = [9]
  rank(companions, 14 + spare_bits % 19, edit order)

  // The slow sort would hide a mistake in the quick one.
  var quick_order = List<u64>()
  rank_quickly(companions, 14 + spare_bits % 19, edit quick_order)
  expect quick_order == order
  expect order.sorted() == List.filled_by(companions.size, n => u64(n))
  for at in 1..order.size {
    (a, b) = (companions[Int(order[at - 1])], companions[Int(order[at])])
    excess = i128(a.together) * i128(b.product.count) - i128(b.together) * i128(a.product.count)
    expect (excess, b.product.standing) > (0, a.product.standing)
  }
}

test "the highest and lowest shares are in order" {
  shares = [(1, 1 << 56), (1, 1), (1, 2)]
  companions = shares.map(((together, count)) => Companion {
    together,
    product: product_with(count, standing: 0),
  })

  var order = List<u64>()
  rank(companions, each(0, 32), edit order)
  expect order == [1, 2, 0]
}

test "two lifts that floats put the wrong way round are still in order" {
  big = 1 << 53
  companions = [
    Companion { together: big - 2, product: product_with(big + 1, standing: 0) },
    Companion { together: big + 1, product: product_with(big + 3, standing: 1) },
  ]

  var order = List<u64>()
  rank_quickly(companions, 1, edit order)
  expect order == [0, 1]
  rank(companions, 1, edit order)
  expect order == [1, 0]
}
