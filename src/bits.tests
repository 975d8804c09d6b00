test "both ways give the set bits in order" (bits: u64, usual: u8) {
  expected = List.filled_by(64, k => u32(k)).filter(k => (bits >> Int(k)) & 1 == 1)
  var visited = List<u32>(), listed = [u32(0); 64]
  each_bit(bits, k => visited.push(k))
  count = list_bits(bits, 100, usual % 65, edit listed)
  expect visited == expected and listed[..count] == expected.map(k => k + 100)
}

expect [0, 1, 63, 64, 65].map(count => low_bits(count).count_ones()) == [0, 1, 63, 64, 64]
