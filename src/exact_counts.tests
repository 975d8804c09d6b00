type Step = add(u8, u32) | add_bits(u8, u64) | fill_low_bits(u8)

test "it agrees with a plain list" (steps: List<Step>) {
  var counts = ExactCounts.new(70), model = List.filled(70, 0)
  for step in steps {
    match step {
      :add(at, amount) => {
        counts.add(at % 70, amount)
        model[at % 70] += amount
      }
      :add_bits(first, bits) => {
        counts.add_bits(first % 7, bits)
        for k in 0..64 { model[Int(first % 7) + k] += Int((bits >> k) & 1) }
      }
      :fill_low_bits(at) => {
        counts.add(at % 70, u32(0xffff - model[at % 70] % 0x1_0000))
        model[at % 70] |= 0xffff
      }
    }
  }

  expect List.filled_by(70, at => counts.get(at)) == model
  for k in 0..64 {
    expect ((counts.above_zero(5) >> k) & 1 == 1) == (model[5 + k] > 0)
  }
}
