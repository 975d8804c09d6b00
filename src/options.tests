test "a lift is written in digits, with one or two decimals if it has a point" {
  texts = ["1", "1.0", "1.01", "1.1", "002.50", "1000000", "1000000.00"]
  expect texts.map(text => LiftAbove.read(text)?.hundredths)
    == [100, 100, 101, 110, 250, 100_000_000, 100_000_000]
  expect LiftAbove.read(each("0.99", "1000000.01", "99999999999999999999", "-2")) is none
  expect LiftAbove.read(each("", ".", "2.", ".99", "2.500", "2..5", "2.+5", "2,5")) is none
  expect LiftAbove.read(each("+2", " 2", "2 ", "1e2", "1_0", "inf")) is none
}
