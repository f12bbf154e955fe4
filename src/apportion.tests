type Whole = Decimal(0)

test "odd coins go to the shares that lost most, and then to the later ones" {
  expect split(100, [1, 1, 1]) == [33, 33, 34]
  expect split(10, [4, 0, 2]) == [7, 0, 3]
  expect split(1, [1, 1, 0]) == [0, 1, 0]
}

test "the largest amounts and weights don't overflow" {
  most = Int.max_value()
  expect split(most, [most, most]) == [most / 2, most / 2 + 1]
}

test "agrees with the standard library, which breaks ties the other way" (
  amount: Coins,
  first: u8,
  others: List<u8>,
) {
  var weights: List<Weight> = [Int(first) + 1]
  for weight in others { weights.push(Int(weight)) }
  backward = weights.reversed().map(weight => Int(weight))
  expected = Whole.units(amount).split_by_weights(backward) else panic("a weight is positive")
  expect split(amount, weights) == expected.reversed().map(share => share.units)
}
