test "three thirds make a whole" {
  third = Fraction.read("800").apply(:divide, Fraction.read("3"))
  expect third.nearest(1000) == 266_667
  expect third.apply(:add, third).apply(:add, third) == Fraction.read("800.00")
}

test "each operator" {
  (half, minus_third) = (Fraction.read(".5"), Fraction(1, -3))
  expect half.apply(:add, minus_third) == Fraction(1, 6)
  expect half.apply(:subtract, minus_third) == Fraction(5, 6)
  expect half.apply(:multiply, minus_third) == Fraction(-1, 6)
  expect half.apply(:divide, minus_third) == Fraction(-3, 2)
}

test "what can't be worked out is refused" {
  expect Fraction(1, 1).apply(:divide, Fraction(0, 5)) fails :divided_by_zero
  expect Fraction.read("99999999999999999999") fails :too_many_digits
  expect Fraction.read("0.00000000000000000001") fails :too_many_digits

  extreme = Fraction(Int.min_value(), Int.max_value())
  expect extreme.apply(each(:add, :multiply), extreme) fails :too_many_digits
}

test "rounding keeps the distance between two positions" (halves: i16, distance: i16) {
  position = Fraction(halves, 2)
  expect position.apply(:add, Fraction(distance, 1)).nearest(1) == position.nearest(1) + distance
}
