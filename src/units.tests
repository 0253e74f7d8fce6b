test "lengths print without trailing zeros" {
  expect [0, 50, 18_200, 100_000, -1].map(steps => Unit.mm.text(steps))
    == ["0", "0.05", "18.2", "100", "-0.001"]
  expect Unit.inch.to_steps(Fraction(1, 64)) == 15_625
  expect Unit.inch.text(15_625) == "0.015625"
}

type Steps = Int where 0 <= it <= 1_000_000_000

test "a printed length reads back exactly" (unit: Unit, steps: Steps) {
  expect unit.to_steps(Fraction.read(unit.text(steps))) == steps
}

test "a length beyond a million is refused" {
  expect Unit.mm.to_steps(Fraction(-1_000_000, 1)) == -1_000_000_000
  expect Unit.mm.to_steps(Fraction.read("1000000.001")) is none
  expect Unit.inch.to_steps(Fraction(Int.max_value(), 1)) is none
}
