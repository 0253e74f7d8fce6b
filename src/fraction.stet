// Exact arithmetic for dimensions, so that three thirds of a width add up to that width.

// Always in its lowest terms.
pub type Fraction { numerator: Int, denominator: Int } where denominator > 0

pub type Operator = add | subtract | multiply | divide

pub table ArithmeticError | message: Str {
  divided_by_zero         | "this divides by zero"
  too_many_digits         | "a number here has too many digits to be worked out exactly"
}

pub fn Fraction.new(numerator: i128, denominator: i128) -> Fraction {
  if denominator == 0 { fail ArithmeticError.divided_by_zero }

  var divisor = denominator, remainder = numerator
  while remainder != 0 { (divisor, remainder) = (remainder, divisor % remainder) }
  if (divisor < 0) != (denominator < 0) { divisor = -divisor }

  Fraction { numerator: narrow(numerator / divisor), denominator: narrow(denominator / divisor) }
}

fn narrow(number: i128) -> Int { Int.of(number) else fail ArithmeticError.too_many_digits }

// Reads digits with at most one point among them, such as "18.2".
pub fn Fraction.read(digits: Str) -> Fraction {
  (whole, after_point) = digits.cut('.')
  decimals = after_point else ""
  numerator = "{whole}{decimals}".to_int() else fail ArithmeticError.too_many_digits
  denominator = Int(10).checked_pow(decimals.size) else fail ArithmeticError.too_many_digits
  Fraction(numerator, denominator)
}

pub fn Fraction.apply(self, operator: Operator, other: Fraction) -> Fraction {
  (a, b) = (i128(@numerator), i128(@denominator))
  (c, d) = (i128(other.numerator), i128(other.denominator))
  match operator {
    :add => Fraction(a * d + c * b, b * d)
    :subtract => Fraction(a * d - c * b, b * d)
    :multiply => Fraction(a * c, b * d)
    :divide => Fraction(a * d, b * c)
  }
}

pub fn Fraction.to_whole(self) -> Int? {
  if @denominator == 1 { @numerator } else { none }
}

// Returns the nearest whole number of 1/parts. A tie always goes up, and not away from zero, so
// that two positions that are a whole number of parts apart stay that far apart.
pub fn Fraction.nearest(self, parts: u32) -> i128 {
  dividend = 2 * i128(@numerator) * parts + @denominator
  divisor = 2 * i128(@denominator)
  dividend / divisor - if dividend % divisor < 0 { 1 } else { 0 }
}
