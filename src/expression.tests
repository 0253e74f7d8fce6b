import sim
import ./drawing
import ./test_support/helpers { complaints }
import ./lines { Lines }
import ./problem { Problem }
import ./scope { Scope, Value }

fn postfix(text: Str) -> Text {
  var tokens = Tokens(1, text)
  tokens.check()
  parse(edit tokens)
    .map(term => match term {
      :number(number) => "{number.nearest(1)}"
      :name(name) => name
      :side_of(side, name) => "{side.name}:{name}"
      :operator(operator) => "{operator.name}"
    })
    .join(" ")
}

test "products bind before sums, and both from the left" {
  expect postfix("1 - 2 - 3 * 4 / 5") == "1 2 subtract 3 4 multiply 5 divide subtract"
  expect postfix("-(a + b) * c") == "0 a b add subtract c multiply"
}

test "a side's name is only special before a bracket" {
  expect postfix("top(case.top) + top") == "top:case.top top add"
}

test "an unfinished expression is refused" {
  expect postfix("(1 + 2") fails Problem { message: "expected `)`, but the line ends", .. }
  expect postfix("1 + y") fails Problem {
    message: "expected a number or a name, but found `y`",
    ..,
  }

  expect postfix("(".repeat(5000)) fails Problem { message: "this is nested too deeply", .. }
}

test "a mixed number is one factor, and can't be mistaken for a subtraction" {
  expect postfix("2 * 1 3/4 / 5") == "2 1 3 4 divide add multiply 5 divide"
  expect postfix("1 - 3/4") == "1 3 4 divide subtract"
  expect postfix("1 000") fails Problem { message: "expected `/`, but the line ends", .. }
  expect postfix("1-3/4") fails Problem {
    message: "a number like `1-1/2` can be read two ways. Write it as `1 1/2` or as `1 - 1/2`",
    ..,
  }
}

test "two numbers side by side aren't added up unless they make a mixed number" {
  expect postfix(
    each("1 200/2", "600 18/2", "18.2 1/2", "1 1/2.5", "1.2.3/4", "3/4 1/8")
  ) fails Problem {
    message: "two numbers need an operator between them, unless they're a whole number and a proper fraction, as in `1 1/2`",
    ..,
  }
}

// Lines 1 to 3.
const inches = "units inch\nmaterial ply 3/4\nlet W = 36"

test "a minus that's left out after a division is refused" {
  expect complaints("{inches}\npanel door ply x 0..{each("W/2 1/8", "W/1 1/2")} y 0.. z 0..30")
    == "4: two numbers need an operator between them, unless they're a whole number and a proper fraction, as in `1 1/2`"
}

test "a space doesn't group thousands" {
  expect complaints("""
    material ply 18.2
    clearance 0.2
    panel side ply x 0.. y 0..300 z 0..2000
    panel shelf ply x side..600 y 0..300 z 2 000 / 2..
    dado shelf into side depth 6
    """)
    == "4: two numbers need an operator between them, unless they're a whole number and a proper fraction, as in `1 1/2`"
}

const two_ways = "a number like `1-1/2` can be read two ways. Write it as `1 1/2` or as `1 - 1/2`"

test "a space before its slash doesn't make `1-1/2` a half" {
  cleat = "panel cleat oak x 0..24 y 0..{each("1-1 / 2", "1-1 /2")} z 0.."
  expect complaints("units inch\nmaterial oak 3/4\n{cleat}") == "3: {two_ways}"
}

fn blanks(panels: Str) -> List<Text> {
  sheets = drawing.to_sheets("{inches}\n{panels}".lines())
  sheets.lines().filter(line => line.starts_with("Blank: ")).map(line => "{line}")
}

test "a fraction or a mixed number can be a divisor" {
  expect blanks("""
    panel a ply x 0..W / 3/4 y 0..36 / 1 1/2 z 0..
    panel b ply x 0..W / 6/25.4 y 0..4 1/2 / 1 1/2 z 1..
    panel c ply x W / -3/4..0 y 0..W/ 1 1/2 z 2..
    panel d ply x 0..W /3/4 y 0..W / 3/4/2 z 3..
    """)
    == [
      "Blank: 48 long (grain) x 24 wide x 0.75 thick, ply",
      "Blank: 152.4 long (grain) x 3 wide x 0.75 thick, ply",
      "Blank: 48 long (grain) x 24 wide x 0.75 thick, ply",
      "Blank: 48 long (grain) x 24 wide x 0.75 thick, ply",
    ]
}

test "other division goes from the left" {
  expect blanks("""
    panel door ply x 0..W/2 - 1/8 y 0..W/3/4 z 0..  # and so on...
    panel strip ply x 0..W / 3 / 4 y 0.. .75 z 1..
    panel block ply x 0..1 1/2/2 y 0..0.5 z 2..
    """)
    == [
      "Blank: 17.875 long (grain) x 3 wide x 0.75 thick, ply",
      "Blank: 3 long (grain) x 0.75 wide x 0.75 thick, ply",
      "Blank: 0.75 long (grain) x 0.5 wide x 0.75 thick, ply",
    ]
}

// The ways to spell a number that README.md gives. A mixed number's denominator is `part + rest`.
type Digits = Int where 1 <= it <= 40

type Spelled =
  | whole(Digits)
  | tenths(Digits)
  | fraction(Digits, Digits)
  | over_tenths(Digits, Digits)
  | mixed(whole: Digits, part: Digits, rest: Digits)

fn Spelled.text(self) -> Text {
  match self {
    :whole(whole) => "{whole}"
    :tenths(tenths) => "{tenths / 10}.{tenths % 10}"
    :fraction(above, below) => "{above}/{below}"
    :over_tenths(above, tenths) => "{above}/{tenths / 10}.{tenths % 10}"
    :mixed(whole, part, rest) => "{whole} {part}/{part + rest}"
  }
}

// Returns a numerator and a denominator.
fn Spelled.value(self) -> (Int, Int) {
  match self {
    :whole(whole) => (whole, 1)
    :tenths(tenths) => (tenths, 10)
    :fraction(above, below) => (above, below)
    :over_tenths(above, tenths) => (10 * above, tenths)
    :mixed(whole, part, rest) => (whole * (part + rest) + part, part + rest)
  }
}

// Returns none unless all of the text is one expression. W is 36.
fn value_of(text: Str) -> Fraction? {
  var tokens = Tokens(1, text)
  tokens.check()
  terms = parse(edit tokens) catch _ { return none }
  if tokens.peek() is not :end { return none }

  var scope = Scope(:mm)
  scope.define("W", :dimension(Value { number: Fraction(36, 1), sources: Lines() }))
  scope.value(terms).number
}

test "two numbers need an operator, or else make a mixed number" (first: Spelled, second: Spelled) {
  ((a, b), (c, d)) = (first.value(), second.value())
  sum = Fraction(a * d + c * b, b * d)
  expect value_of("{first.text()} + {second.text()}") == sum
  expect value_of("-{first.text()} - {second.text()}") == Fraction(-a * d - c * b, b * d)
  expect value_of("{first.text()} * {second.text()}") == Fraction(a * c, b * d)
  expect value_of("{first.text()} / {second.text()}") == Fraction(a * d, b * c)

  is_mixed = first is :whole(_) and second is :fraction(_, _) and c < d
  expect value_of("{first.text()} {second.text()}") == if is_mixed { some(sum) } else { none }
}

type Zeros = Int where 0 <= it <= 3
type Part = Int where 0 <= it <= 40

const slashes: List<Text> = ["/", " / ", "/ ", " /", "\t/", "  /\t"]

test "a mixed number's fraction is proper, and begins with a digit from 1 to 9" (
  whole: Digits,
  zeros: Zeros,
  above: Part,
  below: Digits,
) {
  is_mixed = zeros == 0 and 0 < above < below
  for slash in slashes {
    for before in ["", "-", "W - ", "2 * ", "W / "] {
      text = "{before}{whole} {"0".repeat(zeros)}{above}{slash}{below}"
      expected = if is_mixed { value_of("{before}({whole} + {above}/{below})") } else { none }
      expect (text, value_of(text)) == (text, expected)
    }
  }
}

test "only a space beside its minus settles a number like `1-1/2`" (
  whole: Digits,
  above: Digits,
  below: Digits,
) {
  for slash in slashes {
    fraction = "{above}{slash}{below}"
    expect complaints("let a = {whole}-{fraction}") == "1: {two_ways}"
    for minus in [" - ", "- ", " -", "\t-"] {
      check_reads_as("{whole}{minus}{fraction}", "({whole}) - ({above}/{below})")
    }
  }
}

const dividends: List<Text> = [
  "36", "1.5", "3/4", "4 1/2", "W", "-W", "(W - 1)", "2 * W", "W / 3/4",
]

const signs: List<Text> = ["", "-", "- ", "--"]

test "a numeral after a slash with no space is the whole divisor" (numeral: Digits, next: Spelled) {
  for dividend in dividends {
    for sign in signs {
      quotient = "{dividend}/{sign}{numeral}"
      expect value_of("{quotient} {next.text()}") is none

      for rest in ["", " - {next.text()}", "/{numeral + 1}"] {
        check_reads_as("{quotient}{rest}", "(({dividend})/({sign}{numeral})){rest}")
      }
    }
  }
}

fn check_reads_as(text: Str, bracketed: Str) {
  expect value_of(bracketed) is not none
  expect (text, value_of(text)) == (text, value_of(bracketed))
}

test "a spaced operator takes two numbers as if in brackets" (first: Spelled, second: Spelled) {
  for operator in ["+", "-", "*", "/"] {
    for left in [first.text(), "-{first.text()}"] {
      for right in [second.text(), "-{second.text()}"] {
        check_reads_as("{left} {operator} {right}", "({left}) {operator} ({right})")
      }
    }
  }
}

test "a product has no more digits to work out than it would with brackets" {
  check_reads_as("4000000000 * 3000000000/8000000000", "(4000000000) * (3000000000/8000000000)")
}

test "any number after a slash with a space is one divisor, and ends there" (divisor: Spelled) {
  for dividend in dividends {
    for slash in [" / ", "/ ", " /", "\t/"] {
      signed = "{sim.one_of(signs)}{divisor.text()}"
      for rest in ["", " / 7", "/ 7", " /7", "/W", "/(7)", "/-7", "*7", " / 1 1/2"] {
        check_reads_as("{dividend}{slash}{signed}{rest}", "(({dividend})/({signed})){rest}")
      }

      // Only a whole number can go on to make a mixed number.
      longer = value_of("{dividend}{slash}{signed} 1/8")
      expect longer
        == if divisor is :whole(_) { value_of("({dividend})/({signed} 1/8)") } else { none }
    }
  }
}

test "the slash within a mixed number doesn't divide, even with spaces" {
  check_reads_as("1 1 / 2/3", "(1 + 1/2)/3")
  check_reads_as("W / 1 1 / 2", "W/(1 + 1/2)")
}

test "a result with too many digits is refused" {
  expect complaints("""
    material ply 18
    let r = 1.6180339887
    panel top ply x 0..100.5*r*r y 0..100 z 0..
    """)
    == "3 (2): a number here has too many digits to be worked out exactly"
}
