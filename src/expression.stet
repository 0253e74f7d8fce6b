// Arithmetic on numbers, names and the sides of panels.
import ./fraction { Fraction, Operator }
import ./geometry { Axis, Side }
import ./tokens { Tokens }

pub type Term =
  | number(Fraction)
  | name(Text)
  | side_of(Side, Text)  // as in `top(shelf)`
  | operator(Operator)

// The terms are in postfix order, so that a long sum needs no recursion to work out.
pub type Expression = List<Term>

// These words may follow an open range, as in `x 0.. y 0..300`, so they can't be names.
pub fn is_reserved(word: Str) -> Bool { Axis.from_name(word) is not none or word == "grain" }

pub fn is_next(tokens: Tokens) -> Bool {
  match tokens.peek() {
    :number(_) => true
    :word(word) => not is_reserved(word)
    :symbol(symbol) => symbol == "(" or symbol == "-"
    :stray(_) | :end => false
  }
}

pub fn parse(edit tokens: Tokens) -> Expression {
  var terms = List<Term>()
  add_sum(edit tokens, edit terms) catch TooDeep(_) {
    fail tokens.problem("this is nested too deeply")
  }

  terms
}

fn add_sum(edit tokens: Tokens, edit terms: List<Term>) {
  add_product(edit tokens, edit terms)
  loop {
    operator: Operator = if tokens.eat("+") {
      :add
    } else if tokens.eat("-") {
      :subtract
    } else {
      return
    }

    add_product(edit tokens, edit terms)
    terms.push(:operator(operator))
  }
}

// What a factor comes after in its product, which decides how much is read as one number.
type After =
  | spaced_operator  // a numeral, a mixed number or a fraction, as in `W / 3/4`
  | unspaced_slash   // only a numeral, as in `W/3`
  | other            // a numeral or a mixed number

fn add_product(edit tokens: Tokens, edit terms: List<Term>) {
  add_factor(edit tokens, edit terms, :other)
  loop {
    is_spaced = tokens.is_spaced()
    operator: Operator = if tokens.eat("*") {
      :multiply
    } else if tokens.eat("/") {
      :divide
    } else {
      return
    }

    after: After = match operator {
      _ if is_spaced => :spaced_operator
      :divide => :unspaced_slash
      else => :other
    }

    add_factor(edit tokens, edit terms, after)
    terms.push(:operator(operator))
  }
}

fn add_factor(edit tokens: Tokens, edit terms: List<Term>, after: After) {
  max_depth 1000

  if tokens.eat("-") {
    terms.push(number(tokens, "0"))
    add_factor(edit tokens, edit terms, after)
    terms.push(:operator(:subtract))
  } else if tokens.eat("(") {
    add_sum(edit tokens, edit terms)
    tokens.demand(")")
  } else if tokens.peek() is :number(_) {
    add_number(edit tokens, edit terms, after)
  } else {
    name = parse_path(edit tokens, "a number or a name")
    if Side.from_name(name) is some(side) and tokens.eat("(") {
      terms.push(:side_of(side, parse_path(edit tokens, "a panel's name")))
      tokens.demand(")")
    } else {
      terms.push(:name(name))
    }
  }
}

const missing_operator = "two numbers need an operator between them, unless they're a whole number and a proper fraction, as in `1 1/2`"

// Reads `1 1/2`, `3/4` or `18.2`, as far as what it comes after allows.
fn add_number(edit tokens: Tokens, edit terms: List<Term>, after: After) {
  if after != :unspaced_slash and tokens.ahead() is [_, :number(_), ..] {
    return add_mixed_number(edit tokens, edit terms)
  }

  if after == :spaced_operator and is_at_unspaced_fraction(tokens) {
    _ = add_fraction(edit tokens, edit terms)
  } else {
    _ = add_numeral(edit tokens, edit terms, "a number")
  }

  // As in `W/2 1/8`, this one can't begin a mixed number. A mistake in the fraction is told first.
  if tokens.peek() is :number(_) {
    _ = add_fraction(edit tokens, edit terms)
    fail tokens.problem(missing_operator)
  }
}

fn is_at_unspaced_fraction(tokens: Tokens) -> Bool {
  tokens.ahead() is [:number(_), :symbol("/"), :number(_), ..] and not tokens.is_spaced(ahead: 1)
}

fn add_mixed_number(edit tokens: Tokens, edit terms: List<Term>) {
  whole = add_numeral(edit tokens, edit terms, "a number")
  (numerator, denominator) = add_fraction(edit tokens, edit terms)
  if not is_mixed_number(whole, numerator, denominator) { fail tokens.problem(missing_operator) }
  terms.push(:operator(:add))
}

// In anything else of that shape, it's likelier that an operator has been left out.
fn is_mixed_number(whole: Str, numerator: Str, denominator: Str) -> Bool {
  if whole.has('.') { return false }              // as in `18.2 1/2`
  if numerator.starts_with("0") { return false }  // as in `2 000 / 2`

  // The fraction has to be proper, unlike that of `600 18/2`.
  numerator.to_int() is some(above) and denominator.to_int() is some(below) and above < below
}

// Returns its two numerals, as they're written.
fn add_fraction(edit tokens: Tokens, edit terms: List<Term>) -> (Text, Text) {
  numerator = add_numeral(edit tokens, edit terms, "a numerator")
  tokens.demand("/")
  denominator = add_numeral(edit tokens, edit terms, "a denominator")
  terms.push(:operator(:divide))
  (numerator, denominator)
}

// Returns it as it's written.
fn add_numeral(edit tokens: Tokens, edit terms: List<Term>, wanted: Str) -> Text {
  :number(digits) = tokens.peek() else fail tokens.expected(wanted)
  terms.push(number(tokens, digits))
  tokens.skip()
  digits
}

fn number(tokens: Tokens, digits: Str) -> Term {
  :number(Fraction.read(digits) catch e { fail tokens.problem(e.message) })
}

// Reads a name, which may have dots in it.
pub fn parse_path(edit tokens: Tokens, wanted: Str) -> Text {
  :word(word) = tokens.peek() else fail tokens.expected(wanted)
  if is_reserved(word) { fail tokens.expected(wanted) }
  tokens.skip()
  word
}
