import ./problem { Problem }

fn postfix(text: Str) -> Text {
  var tokens = Tokens(1, text)
  parse(edit tokens)
    .map(term => match term {
      :number(number) => "{number.nearest(1)}"
      :name(name) => name
      :side_of(side, name) => "{side.name}:{name}"
      :operator(operator) => "{operator.name}"
    })
    .join(" ")
}

test "products bind before sums, and both from the left" {
  expect postfix("1 - 2 - 3 * 4 / 5") == "1 2 subtract 3 4 multiply 5 divide subtract"
  expect postfix("-(a + b) * c") == "0 a b add subtract c multiply"
}

test "a side's name is only special before a bracket" {
  expect postfix("top(case.top) + top") == "top:case.top top add"
}

test "an unfinished expression is refused" {
  expect postfix("(1 + 2") fails Problem { message: "expected `)`, but the line ends", .. }
  expect postfix("1 + y") fails Problem {
    message: "expected a number or a name, but found `y`",
    ..,
  }

  expect postfix("(".repeat(5000)) fails Problem { message: "this is nested too deeply", .. }
}

test "a mixed number is one factor, and can't be mistaken for a subtraction" {
  expect postfix("2 * 1 3/4 / 5") == "2 1 3 4 divide add multiply 5 divide"
  expect postfix("1 - 3/4") == "1 3 4 divide subtract"
  expect postfix("1 000") fails Problem { message: "expected `/`, but the line ends", .. }
  expect postfix("1-3/4") fails Problem {
    message: "a number like `1-1/2` can be read two ways. Write it as `1 1/2` or as `1 - 1/2`",
    ..,
  }
}

test "two numbers side by side aren't added up unless they make a mixed number" {
  expect postfix(
    each("1 200/2", "600 18/2", "18.2 1/2", "1 1/2.5", "1.2.3/4", "3/4 1/8")
  ) fails Problem {
    message: "two numbers need an operator between them, unless they're a whole number and a proper fraction, as in `1 1/2`",
    ..,
  }
}
