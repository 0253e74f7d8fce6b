fn checked(line: Int, text: Str) -> List<Token> {
  tokens = Tokens(line, text)
  tokens.check()
  tokens.all
}

test "a dot belongs to a number, a path or a range" {
  expect checked(1, "0..1.5 case.tür_2..b\t.. .5 # 3 @ $") == [
    :number("0"),
    :symbol(".."),
    :number("1.5"),
    :word("case.tür_2"),
    :symbol(".."),
    :word("b"),
    :symbol(".."),
    :number(".5"),
  ]
}

test "a stray character is named" {
  expect checked(7, `3/4"`) fails Problem { line: 7, message: "`\"` has no meaning here", .. }
  expect checked(7, "18.") fails Problem { message: "`.` has no meaning here", .. }
  expect checked(7, "\u{1b}") fails Problem { message: "U+001b has no meaning here", .. }
}

test "a comment can't hide what an editor shows as the next line" {
  expect checked(7, "let a = 1  # one\rdado shelf into side depth 6") fails Problem {
    message: "U+000d looks like a line break, but doesn't end this comment. Start a new line there",
    ..,
  }

  expect checked(7, "# nothing follows\r \r") == []
}

test "a line with mistakes still has its first token and its brace, and the first is reported" {
  tokens = Tokens(7, each("} ; \{", "}... \{"))
  expect tokens.is_at("}") and tokens.has_opening_brace
  expect checked(7, "} ; 1-1/2 \{ # a\rb") fails Problem { message: "`;` has no meaning here", .. }
}
