test "a report quotes the responsible lines in order, and marks the main one" {
  source = "let a = 1\n\n\tlet b = a \u{1b}[2J\nlet c = b".lines()
  problem = Problem { line: 3, message: "b is wrong", causes: Lines.of([4, 3, 1]) }
  expect problem.report("box.joinery", source) == """
    box.joinery:3: b is wrong
      1 | let a = 1
    > 3 | let b = a \u{fffd}[2J
      4 | let c = b
    """
}
