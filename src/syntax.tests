import ./test_support/helpers { complaints }

test "a panel's ranges may be open at either end, and come in any order" {
  drawing = parse("units inch\n\n# a side\npanel side ply z a..b x ..a y b.. grain z".lines())
  (a, b): (Expression, Expression) = ([:name("a")], [:name("b")])
  ranges = Map<Axis, Range>.of_pairs([(:x, :up_to(a)), (:y, :from(b)), (:z, :between(a, b))])
  panel = Panel { name: "side", material: "ply", ranges, grain: :z }
  expect drawing
    == Drawing { unit: :inch, statements: [Statement { line: 4, command: :panel(panel) }] }
}

test "every line that can't be read is reported" {
  expect complaints("""
    units feet
    let a = 1, b 2
    let z = 3
    material ply 18mm
    panel p ply x 0.. y 0..1
    panel p ply x 0.. x 1..
    panel p ply x 0 y 0..1 z 0..1
    panel p ply x 0.. y 0..1 z 0..1 grain up
    shelf 3
    units mm
    """)
    == """
      1: expected `mm` or `inch`, but found `feet`
      2: expected `=`, but found `2`
      3: `z` can't be used as a name
      4: expected the end of the line, but found `mm`
      5: expected a range for `z`, but the line ends
      6: `x` is given twice
      7: expected `..`, but found `y`
      8: expected `x`, `y` or `z`, but found `up`
      9: expected a statement, such as `let`, `panel` or `dado`, but found `shelf`
      10: `units` can only be the drawing's first statement
      """
}

test "a joint needs its hosts and one depth" {
  expect complaints("""
    dado a, b into c, d through clearance 0 depth 6
    dado a b depth 6
    rabbet a into b through
    rabbet a into b depth 6 depth 7
    """)
    == """
      2: expected `into`, but found `b`
      3: expected `depth`, but the line ends
      4: `depth` is given twice
      """
}

test "a tenon is either through or has a depth, and only it has a shoulder" {
  expect complaints("""
    tenon a into b through thickness 6 shoulder 5
    tenon a into b thickness 6
    tenon a into b through depth 6
    dado a into b depth 6 shoulder 6
    dado a into b depth 6 thickness 6
    """)
    == """
      2: expected `depth`, but the line ends
      3: a through tenon takes its depth from its host
      4: only a tenon has a `shoulder`
      """
}

test "`flush` takes one side, needs a tongue's thickness, and can be a name" {
  expect complaints("""
    dado flush into flush flush top depth flush thickness flush
    tenon a into b through flush left
    rabbet a into b depth 6 flush top
    dado a into b depth 6 thickness 6 flush up
    dado a into b depth 6 thickness 6 flush top flush bottom
    """)
    == """
      3: a rabbet needs a `thickness` to be `flush` with one face
      4: expected `left`, `right`, `front`, `back`, `bottom` or `top`, but found `up`
      5: `flush` is given twice
      """
}

test "`notch` takes a side and a number, once for each side, and can be a name" {
  expect complaints("""
    dado notch into notch notch left left(notch) depth notch notch right (notch)
    tenon a into b through notch left 5
    dado a into b depth 6 notch 5
    dado a into b depth 6 notch top
    rabbet a into b notch top 5 depth 6 notch top 5
    """)
    == """
      2: only a dado or a rabbet has a `notch`
      3: expected `left`, `right`, `front`, `back`, `bottom` or `top`, but found `5`
      4: expected a number or a name, but the line ends
      5: `notch top` is given twice
      """
}

test "an assembly is opened and closed once" {
  expect complaints("assembly a(w, h) \{\n}\nassembly b() \{\n}\nplace c = a(1, 2) x ..5", :reading)
    == ""
  expect complaints("assembly a \{\nlet w = 1") == "1: `a` has no closing `}`"
  expect complaints("assembly a(w \{\n}\n}") == """
    1: expected `)`, but found `\{`
    3: there's no assembly to close
    """
  expect complaints("assembly a \{\nassembly b \{\n}")
    == "2 (1): `a` has to be closed before another assembly is defined"
  expect complaints("place c = a x 0..5")
    == "1: an assembly has its own size, so its ranges have to be open, as in `x 0..`"
}

// Each of these ends a line in some editor.
const line_ends: List<Text> = [
  "\n",
  "\r\n",
  "\r",
  "\u{b}",
  "\u{c}",
  "\u{85}",
  "\u{2028}",
  "\u{2029}",
]

test "however a line ends, the next statement is either read or complained of" {
  (comment, end) = (each("", " #", " # note", " # a # b "), each(line_ends))
  between = each("", "{end}", "# more{end}")
  drawing = parse("let a = 1{comment}{end}{between}let b = 2".lines()) catch problems {
    expect not end.has('\n') and problems.all.map(problem => problem.line) == [1]
    return
  }

  expect drawing.statements.size == 2
}

const every_statement = """
  units inch
  material ply 23/32  # as measured
  clearance .01

  assembly tee(w) \{
    panel a ply x 0.. y 0..0.75 z .5..w  # 1 # 2
    dado a, b into c.d depth 1 1/2
  }
  let h = -(2 * top(a))
  place one = tee(9) turn z 90 x ..400
  """

test "three or more dots are refused anywhere in a line, except in its comment" {
  (dots, source) = (".".repeat(each(3..=5)), every_statement.lines())
  index = each(0..source.size)
  line = source[index]
  for at in 0..=line.size {
    dotted = "{line[..at]}{dots}{line[at..].trim_prefix("..").trim_prefix(".")}"
    var mistyped = copy source
    mistyped[index] = dotted
    first = complaints(mistyped.join("\n"), :reading).lines().first()
    if line[..at].has('#') {
      expect first is none
    } else {
      expect first is some(said) and said.starts_with("{index + 1}: ") and said.contains("dots")
    }
  }
}

test "a stray character in a heading doesn't get its `}` blamed" {
  expect complaints("""
    material ply 18.2
    clearance 0.2
    assembly a(w; h) \{
      panel p ply x 0..w y 0..h z 0..
    }
    place q = a(100, 200)
    """)
    == "3: `;` has no meaning here"
}

const slips: List<Text> = ["", ";", "...", " 1-1/2", "s", " ", ".a", "(", "\{", "#", "# \r."]

test "a slip anywhere in a heading or after a `}` is blamed on no other line" {
  source = "assembly a(w, h) \{\n  let d = w\n}\nassembly b \{\n}\nplace c = b".lines()
  (index, slip) = (each(0, 2, 3), each(slips))
  line = source[index]
  for at in 0..=line.size {
    for end in at..=min(at + 1, line.size) {
      var mistyped = copy source
      wrong = "{line[..at]}{slip}{line[end..]}"
      mistyped[index] = wrong

      // A heading that's commented out, or a `}` that's gone, can't be told from one that's
      // missing.
      code = wrong.cut('#').0.trim()
      if if index == 2 { not code.starts_with("}") } else { not code.has('\{') and at <= 8 } {
        continue
      }

      others = complaints(mistyped.join("\n"), :reading)
        .lines()
        .filter(said => not said.starts_with("{index + 1}: "))
      expect (wrong, others) == (wrong, [])
    }
  }
}

const bad_headings: List<Text> = [
  "assembly b(w; h) \{",
  "assembly b(w; h)",
  "assembly b(w \{",
  "asembly b \{",
  "assembly...b",
]

test "a heading that's refused accounts for just one `}`, even within an assembly" {
  heading = each(bad_headings)
  expect complaints("{heading}\n}\n}").lines()[1..] == ["3: there's no assembly to close"]

  inner = each(heading, "assembly b \{")
  expect complaints("assembly a \{\n{inner}\n}\n}\nassembly c \{\n}\n}").lines()[1..]
    == ["7: there's no assembly to close"]
}

test "no other line that can't be read accounts for a `}`" {
  line = each("let a = 1;", "assemblyman;", "let assembly = ;", "; # assembly a \{")
  expect complaints("{line}\n}").lines()[1..] == ["2: there's no assembly to close"]
}

test "a stray character after a `}` doesn't get the next heading blamed" {
  expect complaints("""
    material ply 18
    assembly tray \{
      panel base ply x 0..200 y 0..300 z 0..
    };
    assembly pair \{
      place one = tray
    }
    place all = pair
    """)
    == "4: `;` has no meaning here"
}

test "a heading whose name can't be read still opens an assembly, and counts as a statement" {
  expect complaints("assembly a(w \{\nassembly b \{\n}\n}\nunits mm") == """
      1: expected `)`, but found `\{`
      2 (1): `assembly` has to be closed before another assembly is defined
      5: `units` can only be the drawing's first statement
      """
}
