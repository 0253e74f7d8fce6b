// These tests run the real main on a simulated machine.
import server/scenarios { CommandResult, run_command, start_command, write_file }
import ./drawing

const side = "material ply 18.2\npanel side ply x 0.. y 0..300 z 0..700"

fn with_tool(scene: fn()) {
  scenarios.run(main, autostart: false, files: [("side", side)], scene)
}

test "a drawing gets its sheets" with scenarios {
  with_tool(() => {
    expect run_command("side") == CommandResult {
      stdout: """
        Machining sheets for 1 panel. Unit: mm.
        Lay each panel with face A up and its grain running from left to right. X is measured from its
        left end, Y from its near edge, and Z up from face B. Measure from that same corner of the wood
        when you turn it over. Sizes include tongues, and cuts include clearances.

        == side ==
        Blank: 700 long (grain) x 300 wide x 18.2 thick, ply
        In the piece: X runs up, Y runs forward, face A looks right
        No cuts.

        """,
    }

    expect run_command("-", input: "{side} grain y").stdout.contains("300 long (grain) x 700 wide")
  })
}

test "a byte-order mark and CR LF make no difference" with scenarios {
  with_tool(() => {
    expect run_command("-", input: "\u{feff}{side.replace("\n", "\r\n")}") == run_command("side")
  })
}

test "a mistake stops every sheet" with scenarios {
  with_tool(() => {
    write_file("twice", "{side}\nlet side = 2")
    expect run_command("twice") == CommandResult {
      exit_code: 1,
      stderr: """
        twice:3: `side` is already defined
          2 | panel side ply x 0.. y 0..300 z 0..700
        > 3 | let side = 2

        joinery: 1 problem, so no sheets were issued

        """,
    }
  })
}

test "a dot too many stops every sheet, and the error shows its line" with scenarios {
  ranges = each("y 0...300 z 100..", "y 0..300 z ...400")
  with_tool(() => {
    input = """
      material ply 18
      clearance 0.2
      panel side ply x 0.. y 0..300 z -100..700
      panel shelf ply x side..500 {ranges}
      dado shelf into side depth 6
      """
    expect run_command("-", input: input) == CommandResult {
      exit_code: 1,
      stderr: """
        stdin:4: there are too many dots in a row. A range has two, as in `0..300` or `0..0.75`
        > 4 | panel shelf ply x side..500 {ranges}

        joinery: 1 problem, so no sheets were issued

        """,
    }
  })
}

test "a file that can't be read" with scenarios {
  with_tool(() => {
    write_file("binary", [u8(0xff)])
    expect run_command("binary")
      == CommandResult { exit_code: 2, stderr: "joinery: binary isn't UTF-8 text\n" }
    expect run_command("x")
      == CommandResult { exit_code: 2, stderr: "joinery: \"x\": no such file or folder\n" }
    expect run_command("").exit_code == 2
    expect run_command("--help").stdout.contains("usage")
  })
}

test "a reader that goes away ends the tool with 141" with scenarios {
  with_tool(() => {
    process = start_command("side")
    process.close_output()
    expect process.wait_for_exit(1m) == 141
  })
}

test "a drawing with no panels is a mistake" with scenarios {
  with_tool(() => {
    result = run_command("-", input: each("", "assembly unused \{\n}"))
    expect result.exit_code == 1 and result.stdout == ""
    expect result.stderr.contains("so there's nothing to cut")
  })
}

const bookcase: [u8] = embed "../examples/bookcase.joinery"
const cabinet: [u8] = embed "../examples/cabinet.joinery"

test "the bookcase example" with scenarios {
  with_tool(() => {
    write_file("bookcase", bookcase)
    sheets = run_command("bookcase").stdout
    expect sheets.starts_with("Machining sheets for 7 panels. Unit: mm.")

    // The shelves span 800 - 2 * 18.2, and go 6 into each side.
    expect sheets.contains("== lower ==\nBlank: 775.6 long (grain) x 284.2 wide x 18.2 thick, ply")
  })
}

test "the cabinet example" with scenarios {
  with_tool(() => {
    write_file("cabinet", cabinet)
    sheets = run_command("cabinet").stdout
    expect sheets.starts_with("Machining sheets for 20 panels. Unit: inch.")

    // The door is 18 - 2 * 23/32 - 1/8 wide. A rail is two stiles less, and two tenons more.
    expect sheets.contains("== front.low ==\nBlank: 14.4375 long (grain) x 2.25 wide x 0.75 thick")
    expect sheets.contains("thick, oak\nIn the piece: X runs up")
  })
}

const shelves = """
  material ply 18.2
  clearance 0.2
  panel left ply x 0.. y 0..250 z 0..700
  panel right ply x ..600 y 0..250 z 0..700
  panel low ply x left..right y 0..250 z 50..
  panel top ply x left..right y 0..250 z ..700
  panel high ply x left..right y 0..250 z 380..
  rabbet top into left, right depth 9
  dado low, high into left, right depth 6
  """

fn printed(panels: Int, unit: Str, sheets: Str) -> CommandResult {
  CommandResult {
    stdout: """
      Machining sheets for {panels} panels. Unit: {unit}.
      Lay each panel with face A up and its grain running from left to right. X is measured from its
      left end, Y from its near edge, and Z up from face B. Measure from that same corner of the wood
      when you turn it over. Sizes include tongues, and cuts include clearances.

      {sheets}

      """,
  }
}

test "with --batch, like panels share the first one's sheet" with scenarios {
  sheets = """
    == left, right ==
    Make 2, as described for left.
    Blank: 700 long (grain) x 250 wide x 18.2 thick, ply
    In the piece: X runs up, Y runs forward, face A looks right
    Cut  Kind    Face  X             Y       Z           Length  Width  Depth  For
      1  rabbet  A     681.6..700    0..250  9.2..18.2      250   18.4      9  top, line 8
      2  dado    A     49.9..68.3    0..250  12.2..18.2     250   18.4      6  low, line 9
      3  dado    A     379.9..398.3  0..250  12.2..18.2     250   18.4      6  high, line 9

    == low, high ==
    Make 2, as described for low.
    Blank: 575.6 long (grain) x 250 wide x 18.2 thick, ply
    In the piece: X runs right, Y runs backward, face A looks up
    Tongue: left end, 6 long x 250 wide x 18.2 thick, into cut 2 of left, clearance 0.2
    Tongue: right end, 6 long x 250 wide x 18.2 thick, into right, clearance 0.2
    No cuts.

    == top ==
    Blank: 581.6 long (grain) x 250 wide x 18.2 thick, ply
    In the piece: X runs right, Y runs backward, face A looks up
    Tongue: left end, 9 long x 250 wide x 18.2 thick, into cut 1 of left, clearance 0.2
    Tongue: right end, 9 long x 250 wide x 18.2 thick, into right, clearance 0.2
    No cuts.
    """
  with_tool(() => {
    expect run_command("--batch -", input: shelves) == printed(5, "mm", sheets)
  })
}

test "without --batch, like panels have a sheet each" with scenarios {
  sheets = """
    == left ==
    Blank: 700 long (grain) x 250 wide x 18.2 thick, ply
    In the piece: X runs up, Y runs forward, face A looks right
    Cut  Kind    Face  X             Y       Z           Length  Width  Depth  For
      1  rabbet  A     681.6..700    0..250  9.2..18.2      250   18.4      9  top, line 8
      2  dado    A     49.9..68.3    0..250  12.2..18.2     250   18.4      6  low, line 9
      3  dado    A     379.9..398.3  0..250  12.2..18.2     250   18.4      6  high, line 9

    == right ==
    Blank: 700 long (grain) x 250 wide x 18.2 thick, ply
    In the piece: X runs up, Y runs backward, face A looks left
    Cut  Kind    Face  X             Y       Z           Length  Width  Depth  For
      1  rabbet  A     681.6..700    0..250  9.2..18.2      250   18.4      9  top, line 8
      2  dado    A     49.9..68.3    0..250  12.2..18.2     250   18.4      6  low, line 9
      3  dado    A     379.9..398.3  0..250  12.2..18.2     250   18.4      6  high, line 9

    == low ==
    Blank: 575.6 long (grain) x 250 wide x 18.2 thick, ply
    In the piece: X runs right, Y runs backward, face A looks up
    Tongue: left end, 6 long x 250 wide x 18.2 thick, into cut 2 of left, clearance 0.2
    Tongue: right end, 6 long x 250 wide x 18.2 thick, into cut 2 of right, clearance 0.2
    No cuts.

    == top ==
    Blank: 581.6 long (grain) x 250 wide x 18.2 thick, ply
    In the piece: X runs right, Y runs backward, face A looks up
    Tongue: left end, 9 long x 250 wide x 18.2 thick, into cut 1 of left, clearance 0.2
    Tongue: right end, 9 long x 250 wide x 18.2 thick, into cut 1 of right, clearance 0.2
    No cuts.

    == high ==
    Blank: 575.6 long (grain) x 250 wide x 18.2 thick, ply
    In the piece: X runs right, Y runs backward, face A looks up
    Tongue: left end, 6 long x 250 wide x 18.2 thick, into cut 3 of left, clearance 0.2
    Tongue: right end, 6 long x 250 wide x 18.2 thick, into cut 3 of right, clearance 0.2
    No cuts.
    """
  with_tool(() => {
    expect run_command("-", input: shelves) == printed(5, "mm", sheets)
  })
}

test "--batch changes nothing about a refusal" with scenarios {
  with_tool(() => {
    input = shelves.replace("depth 6", "depth 19")
    result = run_command("--batch -", input: input)
    expect result.exit_code == 1 and result.stdout == "" and result.stderr.contains("through")
    expect result == run_command("-", input: input)
  })
}

test "--batch may follow the drawing's name, and finds like panels in turned assemblies"
    with scenarios {
  text = """
    material ply 12
    material thin 5.8
    clearance 0.2
    assembly drawer \{
      panel left ply x 0.. y 0..400 z 0..100
      panel right ply x ..300 y 0..400 z 0..100
      panel front ply x left..right y 0.. z 0..100
      panel back ply x left..right y ..400 z 0..100
      panel bottom thin x left..right y front..back z 10..
      dado front into left, right depth 6 thickness 6 flush back
      dado back into left, right depth 6 thickness 6 flush front
      dado bottom into left, right, front, back depth 5
    }
    place a = drawer
    place b = drawer turn z 90 z a + 10..
    """
  sheets = """
    == a.left, a.right, b.left, b.right ==
    Make 4, as described for a.left.
    Blank: 400 long (grain) x 100 wide x 12 thick, ply
    In the piece: X runs backward, Y runs up, face A looks right
    Cut  Kind  Face  X             Y          Z      Length  Width  Depth  For
      1  dado  A     5.9..12.1     0..100     6..12     100    6.2      6  a.front, line 10
      2  dado  A     387.9..394.1  0..100     6..12     100    6.2      6  a.back, line 11
      3  dado  A     6.9..393.1    9.9..15.9  7..12   386.2      6      5  a.bottom, line 12

    == a.front, a.back, b.front, b.back ==
    Make 4, as described for a.front.
    Blank: 288 long (grain) x 100 wide x 12 thick, ply
    In the piece: X runs right, Y runs up, face A looks forward
    Tongue: left end, 6 long x 100 wide x 6 thick, into cut 1 of a.left, clearance 0.2
    Tongue: right end, 6 long x 100 wide x 6 thick, into a.right, clearance 0.2
    Cut  Kind   Face  X           Y          Z      Length  Width  Depth  For
      1  dado   B     0.9..287.1  9.9..15.9  0..5    286.2      6      5  a.bottom, line 12
      2  cheek  A     0..6        0..100     6..12     100      6      6  a.left, line 10
      3  cheek  A     282..288    0..100     6..12     100      6      6  a.right, line 10

    == a.bottom, b.bottom ==
    Make 2, as described for a.bottom.
    Blank: 386 long (grain) x 286 wide x 5.8 thick, thin
    In the piece: X runs backward, Y runs left, face A looks up
    Tongue: far edge, 5 long x 386 wide x 5.8 thick, into cut 3 of a.left, clearance 0.2
    Tongue: near edge, 5 long x 386 wide x 5.8 thick, into a.right, clearance 0.2
    Tongue: left end, 5 long x 286 wide x 5.8 thick, into cut 1 of a.front, clearance 0.2
    Tongue: right end, 5 long x 286 wide x 5.8 thick, into a.back, clearance 0.2
    No cuts.
    """
  with_tool(() => {
    write_file("drawers.joinery", text)
    expect run_command("drawers.joinery --batch") == printed(10, "mm", sheets)
  })
}

test "--batch goes by the whole blank" with scenarios {
  text = """
    material ply 18
    material oak 18
    clearance 0.2
    panel side ply x 0.. y 0..200 z 0..900
    panel fixed ply x side..312 y 0..200 z 100..
    panel across ply x 400..700 y 0..200 z 200.. grain y
    panel solid oak x 400..700 y 0..200 z 300..
    panel longer ply x 400..700.001 y 0..200 z 400..
    panel loose ply x 800.. y 0..200 z 0..300
    dado fixed into side depth 6
    """
  sheets = """
    == side ==
    Blank: 900 long (grain) x 200 wide x 18 thick, ply
    In the piece: X runs up, Y runs forward, face A looks right
    Cut  Kind  Face  X            Y       Z       Length  Width  Depth  For
      1  dado  A     99.9..118.1  0..200  12..18     200   18.2      6  fixed, line 10

    == fixed, loose ==
    Make 2, as described for fixed.
    Blank: 300 long (grain) x 200 wide x 18 thick, ply
    In the piece: X runs right, Y runs backward, face A looks up
    Tongue: left end, 6 long x 200 wide x 18 thick, into cut 1 of side, clearance 0.2
    No cuts.

    == across ==
    Blank: 200 long (grain) x 300 wide x 18 thick, ply
    In the piece: X runs backward, Y runs left, face A looks up
    No cuts.

    == solid ==
    Blank: 300 long (grain) x 200 wide x 18 thick, oak
    In the piece: X runs right, Y runs backward, face A looks up
    No cuts.

    == longer ==
    Blank: 300.001 long (grain) x 200 wide x 18 thick, ply
    In the piece: X runs right, Y runs backward, face A looks up
    No cuts.
    """
  with_tool(() => {
    expect run_command("--batch -", input: text) == printed(6, "mm", sheets)
  })
}

test "--batch finds like mortises and tenons" with scenarios {
  text = """
    units inch
    material oak 3/4
    clearance 0.006
    panel hinge oak x 0..2 y 0.. z 0..24
    panel latch oak x 14..16 y 0.. z 0..24
    panel low oak x hinge..latch y 0.. z 0..3
    panel high oak x hinge..latch y 0.. z 22..24
    panel mid oak x hinge..latch y 0.. z 14..16
    tenon low, high into hinge, latch depth 1 shoulder 3/8
    tenon mid into latch, hinge depth 1 shoulder 3/8
    """
  sheets = """
    == hinge, latch ==
    Make 2, as described for hinge.
    Blank: 24 long (grain) x 2 wide x 0.75 thick, oak
    In the piece: X runs up, Y runs right, face A looks backward
    Cut  Kind     Face      X               Y         Z             Length  Width  Depth  For
      1  mortise  far edge  0.372..2.628    0.994..2  0.247..0.503   2.256  0.256  1.006  low, line 9
      2  mortise  far edge  22.372..23.628  0.994..2  0.247..0.503   1.256  0.256  1.006  high, line 9
      3  mortise  far edge  14.372..15.628  0.994..2  0.247..0.503   1.256  0.256  1.006  mid, line 10

    == low ==
    Blank: 14 long (grain) x 3 wide x 0.75 thick, oak
    In the piece: X runs right, Y runs down, face A looks backward
    Tenon: left end, 1 long x 2.25 wide x 0.25 thick, into cut 1 of hinge, clearance 0.006
    Tenon: right end, 1 long x 2.25 wide x 0.25 thick, into latch, clearance 0.006
    Cut  Kind      Face       X       Y         Z          Length  Width  Depth  For
      1  cheek     B          0..1    0..3      0..0.25         3      1   0.25  hinge, line 9
      2  cheek     A          0..1    0..3      0.5..0.75       3      1   0.25  hinge, line 9
      3  shoulder  far edge   0..1    2.625..3  0..0.75      0.75      1  0.375  hinge, line 9
      4  shoulder  near edge  0..1    0..0.375  0..0.75      0.75      1  0.375  hinge, line 9
      5  cheek     B          13..14  0..3      0..0.25         3      1   0.25  latch, line 9
      6  cheek     A          13..14  0..3      0.5..0.75       3      1   0.25  latch, line 9
      7  shoulder  far edge   13..14  2.625..3  0..0.75      0.75      1  0.375  latch, line 9
      8  shoulder  near edge  13..14  0..0.375  0..0.75      0.75      1  0.375  latch, line 9

    == high, mid ==
    Make 2, as described for high.
    Blank: 14 long (grain) x 2 wide x 0.75 thick, oak
    In the piece: X runs right, Y runs down, face A looks backward
    Tenon: left end, 1 long x 1.25 wide x 0.25 thick, into cut 2 of hinge, clearance 0.006
    Tenon: right end, 1 long x 1.25 wide x 0.25 thick, into latch, clearance 0.006
    Cut  Kind      Face       X       Y         Z          Length  Width  Depth  For
      1  cheek     B          0..1    0..2      0..0.25         2      1   0.25  hinge, line 9
      2  cheek     A          0..1    0..2      0.5..0.75       2      1   0.25  hinge, line 9
      3  shoulder  far edge   0..1    1.625..2  0..0.75      0.75      1  0.375  hinge, line 9
      4  shoulder  near edge  0..1    0..0.375  0..0.75      0.75      1  0.375  hinge, line 9
      5  cheek     B          13..14  0..2      0..0.25         2      1   0.25  latch, line 9
      6  cheek     A          13..14  0..2      0.5..0.75       2      1   0.25  latch, line 9
      7  shoulder  far edge   13..14  1.625..2  0..0.75      0.75      1  0.375  latch, line 9
      8  shoulder  near edge  13..14  0..0.375  0..0.75      0.75      1  0.375  latch, line 9
    """
  with_tool(() => {
    expect run_command("--batch -", input: text) == printed(5, "inch", sheets)
  })
}

test "--batch matches cuts from either end, and exactly" with scenarios {
  text = """
    material ply 18
    clearance 0.2
    assembly rack(first, second) \{
      panel post ply x 0.. y 0..200 z 0..600
      panel one ply x post..300 y 0..200 z first..
      panel two ply x post..300 y 0..200 z second..
      dado one, two into post depth 6
    }
    place a = rack(100, 200)
    place b = rack(100, 382) x a + 10..
    place c = rack(382, 482) x b + 10..
    place d = rack(100, 200.001) x c + 10..
    """
  sheets = """
    == a.post, c.post ==
    Make 2, as described for a.post.
    Blank: 600 long (grain) x 200 wide x 18 thick, ply
    In the piece: X runs up, Y runs forward, face A looks right
    Cut  Kind  Face  X             Y       Z       Length  Width  Depth  For
      1  dado  A     99.9..118.1   0..200  12..18     200   18.2      6  a.one, line 7
      2  dado  A     199.9..218.1  0..200  12..18     200   18.2      6  a.two, line 7

    == a.one, a.two, b.one, b.two, c.one, c.two, d.one, d.two ==
    Make 8, as described for a.one.
    Blank: 288 long (grain) x 200 wide x 18 thick, ply
    In the piece: X runs right, Y runs backward, face A looks up
    Tongue: left end, 6 long x 200 wide x 18 thick, into cut 1 of a.post, clearance 0.2
    No cuts.

    == b.post ==
    Blank: 600 long (grain) x 200 wide x 18 thick, ply
    In the piece: X runs up, Y runs forward, face A looks right
    Cut  Kind  Face  X             Y       Z       Length  Width  Depth  For
      1  dado  A     99.9..118.1   0..200  12..18     200   18.2      6  b.one, line 7
      2  dado  A     381.9..400.1  0..200  12..18     200   18.2      6  b.two, line 7

    == d.post ==
    Blank: 600 long (grain) x 200 wide x 18 thick, ply
    In the piece: X runs up, Y runs forward, face A looks right
    Cut  Kind  Face  X                 Y       Z       Length  Width  Depth  For
      1  dado  A     99.9..118.1       0..200  12..18     200   18.2      6  d.one, line 7
      2  dado  A     199.901..218.101  0..200  12..18     200   18.2      6  d.two, line 7
    """
  with_tool(() => {
    expect run_command("--batch -", input: text) == printed(12, "mm", sheets)
  })
}

test "the cabinet example has nine different parts" with scenarios {
  with_tool(() => {
    write_file("cabinet", cabinet)
    sheets = run_command("--batch cabinet").stdout
    expect sheets.lines().filter(line => line.starts_with("==")).join("\n") == """
      == left, right ==
      == top ==
      == bottom, shelf ==
      == lower.left, lower.right, upper.left, upper.right ==
      == lower.front, lower.back, upper.front, upper.back ==
      == lower.bottom, upper.bottom ==
      == front.hinge, front.latch ==
      == front.low, front.high ==
      == front.field ==
      """
  })
}

test "a line with two hosts gets one error" with scenarios {
  input = """
    material ply 18.2
    clearance 0.2
    panel left ply x 0.. y 0..300 z 0..700
    panel right ply x ..600 y 0..300 z 0..700
    panel shelf ply x left..right y 0..300 z 300..
    dado shelf into left, right depth 6 thickness 20
    """
  with_tool(() => {
    expect run_command("-", input: input) == CommandResult {
      exit_code: 1,
      stderr: """
        stdin:6: the tongue on `shelf` is thicker than its panel
          1 | material ply 18.2
          3 | panel left ply x 0.. y 0..300 z 0..700
          5 | panel shelf ply x left..right y 0..300 z 300..
        > 6 | dado shelf into left, right depth 6 thickness 20

        joinery: 2 problems (1 not shown), so no sheets were issued

        """,
    }
  })
}

// Only the first of the shelves reaches the sides.
fn stack_of(count: Int, hosts: Str) -> Text {
  var text = """
    material ply 18.2
    clearance 0.2
    panel left ply x 0.. y 0..250 z 0..180
    panel right ply x ..600 y 0..250 z 0..180
    """
  for shelf in 1..=count {
    below = if shelf == 1 { "" } else { "s{shelf - 1} + " }
    text.add("\npanel s{shelf} ply x left..right y 0..250 z {below}100..")
    text.add("\ndado s{shelf} into {hosts} depth 6")
  }

  text
}

// Returns the number of each line that's marked, in the order that they're printed.
fn marked_lines(stderr: Str) -> List<Int> {
  stderr.lines().filter_map(line => (try line.strip_prefix(">")).cut('|').0.trim().to_int())
}

test "sides that are too short for a dozen shelves get ten errors" with scenarios {
  with_tool(() => {
    result = run_command("-", input: stack_of(13, "left, right"))
    expect result.exit_code == 1 and result.stdout == ""
    expect marked_lines(result.stderr) == [8, 10, 12, 14, 16, 18, 20, 22, 24, 26]
    expect result.stderr.ends_with(
      "\njoinery: 24 problems (14 not shown), so no sheets were issued\n"
    )
  })
}

// The shelves' problems come once for each copy, so those of one line aren't next to each other.
type Shelves = Int where 0 <= it <= 14
type Copies = Int where 1 <= it <= 3

test "the first problem of each of the first ten lines is printed, and all are counted" (
  extra: Shelves,
  copies: Copies,
  has_two_hosts: Bool,
) with scenarios {
  stack = stack_of(extra + 2, if has_two_hosts { "left, right" } else { "left" })
  var input = "assembly stack \{\n{stack}\n}"
  for number in 0..copies { input.add("\nplace c{number} = stack x {number * 1000}..") }

  _ = drawing.to_sheets(input.lines()) catch problems {
    firsts = problems.all.group_by(problem => problem.line).values().map(same => same[0])
    printed = firsts.first_items(10).map(problem => problem.report("stdin", input.lines()))
    count = (extra + 1) * copies * if has_two_hosts { 2 } else { 1 }
    counted = if count == 1 { "1 problem" } else { "{count} problems" }
    rest = if count == printed.size { "" } else { " ({count - printed.size} not shown)" }
    stderr = "{printed.join("\n\n")}\n\njoinery: {counted}{rest}, so no sheets were issued\n"
    with_tool(() => {
      expect run_command("-", input: input) == CommandResult { exit_code: 1, stderr }
    })

    return
  }

  panic("the second shelf doesn't reach the sides")
}

test "every line that can't be read is printed" with scenarios {
  count = each(10, 11, 30)
  with_tool(() => {
    stderr = run_command("-", input: "{each("let a = ;", "shelf 3")}\n".repeat(count)).stderr
    expect marked_lines(stderr) == List.filled_by(count, index => index + 1)
    expect stderr.ends_with("\njoinery: {count} problems, so no sheets were issued\n")
  })
}
