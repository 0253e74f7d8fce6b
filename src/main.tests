// These tests run the real main on a simulated machine.
import server/scenarios { CommandResult, run_command, start_command, write_file }

const side = "material ply 18.2\npanel side ply x 0.. y 0..300 z 0..700"

fn with_tool(scene: fn()) {
  scenarios.run(main, autostart: false, files: [("side", side)], scene)
}

test "a drawing gets its sheets" with scenarios {
  with_tool(() => {
    expect run_command("side") == CommandResult {
      stdout: """
        Machining sheets for 1 panel. Unit: mm.
        Lay each panel with face A up and its grain running from left to right. X is measured from its
        left end, Y from its near edge, and Z up from face B. Measure from that same corner of the wood
        when you turn it over. Sizes include tongues, and cuts include clearances.

        == side ==
        Blank: 700 long (grain) x 300 wide x 18.2 thick, ply
        In the piece: X runs up, Y runs forward, face A looks right
        No cuts.

        """,
    }

    expect run_command("-", input: "{side} grain y").stdout.contains("300 long (grain) x 700 wide")
  })
}

test "a byte-order mark and CR LF make no difference" with scenarios {
  with_tool(() => {
    expect run_command("-", input: "\u{feff}{side.replace("\n", "\r\n")}") == run_command("side")
  })
}

test "a mistake stops every sheet" with scenarios {
  with_tool(() => {
    write_file("twice", "{side}\nlet side = 2")
    expect run_command("twice") == CommandResult {
      exit_code: 1,
      stderr: """
        twice:3: `side` is already defined
          2 | panel side ply x 0.. y 0..300 z 0..700
        > 3 | let side = 2

        joinery: 1 problem, so no sheets were issued

        """,
    }
  })
}

test "a dot too many stops every sheet, and the error shows its line" with scenarios {
  ranges = each("y 0...300 z 100..", "y 0..300 z ...400")
  with_tool(() => {
    input = """
      material ply 18
      clearance 0.2
      panel side ply x 0.. y 0..300 z -100..700
      panel shelf ply x side..500 {ranges}
      dado shelf into side depth 6
      """
    expect run_command("-", input: input) == CommandResult {
      exit_code: 1,
      stderr: """
        stdin:4: there are too many dots in a row. A range has two, as in `0..300` or `0..0.75`
        > 4 | panel shelf ply x side..500 {ranges}

        joinery: 1 problem, so no sheets were issued

        """,
    }
  })
}

test "a file that can't be read" with scenarios {
  with_tool(() => {
    write_file("binary", [u8(0xff)])
    expect run_command("binary")
      == CommandResult { exit_code: 2, stderr: "joinery: binary isn't UTF-8 text\n" }
    expect run_command("x")
      == CommandResult { exit_code: 2, stderr: "joinery: \"x\": no such file or folder\n" }
    expect run_command("").exit_code == 2
    expect run_command("--help").stdout.contains("usage")
  })
}

test "a reader that goes away ends the tool with 141" with scenarios {
  with_tool(() => {
    process = start_command("side")
    process.close_output()
    expect process.wait_for_exit(1m) == 141
  })
}

test "a drawing with no panels is a mistake" with scenarios {
  with_tool(() => {
    result = run_command("-", input: each("", "assembly unused \{\n}"))
    expect result.exit_code == 1 and result.stdout == ""
    expect result.stderr.contains("so there's nothing to cut")
  })
}

const bookcase: [u8] = embed "../examples/bookcase.joinery"
const cabinet: [u8] = embed "../examples/cabinet.joinery"

test "the bookcase example" with scenarios {
  with_tool(() => {
    write_file("bookcase", bookcase)
    sheets = run_command("bookcase").stdout
    expect sheets.starts_with("Machining sheets for 7 panels. Unit: mm.")

    // The shelves span 800 - 2 * 18.2, and go 6 into each side.
    expect sheets.contains("== lower ==\nBlank: 775.6 long (grain) x 284.2 wide x 18.2 thick, ply")
  })
}

test "the cabinet example, which has every part of the notation" with scenarios {
  with_tool(() => {
    write_file("cabinet", cabinet)
    sheets = run_command("cabinet").stdout
    expect sheets.starts_with("Machining sheets for 20 panels. Unit: inch.")

    // The door is 18 - 2 * 23/32 - 1/8 wide. A rail is two stiles less, and two tenons more.
    expect sheets.contains("== front.low ==\nBlank: 14.4375 long (grain) x 2.25 wide x 0.75 thick")
    expect sheets.contains("thick, oak\nIn the piece: X runs up")
  })
}

const shelves = """
  material ply 18.2
  clearance 0.2
  panel left ply x 0.. y 0..250 z 0..700
  panel right ply x ..600 y 0..250 z 0..700
  panel low ply x left..right y 0..250 z 50..
  panel top ply x left..right y 0..250 z ..700
  panel high ply x left..right y 0..250 z 380..
  rabbet top into left, right depth 9
  dado low, high into left, right depth 6
  """

fn printed(panels: Int, unit: Str, sheets: Str) -> CommandResult {
  CommandResult {
    stdout: """
      Machining sheets for {panels} panels. Unit: {unit}.
      Lay each panel with face A up and its grain running from left to right. X is measured from its
      left end, Y from its near edge, and Z up from face B. Measure from that same corner of the wood
      when you turn it over. Sizes include tongues, and cuts include clearances.

      {sheets}

      """,
  }
}

test "with --batch, like panels share the first one's sheet" with scenarios {
  sheets = """
    == left, right ==
    Make 2, as described for left.
    Blank: 700 long (grain) x 250 wide x 18.2 thick, ply
    In the piece: X runs up, Y runs forward, face A looks right
    Cut  Kind    Face  X             Y       Z           Length  Width  Depth  For
      1  rabbet  A     681.6..700    0..250  9.2..18.2      250   18.4      9  top, line 8
      2  dado    A     49.9..68.3    0..250  12.2..18.2     250   18.4      6  low, line 9
      3  dado    A     379.9..398.3  0..250  12.2..18.2     250   18.4      6  high, line 9

    == low, high ==
    Make 2, as described for low.
    Blank: 575.6 long (grain) x 250 wide x 18.2 thick, ply
    In the piece: X runs right, Y runs backward, face A looks up
    Tongue: left end, 6 long x 250 wide x 18.2 thick, into cut 2 of left, clearance 0.2
    Tongue: right end, 6 long x 250 wide x 18.2 thick, into right, clearance 0.2
    No cuts.

    == top ==
    Blank: 581.6 long (grain) x 250 wide x 18.2 thick, ply
    In the piece: X runs right, Y runs backward, face A looks up
    Tongue: left end, 9 long x 250 wide x 18.2 thick, into cut 1 of left, clearance 0.2
    Tongue: right end, 9 long x 250 wide x 18.2 thick, into right, clearance 0.2
    No cuts.
    """
  with_tool(() => {
    expect run_command("--batch -", input: shelves) == printed(5, "mm", sheets)
  })
}

test "without --batch, like panels have a sheet each" with scenarios {
  sheets = """
    == left ==
    Blank: 700 long (grain) x 250 wide x 18.2 thick, ply
    In the piece: X runs up, Y runs forward, face A looks right
    Cut  Kind    Face  X             Y       Z           Length  Width  Depth  For
      1  rabbet  A     681.6..700    0..250  9.2..18.2      250   18.4      9  top, line 8
      2  dado    A     49.9..68.3    0..250  12.2..18.2     250   18.4      6  low, line 9
      3  dado    A     379.9..398.3  0..250  12.2..18.2     250   18.4      6  high, line 9

    == right ==
    Blank: 700 long (grain) x 250 wide x 18.2 thick, ply
    In the piece: X runs up, Y runs backward, face A looks left
    Cut  Kind    Face  X             Y       Z           Length  Width  Depth  For
      1  rabbet  A     681.6..700    0..250  9.2..18.2      250   18.4      9  top, line 8
      2  dado    A     49.9..68.3    0..250  12.2..18.2     250   18.4      6  low, line 9
      3  dado    A     379.9..398.3  0..250  12.2..18.2     250   18.4      6  high, line 9

    == low ==
    Blank: 575.6 long (grain) x 250 wide x 18.2 thick, ply
    In the piece: X runs right, Y runs backward, face A looks up
    Tongue: left end, 6 long x 250 wide x 18.2 thick, into cut 2 of left, clearance 0.2
    Tongue: right end, 6 long x 250 wide x 18.2 thick, into cut 2 of right, clearance 0.2
    No cuts.

    == top ==
    Blank: 581.6 long (grain) x 250 wide x 18.2 thick, ply
    In the piece: X runs right, Y runs backward, face A looks up
    Tongue: left end, 9 long x 250 wide x 18.2 thick, into cut 1 of left, clearance 0.2
    Tongue: right end, 9 long x 250 wide x 18.2 thick, into cut 1 of right, clearance 0.2
    No cuts.

    == high ==
    Blank: 575.6 long (grain) x 250 wide x 18.2 thick, ply
    In the piece: X runs right, Y runs backward, face A looks up
    Tongue: left end, 6 long x 250 wide x 18.2 thick, into cut 3 of left, clearance 0.2
    Tongue: right end, 6 long x 250 wide x 18.2 thick, into cut 3 of right, clearance 0.2
    No cuts.
    """
  with_tool(() => {
    expect run_command("-", input: shelves) == printed(5, "mm", sheets)
  })
}

test "--batch changes nothing about a refusal" with scenarios {
  with_tool(() => {
    input = shelves.replace("depth 6", "depth 19")
    result = run_command("--batch -", input: input)
    expect result.exit_code == 1 and result.stdout == "" and result.stderr.contains("through")
    expect result == run_command("-", input: input)
  })
}
