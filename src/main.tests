// These tests run the real main on a simulated machine.
import server/scenarios { CommandResult, run_command, start_command, write_file }
import ./drawing
import ./test_support/helpers { legend }
import ./test_support/samples { bookcase, cabinet, drawers }

const side = "material ply 18.2\npanel side ply x 0.. y 0..300 z 0..700"

fn with_tool(scene: fn()) {
  scenarios.run(main, autostart: false, files: [("side", side)], scene)
}

test "a drawing gets its sheets" with scenarios {
  with_tool(() => {
    expect run_command("side") == CommandResult {
      stdout: """
        Machining sheets for 1 panel. Unit: mm.
        {legend}

        == side ==
        Blank: 700 long (grain) x 300 wide x 18.2 thick, ply
        In the piece: X runs up, Y runs forward, face A looks right
        No cuts.

        """,
    }

    expect run_command("-", input: "{side} grain y").stdout.contains("300 long (grain) x 700 wide")
  })
}

test "a byte-order mark and CR LF make no difference" with scenarios {
  with_tool(() => {
    expect run_command("-", input: "\u{feff}{side.replace("\n", "\r\n")}") == run_command("side")
  })
}

test "a mistake stops every sheet" with scenarios {
  with_tool(() => {
    write_file("twice", "{side}\nlet side = 2")
    expect run_command("twice") == CommandResult {
      exit_code: 1,
      stderr: """
        twice:3: `side` is already defined
          2 | panel side ply x 0.. y 0..300 z 0..700
        > 3 | let side = 2

        joinery: 1 problem, so no sheets were issued

        """,
    }
  })
}

test "a dot too many stops every sheet, and the error shows its line" with scenarios {
  ranges = each("y 0...300 z 100..", "y 0..300 z ...400")
  with_tool(() => {
    input = """
      material ply 18
      clearance 0.2
      panel side ply x 0.. y 0..300 z -100..700
      panel shelf ply x side..500 {ranges}
      dado shelf into side depth 6
      """
    expect run_command("-", input: input) == CommandResult {
      exit_code: 1,
      stderr: """
        stdin:4: there are too many dots in a row. A range has two, as in `0..300` or `0..0.75`
        > 4 | panel shelf ply x side..500 {ranges}

        joinery: 1 problem, so no sheets were issued

        """,
    }
  })
}

test "a file that can't be read" with scenarios {
  with_tool(() => {
    write_file("binary", [u8(0xff)])
    expect run_command("binary")
      == CommandResult { exit_code: 2, stderr: "joinery: binary isn't UTF-8 text\n" }
    expect run_command("x")
      == CommandResult { exit_code: 2, stderr: "joinery: \"x\": no such file or folder\n" }
    expect run_command("").exit_code == 2
    expect run_command("--help").stdout.contains("usage")
  })
}

test "a reader that goes away ends the tool with 141" with scenarios {
  with_tool(() => {
    process = start_command("side")
    process.close_output()
    expect process.wait_for_exit(1m) == 141
  })
}

test "a drawing with no panels is a mistake" with scenarios {
  with_tool(() => {
    result = run_command("-", input: each("", "assembly unused \{\n}"))
    expect result.exit_code == 1 and result.stdout == ""
    expect result.stderr.contains("so there's nothing to cut")
  })
}

const readme: [u8] = embed "../README.md"
const first_drawing: [u8] = embed "../examples/first.joinery"

fn is_in_readme(text: Str) -> Bool { readme.contains("```\n{text}```") }

test "the README's examples run as shown" with scenarios {
  with_tool(() => {
    input = first_drawing.utf8_lossy()
    expect is_in_readme(input) and is_in_readme(run_command("-", input: input).stdout)
    expect is_in_readme(run_command("-", input: input.replace("depth 9", "depth 19")).stderr)

    write_file("cabinet", cabinet)
    sheets = run_command("--batch cabinet").stdout
    expect sheets.split_text("\n\n").any(sheet => is_in_readme("{sheet}\n"))
  })
}

test "the bookcase example" with scenarios {
  with_tool(() => {
    write_file("bookcase", bookcase)
    sheets = run_command("bookcase").stdout
    expect sheets.starts_with("Machining sheets for 7 panels. Unit: mm.")

    // The shelves span 800 - 2 * 18.2, and go 6 into each side.
    expect sheets.contains("== lower ==\nBlank: 775.6 long (grain) x 284.2 wide x 18.2 thick, ply")
  })
}

test "the cabinet example" with scenarios {
  with_tool(() => {
    write_file("cabinet", cabinet)
    sheets = run_command("cabinet").stdout
    expect sheets.starts_with("Machining sheets for 20 panels. Unit: inch.")

    // The door is 18 - 2 * 23/32 - 1/8 wide. A rail is two stiles less, and two tenons more.
    expect sheets.contains("== front.low ==\nBlank: 14.4375 long (grain) x 2.25 wide x 0.75 thick")
    expect sheets.contains("thick, oak\nIn the piece: X runs up")
  })
}

test "like panels only share a sheet with --batch, before or after the drawing's name"
    with scenarios {
  (arguments, is_batched) = each(
    ("drawers", false),
    ("--batch drawers", true),
    ("drawers --batch", true),
    ("--batch -", true),
  )
  with_tool(() => {
    write_file("drawers", drawers)
    result = run_command(arguments, input: drawers)
    expect result == CommandResult { stdout: drawing.to_sheets(drawers.lines(), is_batched) }
    expect result.stdout.count("\n== ") == if is_batched { 3 } else { 10 }
  })
}

test "--batch changes nothing about a refusal" with scenarios {
  with_tool(() => {
    input = drawers.replace("depth 6", "depth 19")
    result = run_command("--batch -", input: input)
    expect result.exit_code == 1 and result.stdout == "" and result.stderr.contains("through")
    expect result == run_command("-", input: input)
  })
}

test "the cabinet example has nine different parts" with scenarios {
  with_tool(() => {
    write_file("cabinet", cabinet)
    sheets = run_command("--batch cabinet").stdout
    expect sheets.lines().filter(line => line.starts_with("==")).join("\n") == """
      == left, right ==
      == top ==
      == bottom, shelf ==
      == lower.left, lower.right, upper.left, upper.right ==
      == lower.front, lower.back, upper.front, upper.back ==
      == lower.bottom, upper.bottom ==
      == front.hinge, front.latch ==
      == front.low, front.high ==
      == front.field ==
      """
  })
}

test "a line with two hosts gets one error" with scenarios {
  input = """
    material ply 18.2
    clearance 0.2
    panel left ply x 0.. y 0..300 z 0..700
    panel right ply x ..600 y 0..300 z 0..700
    panel shelf ply x left..right y 0..300 z 300..
    dado shelf into left, right depth 6 thickness 20
    """
  with_tool(() => {
    expect run_command("-", input: input) == CommandResult {
      exit_code: 1,
      stderr: """
        stdin:6: the tongue on `shelf` is thicker than its panel
          1 | material ply 18.2
          3 | panel left ply x 0.. y 0..300 z 0..700
          5 | panel shelf ply x left..right y 0..300 z 300..
        > 6 | dado shelf into left, right depth 6 thickness 20

        joinery: 2 problems (1 not shown), so no sheets were issued

        """,
    }
  })
}

// Only the first of the shelves reaches the sides.
fn stack_of(count: Int, hosts: Str) -> Text {
  var text = """
    material ply 18.2
    clearance 0.2
    panel left ply x 0.. y 0..250 z 0..180
    panel right ply x ..600 y 0..250 z 0..180
    """
  for shelf in 1..=count {
    below = if shelf == 1 { "" } else { "s{shelf - 1} + " }
    text.add("\npanel s{shelf} ply x left..right y 0..250 z {below}100..")
    text.add("\ndado s{shelf} into {hosts} depth 6")
  }

  text
}

// Returns the number of each line that's marked, in the order that they're printed.
fn marked_lines(stderr: Str) -> List<Int> {
  stderr.lines().filter_map(line => (try line.strip_prefix(">")).cut('|').0.trim().to_int())
}

test "sides that are too short for a dozen shelves get ten errors" with scenarios {
  with_tool(() => {
    result = run_command("-", input: stack_of(13, "left, right"))
    expect result.exit_code == 1 and result.stdout == ""
    expect marked_lines(result.stderr) == [8, 10, 12, 14, 16, 18, 20, 22, 24, 26]
    expect result.stderr.ends_with(
      "\njoinery: 24 problems (14 not shown), so no sheets were issued\n"
    )
  })
}

// The shelves' problems come once for each copy, so those of one line aren't next to each other.
type Shelves = Int where 0 <= it <= 14
type Copies = Int where 1 <= it <= 3

test "the first problem of each of the first ten lines is printed, and all are counted" (
  extra: Shelves,
  copies: Copies,
  has_two_hosts: Bool,
) with scenarios {
  stack = stack_of(extra + 2, if has_two_hosts { "left, right" } else { "left" })
  var input = "assembly stack \{\n{stack}\n}"
  for number in 0..copies { input.add("\nplace c{number} = stack x {number * 1000}..") }

  _ = drawing.to_sheets(input.lines()) catch problems {
    firsts = problems.all.group_by(problem => problem.line).values().map(same => same[0])
    printed = firsts.first_items(10).map(problem => problem.report("stdin", input.lines()))
    count = (extra + 1) * copies * if has_two_hosts { 2 } else { 1 }
    counted = if count == 1 { "1 problem" } else { "{count} problems" }
    rest = if count == printed.size { "" } else { " ({count - printed.size} not shown)" }
    stderr = "{printed.join("\n\n")}\n\njoinery: {counted}{rest}, so no sheets were issued\n"
    with_tool(() => {
      expect run_command("-", input: input) == CommandResult { exit_code: 1, stderr }
    })

    return
  }

  panic("the second shelf doesn't reach the sides")
}

test "every line that can't be read is printed" with scenarios {
  count = each(10, 11, 30)
  with_tool(() => {
    stderr = run_command("-", input: "{each("let a = ;", "shelf 3")}\n".repeat(count)).stderr
    expect marked_lines(stderr) == List.filled_by(count, index => index + 1)
    expect stderr.ends_with("\njoinery: {count} problems, so no sheets were issued\n")
  })
}
