// These tests run the real main on a simulated machine.
import server/scenarios { CommandResult, run_command, start_command, write_file }

const side = "material ply 18.2\npanel side ply x 0.. y 0..300 z 0..700"

fn with_tool(scene: fn()) {
  scenarios.run(main, autostart: false, files: [("side", side)], scene)
}

test "a drawing gets its sheets" with scenarios {
  with_tool(() => {
    expect run_command("side") == CommandResult {
      stdout: """
        Machining sheets for 1 panel. Unit: mm.
        Lay each panel with face A up and its grain running from left to right. X is measured from its
        left end, Y from its near edge, and Z up from face B. Measure from that same corner of the wood
        when you turn it over. Sizes include tongues, and cuts include clearances.

        == side ==
        Blank: 700 long (grain) x 300 wide x 18.2 thick, ply
        In the piece: X runs up, Y runs forward, face A looks right
        No cuts.

        """,
    }

    expect run_command("-", input: "{side} grain y").stdout.contains("300 long (grain) x 700 wide")
  })
}

test "a byte-order mark and CR LF make no difference" with scenarios {
  with_tool(() => {
    expect run_command("-", input: "\u{feff}{side.replace("\n", "\r\n")}") == run_command("side")
  })
}

test "a mistake stops every sheet" with scenarios {
  with_tool(() => {
    write_file("twice", "{side}\nlet side = 2")
    expect run_command("twice") == CommandResult {
      exit_code: 1,
      stderr: """
        twice:3: `side` is already defined
          2 | panel side ply x 0.. y 0..300 z 0..700
        > 3 | let side = 2

        joinery: 1 problem, so no sheets were issued

        """,
    }
  })
}

test "a file that can't be read" with scenarios {
  with_tool(() => {
    write_file("binary", [u8(0xff)])
    expect run_command("binary")
      == CommandResult { exit_code: 2, stderr: "joinery: binary isn't UTF-8 text\n" }
    expect run_command("x")
      == CommandResult { exit_code: 2, stderr: "joinery: \"x\": no such file or folder\n" }
    expect run_command("").exit_code == 2
    expect run_command("--help").stdout.contains("usage")
  })
}

test "a reader that goes away ends the tool with 141" with scenarios {
  with_tool(() => {
    process = start_command("side")
    process.close_output()
    expect process.wait_for_exit(1m) == 141
  })
}

test "a drawing with no panels is a mistake" with scenarios {
  with_tool(() => {
    result = run_command("-", input: each("", "assembly unused \{\n}"))
    expect result.exit_code == 1 and result.stdout == ""
    expect result.stderr.contains("so there's nothing to cut")
  })
}
