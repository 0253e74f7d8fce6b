// Runs a drawing through the program, and returns what came of it in a form that tests can compare.
import ../build
import ../drawing
import ../geometry { Block, Span }
import ../inspection
import ../machining { Plan }
import ../piece { Piece }
import ../problem { Problem, Problems }
import ../syntax

pub fn block(x: (Int, Int), y: (Int, Int), z: (Int, Int)) -> Block {
  Block {
    x: Span { low: x.0, high: x.1 },
    y: Span { low: y.0, high: y.1 },
    z: Span { low: z.0, high: z.1 },
  }
}

// Returns "5 (1 2): message" for a problem on line 5 that lines 1 and 2 had a part in.
fn summary(problem: Problem) -> Text {
  others = problem.causes.sorted().filter(line => line != problem.line)
  causes = if others.is_empty() { "" } else { " ({others.map(line => "{line}").join(" ")})" }
  "{problem.line}{causes}: {problem.message}"
}

// Returns a summary of each of a drawing's problems, one on each line, or "" if it has none.
pub fn complaints(text: Str, up_to: Stage = :sheets) -> Text {
  run(text, up_to) catch failure {
    return match failure {
      Problem(problem) => summary(problem)
      Problems(problems) => problems.all.map(summary).join("\n")
    }
  }

  ""
}

// A test can stop early, if its drawing isn't meant to be a whole piece.
pub type Stage = reading | building | sheets

fn run(text: Str, up_to: Stage) {
  match up_to {
    :reading => _ = syntax.parse(text.lines())
    :building => _ = piece_of(text)
    :sheets => _ = drawing.to_sheets(text.lines())
  }
}

pub const legend = """
  Lay each panel with face A up and its grain running from left to right. X is measured from its
  left end, Y from its near edge, and Z up from face B. Measure from that same corner of the wood
  when you turn it over. Sizes include tongues, and cuts include clearances.
  """

// Returns all that's printed for a drawing, but for the legend below its first line.
pub fn all_sheets(text: Str, is_batched: Bool = false) -> Text {
  sheets = drawing.to_sheets(text.lines(), is_batched)
  (title, some(rest)) = sheets.cut_text("\n{legend}") else panic("the legend is wrong")
  expect not title.has('\n')
  "{title}{rest.strip_suffix("\n") else panic("the last line has no end")}"
}

// Returns one panel's sheet, without its title.
pub fn sheet_of(panel: Str, text: Str) -> Text {
  sheets = drawing.to_sheets(text.lines())
  (_, some(rest)) = sheets.cut_text("== {panel} ==\n") else panic("there's no such sheet")
  rest.cut_text("\n\n").0.trim()
}

// Returns a drawing's panels and joints, whether or not they fit.
pub fn piece_of(text: Str) -> Piece { build.build(syntax.parse(text.lines())) }

// Returns the blanks and cuts of a drawing that has no problems.
pub fn plan_of(text: Str) -> Plan {
  plan = machining.plan(piece_of(text))
  inspection.inspect(plan)
  plan
}
