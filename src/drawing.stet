// The whole way from a drawing's text to its sheets. Nothing here uses a port.
import ./batching
import ./build
import ./inspection
import ./machining { Plan }
import ./problem { Problem, Problems }
import ./sheets
import ./syntax
import ./tokens { has_three_dots }

pub fn to_sheets(source: [Str], is_batched: Bool = false) -> Text fails Problems {
  // No sheet is made from a plan that hasn't passed its inspection.
  claim before sheets.render(rendered, _) { inspection.inspect(rendered) returned _ }

  // Nor from a drawing that has three dots in a row outside a comment.
  claim if succeeds {
    every line in source { not has_three_dots(line) }
  }

  // Whether it's refused, and why, is settled without looking at `is_batched`.
  claim fails == (checked_plan(source) fails)
  claim if fails ours and checked_plan(source) fails theirs { identical(ours, theirs) }

  plan = checked_plan(source)
  batches = if is_batched { batching.like_panels(plan) } else { batching.one_each(plan) }
  sheets.render(plan, batches)
}

fn checked_plan(source: [Str]) -> Plan fails Problems {
  drawing = syntax.parse(source)
  piece = build.build(drawing) catch problem { fail Problems { all: [problem] } }
  if piece.panels.is_empty() {
    message = "the drawing ends without a `panel` or a `place`, so there's nothing to cut"
    fail Problems { all: [Problem { line: max(source.size, 1), message }] }
  }

  plan = machining.plan(piece)
  inspection.inspect(plan)
  plan
}
