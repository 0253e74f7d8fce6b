// Each joint in a plan fits by itself. This finds the ones that spoil each other.
import ./carving { is_cut_away }
import ./geometry { Axis, Block }
import ./machining { Plan }
import ./problem { Lines, Problem, Problems, check_each }

pub fn inspect(plan: Plan) fails Problems {
  check_each(plan.parts.size, panel => check_has_room(plan, panel))
}

// Where two blanks overlap, one or the other has to be cut away.
fn check_has_room(plan: Plan, panel: Size) {
  part = plan.parts[panel]
  for earlier, other in plan.parts[..panel] {
    if not part.blank.overlaps(other.blank) { continue }

    shared = part.blank.common(other.blank)
    if not is_cut_away(shared, part.cuts_in(shared) + other.cuts_in(shared)) {
      fail collision(plan, earlier, panel, shared)
    }
  }
}

fn collision(plan: Plan, first: Size, second: Size, shared: Block) -> Problem {
  axis = shared.thinnest_axis()
  var causes: Lines = Set(), line = plan.piece.panels[second].line
  for panel in [first, second] {
    causes.add_all(plan.piece.panels[panel].lines_along(axis))
    for tongue in plan.parts[panel].tongues {
      added = plan.piece.panels[panel].drawn.beside(tongue.edge, tongue.length.steps)
      if added.along(tongue.edge.axis).overlaps(shared.along(tongue.edge.axis)) {
        causes.add_all(tongue.length.sources)
        line = max(line, plan.piece.joints[tongue.joint].line)
      }
    }
  }

  names = "`{plan.piece.panels[first].name}` and `{plan.piece.panels[second].name}`"
  place = Axis.all.map(each => "{each.name} {plan.piece.unit.span_text(shared.along(each))}")
  Problem { line, message: "{names} run into each other, within {place.join(" ")}", causes }
}
