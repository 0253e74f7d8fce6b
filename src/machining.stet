// Turns joints into blanks and cuts. Both halves of a joint come from one tongue, which is worked
// out where the panels stand in the piece, before any of them is laid on the bench.
import ./fit { Fit, Misfit }
import ./geometry { Axis, Block, Side }
import ./piece { Joint, Panel, Piece }
import ./problem { Lines, Problem, check_each }

// There's a part for each of the piece's panels, and a mating for each of its joints.
pub data Plan { piece: Piece, parts: List<Part>, matings: List<Mating> = [] }

pub data Part {
  blank: Block,  // the panel with its tongues, before anything is cut
  cuts: List<Cut> = [],
  tongues: List<Tongue> = [],
}

pub data Tongue { edge: Side, joint: Size }
pub data Cut { name: Text, block: Block, face: Side, width_axis: Axis, joint: Size }

// `cut` is the socket's position in its host's cuts.
pub data Mating { fit: Fit, cut: Size }

pub fn plan(take piece: Piece) -> Plan {
  parts = piece.panels.map(panel => Part { blank: panel.drawn })
  count = piece.joints.size
  var plan = Plan { piece, parts }

  // A socket's length depends on its guest's other tongues, so every tongue comes first.
  check_each(count, joint => plan.add_tongue(joint))
  check_each(count, joint => plan.add_socket(joint))
  plan
}

// The lines that decide where a panel's blank lies along an axis.
pub fn Plan.lines_along(self, panel: Size, axis: Axis) -> Lines {
  var lines = @piece.panels[panel].lines_along(axis)
  for tongue in @parts[panel].tongues {
    if tongue.edge.axis == axis { lines.add_all(@piece.joints[tongue.joint].depth.sources) }
  }

  lines
}

// A problem with a joint, which points to both of its panels.
pub fn Plan.problem(self, joint: Joint, message: Str, take causes: Lines) -> Problem {
  causes.extend([@piece.panels[joint.guest].line, @piece.panels[joint.host].line])
  Problem { line: joint.line, message, causes }
}

// Names a joint's socket, as in "the dado for `shelf` in `left`".
pub fn Plan.socket_name(self, joint: Joint) -> Text {
  (guest, host) = (@piece.panels[joint.guest].name, @piece.panels[joint.host].name)
  "the {joint.kind.socket_name} for `{guest}` in `{host}`"
}

fn Plan.add_tongue(edit self, index: Size) {
  joint = @piece.joints[index]
  edge = @meeting_edge(joint)
  @check_edge_is_free(joint, edge)

  edit part = @parts[joint.guest]
  part.blank = part.blank.hull(@piece.panels[joint.guest].drawn.beside(edge, joint.depth.steps))
  part.tongues.push(Tongue { edge, joint: index })
}

// Returns the edge of the guest that's drawn against the host.
fn Plan.meeting_edge(self, joint: Joint) -> Side {
  (guest, host) = (@piece.panels[joint.guest], @piece.panels[joint.host])
  common = guest.drawn.common(host.drawn)
  axis = common.thinnest_axis()
  overlap = common.along(axis).size()
  edge = axis.side(guest.drawn.along(axis).low < host.drawn.along(axis).low)

  distance = "{@piece.unit.text(overlap.abs())} along {axis.name}"
  complaint = if overlap < 0 {
    "`{guest.name}` doesn't reach `{host.name}`: there's a gap of {distance}"
  } else if overlap > 0 {
    "`{guest.name}` runs into `{host.name}` by {distance}. Draw it without its tongue"
  } else if not guest.drawn.beside(edge, 1).overlaps(host.drawn) {
    "`{guest.name}` only meets `{host.name}` at a corner"
  } else if axis == guest.thin_axis {
    "`{guest.name}` has its face against `{host.name}`, but only an edge can go into a panel"
  } else {
    return edge
  }

  fail @problem(joint, complaint, guest.lines_along(axis).union(host.lines_along(axis)))
}

// One edge may go into several hosts, but a blank's edge is straight, so they need the same depth.
fn Plan.check_edge_is_free(self, joint: Joint, edge: Side) {
  (guest, host) = (@piece.panels[joint.guest].name, @piece.panels[joint.host].name)
  for tongue in @parts[joint.guest].tongues {
    other = @piece.joints[tongue.joint]
    if other.host == joint.host {
      fail @problem(joint, "`{guest}` is already joined to `{host}`", Set.of([other.line]))
    }

    if tongue.edge == edge and other.depth.steps != joint.depth.steps {
      message = "the {edge.name} edge of `{guest}` already has a different tongue"
      fail @problem(joint, message, joint.depth.sources.union(other.depth.sources))
    }
  }
}

fn Plan.add_socket(edit self, index: Size) {
  joint = @piece.joints[index]
  edge = @meeting_edge(joint)
  face = edge.opposite()
  @check_has_no_tongue(joint, face)

  guest = @piece.panels[joint.guest]
  reach = guest.drawn.beside(edge, joint.depth.steps).along(edge.axis)
  fit = Fit {
    kind: joint.kind,
    is_through: joint.is_through,
    clearance: joint.clearance.steps,
    tongue: @parts[joint.guest].blank.spanning(edge.axis, reach),
    host: @parts[joint.host].blank,
    face,
    across: guest.thin_axis,
  }

  block = fit.socket() catch misfit { fail @explain(joint, fit, misfit) }

  edit cuts = @parts[joint.host].cuts
  @matings.push(Mating { fit, cut: cuts.size })
  cuts.push(Cut { name: joint.kind.socket_name, block, face, width_axis: fit.across, joint: index })
}

fn Plan.check_has_no_tongue(self, joint: Joint, side: Side) {
  tongue = @parts[joint.host].tongues.first_where(tongue => tongue.edge == side) else return
  message = "{@socket_name(joint)} would open on the {side.name} edge, which has a tongue"
  fail @problem(joint, message, Set.of([@piece.joints[tongue.joint].line]))
}

fn Plan.explain(self, joint: Joint, fit: Fit, misfit: Misfit) -> Problem {
  (socket, unit) = (@socket_name(joint), @piece.unit)
  match misfit {
    :breaks_through(depth) => {
      wood = fit.host.along(fit.face.axis).size()
      message =
        "{socket} would break through: it's {unit.text(depth)} deep, in {unit.text(wood)} of wood"
      @problem(joint, message, joint.depth.sources.union(@lines_along(joint.host, fit.face.axis)))
    }
    :breaks_out(edge) => {
      hint = if edge.axis != fit.across {
        ". Add `through` if it may"
      } else if fit.kind == :dado {
        ". Use a rabbet along an edge"
      } else {
        ""
      }

      causes = @both_along(joint, edge.axis).union(joint.clearance.sources)
      @problem(joint, "{socket} would break out at the {edge.name}{hint}", causes)
    }
    :not_flush => {
      (tongue, host) = (fit.tongue.along(fit.across), fit.host.along(fit.across))
      spans = "{fit.across.name} {unit.span_text(tongue)} isn't flush with either end of {unit.span_text(host)}"
      @problem(
        joint,
        "{socket} has to lie along an edge, but {spans}",
        @both_along(joint, fit.across),
      )
    }
  }
}

fn Plan.both_along(self, joint: Joint, axis: Axis) -> Lines {
  @lines_along(joint.guest, axis).union(@lines_along(joint.host, axis))
}
