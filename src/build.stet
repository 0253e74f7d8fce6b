// Carries out a drawing's statements, from the top down, to find where each panel stands.
import ./geometry { Axis, Block, Span, third_axis }
import ./piece { Joint, Length, Panel, Piece }
import ./problem { Lines }
import ./scope { Material, Scope }
import ./syntax { Command, Drawing, Joints, Range, Setting }

// Fails at the first problem, since later lines may build on the one that's wrong.
pub fn build(drawing: Drawing) -> Piece {
  var builder = Builder { scope: Scope(drawing.unit), piece: Piece { unit: drawing.unit } }
  for statement in drawing.statements {
    builder.scope.line = statement.line
    builder.run(statement.command)
  }

  builder.piece
}

// `clearance` is for the joints that don't give their own.
type Builder { scope: Scope, piece: Piece, clearance: Length? = none }

fn Builder.run(edit self, command: Command) {
  match command {
    :dimensions(dimensions) => for dimension in dimensions {
      @scope.define(dimension.name, :dimension(@scope.value(dimension.value)))
    }
    :material(name, measured) => {
      thickness = @scope.positive_length(measured, "a thickness")
      @scope.define(name, :material(Material { name, thickness }))
    }
    :panel(panel) => @add_panel(panel)
    :clearance(gap) => @clearance = @scope.length_or_zero(gap, "a clearance")
    :joints(joints) => @add_joints(joints)
  }
}

fn Builder.add_panel(edit self, panel: syntax.Panel) {
  material = @scope.material(panel.material)
  [thin_axis] = panel.ranges.filter((_, range) => range is not :between(_, _)).keys()
    else fail @scope.problem("exactly one range has to be open, as in `x 0..`, for the thickness")

  nowhere = Span { low: 0, high: 0 }
  var drawn = Block { x: nowhere, y: nowhere, z: nowhere }, sources = Map<Axis, Lines>()
  for axis, range in panel.ranges {
    (span, lines) = @span(axis, range, material.thickness)
    drawn = drawn.spanning(axis, span)
    sources[axis] = lines
  }

  grain = panel.grain else longer_axis(drawn, thin_axis)
  if grain == thin_axis {
    fail @scope.problem("the grain can't run along {grain.name}, through the panel's thickness")
  }

  @scope.define(panel.name, :panel(@piece.panels.size, drawn))
  @piece.panels.push(Panel {
    name: panel.name,
    material: material.name,
    drawn,
    thin_axis,
    grain,
    line: @scope.line,
    sources,
  })
}

// A square panel gets the earlier axis.
fn longer_axis(drawn: Block, thin_axis: Axis) -> Axis {
  first: Axis = if thin_axis == :x { :y } else { :x }
  second = third_axis(thin_axis, first)
  if drawn.along(second).size() > drawn.along(first).size() { second } else { first }
}

// Works out a range. One that's open at an end is given the length `size`.
fn Builder.span(self, axis: Axis, range: Range, size: Length) -> (Span, Lines) {
  (span, lines) = match range {
    :between(start, end) => {
      low = @scope.length(start, axis.side(true))
      high = @scope.length(end, axis.side(false))
      (Span { low: low.steps, high: high.steps }, low.sources.union(high.sources))
    }
    :from(start) => {
      low = @scope.length(start, axis.side(true))
      (Span { low: low.steps, high: low.steps + size.steps }, low.sources.union(size.sources))
    }
    :up_to(end) => {
      high = @scope.length(end, axis.side(false))
      (Span { low: high.steps - size.steps, high: high.steps }, high.sources.union(size.sources))
    }
  }

  unit = @scope.unit
  if not unit.is_in_range(span.low) or not unit.is_in_range(span.high) {
    fail @scope.out_of_range(lines)
  }

  if span.size() <= 0 {
    fail @scope.problem("the range `{axis.name} {unit.span_text(span)}` is empty", lines)
  }

  (span, lines)
}

fn Builder.add_joints(edit self, joints: Joints) {
  var settings = Map<Setting, Length>()
  for setting, given in joints.settings {
    settings[setting] = match setting {
      :depth | :thickness => @scope.positive_length(given, "a {setting.name}")
      :clearance | :shoulder => @scope.length_or_zero(given, "a {setting.name}")
    }
  }

  // A joint's own clearance replaces the drawing's. The two are never added.
  clearance = settings.get(:clearance)
    else @clearance
    else fail @scope.problem("this joint needs a `clearance`, on its line or above it")

  for guest in joints.guests {
    for host in joints.hosts {
      if guest == host { fail @scope.problem("`{guest}` can't be joined to itself") }
      @piece.joints.push(Joint {
        kind: joints.kind,
        guest: @scope.panel_index(guest),
        host: @scope.panel_index(host),
        depth: settings.get(:depth),
        thickness: settings.get(:thickness),
        shoulder: settings.get(:shoulder),
        is_through: joints.is_through,
        clearance,
        line: @scope.line,
      })
    }
  }
}
