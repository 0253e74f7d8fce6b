// Carries out a drawing's statements, from the top down, to find where each panel stands.
import ./geometry { Axis, Block, Side, length, third_axis }
import ./lines { Lines }
import ./piece {
  Extent, Joint, Length, Panel, Piece, Position, has_placed, has_slid, have_moved_together,
  is_carried,
}
import ./problem { Problem }
import ./ranges { avoids_far_sides }
import ./rotation { Rotation }
import ./scope { Assembly, Material, Scope, Value }
import ./syntax { Command, Drawing, Joints, Placement, Range, Setting, Statement, Turn }

// Fails at the first problem, since later lines may build on the one that's wrong.
pub fn build(drawing: Drawing) -> Piece { run_all(drawing.statements, Scope(drawing.unit)).piece }

// `outlines` has the space that each placed assembly takes up, including those within others.
type Builder { scope: Scope, piece: Piece, outlines: Map<Text, Block> = Map() }

fn run_all(statements: [Statement], take scope: Scope) -> Builder fails Problem {
  unit = scope.unit
  var builder = Builder { scope, piece: Piece { unit } }
  for statement in statements {
    builder.scope.line = statement.line
    builder.run(statement.command)
  }

  builder
}

fn Builder.run(edit self, command: Command) {
  match command {
    :dimensions(dimensions) => for dimension in dimensions {
      @scope.define(dimension.name, :dimension(@scope.value(dimension.value)))
    }
    :material(name, measured) => {
      thickness = @scope.positive_length(measured, "a thickness")
      @scope.define(name, :material(Material { name, thickness }))
    }
    :panel(panel) => @add_panel(panel)
    :clearance(gap) => @scope.clearance = @scope.length_or_zero(gap, "a clearance")
    :joints(joints) => @add_joints(joints)
    :assembly(definition) => {
      assembly = Frozen.of(Assembly { definition, line: @scope.line, clearance: @scope.clearance })
      @scope.define(definition.name, :assembly(assembly))
    }
    :place(placement) => @place(placement)
  }
}

fn Builder.add_panel(edit self, panel: syntax.Panel) {
  // The grain is as asked, or else along a side that's no shorter than the other.
  claim if succeeds {
    @piece.panels.size == old @piece.panels.size + 1
      and has_grain(@piece.panels[old @piece.panels.size], panel.grain)
  }

  // The panel is as thick as its stock measures.
  claim if succeeds and (old @scope).material(panel.material) returns stock {
    @piece.panels.last() is some(added)
      and length(added.drawn.block, added.thin_axis) == stock.thickness.steps
  }

  claim if succeeds {
    @piece.panels.last() is some(added)
      and avoids_far_sides(old @scope, panel.ranges, added.drawn.block)
  }

  material = @scope.material(panel.material)
  [thin_axis] = panel.ranges.filter((_, range) => range is not :between(_, _)).keys()
    else fail @scope.problem("exactly one range has to be open, as in `x 0..`, for the thickness")

  var positions = Map<Axis, Position>()
  for axis, range in panel.ranges {
    position = ranges.position(@scope, axis, range, material.thickness)
    positions[axis] = Position {
      ..position,
      sources: position.sources.union(Lines.of_range(@scope.line, axis)),
    }
  }

  drawn = Extent(positions)
  ranges.check_bare_names(@scope, panel.ranges, drawn)

  grain = panel.grain else longer_axis(drawn.block, thin_axis)
  if grain == thin_axis {
    fail @scope.problem("the grain can't run along {grain.name}, through the panel's thickness")
  }

  @keep(Panel {
    name: panel.name,
    material: material.name,
    drawn,
    thin_axis,
    grain,
    trail: [@scope.line],
    material_lines: material.thickness.sources,
  })
}

spec fn has_grain(panel: Panel, asked: Axis?) -> Bool {
  if asked is some(axis) { return panel.grain == axis }
  every axis: Axis {
    axis == panel.thin_axis
      or length(panel.drawn.block, axis) <= length(panel.drawn.block, panel.grain)
  }
}

fn Builder.keep(edit self, take panel: Panel) {
  claim identical(@piece.joints, old @piece.joints)
  claim if succeeds { identical(@piece.panels, old @piece.panels + [old panel]) }

  @scope.define(panel.name, :panel(@piece.panels.size, panel.drawn))
  @piece.panels.push(panel)
}

// A square panel gets the earlier axis.
fn longer_axis(drawn: Block, thin_axis: Axis) -> Axis {
  first: Axis = if thin_axis == :x { :y } else { :x }
  second = third_axis(thin_axis, first)
  if drawn.along(second).size() > drawn.along(first).size() { second } else { first }
}

fn Builder.add_joints(edit self, joints: Joints) {
  var settings = Map<Setting, Length>()
  for setting, given in joints.settings {
    settings[setting] = match setting {
      :depth | :thickness => @scope.positive_length(given, "a {setting.name}")
      :clearance | :shoulder => @scope.length_or_zero(given, "a {setting.name}")
    }
  }

  var notches = Map<Side, Length>()
  for side, given in joints.notches { notches[side] = @scope.positive_length(given, "a notch") }

  // A joint's own clearance replaces the drawing's. The two are never added.
  clearance = settings.get(:clearance)
    else @scope.clearance
    else fail @scope.problem("this joint needs a `clearance`, on its line or above it")

  for guest in joints.guests {
    for host in joints.hosts {
      if guest == host { fail @scope.problem("`{guest}` can't be joined to itself") }
      @piece.joints.push(Joint {
        kind: joints.kind,
        guest: @scope.panel_index(guest),
        host: @scope.panel_index(host),
        depth: settings.get(:depth),
        thickness: settings.get(:thickness),
        shoulder: settings.get(:shoulder),
        flush: joints.flush,
        notches,
        is_through: joints.is_through,
        clearance,
        line: @scope.line,
      })
    }
  }
}

// Builds an assembly in its own coordinates, and then moves its panels and joints into this piece.
fn Builder.place(edit self, placement: Placement) {
  inner = @build_assembly(placement) catch TooDeep(_) {
    fail @scope.problem("assemblies are nested too deeply")
  }

  (turn, angle_lines) = @rotation(placement.turns)
  @add_assembly(placement, inner, turn, angle_lines)
}

fn Builder.add_assembly(
  edit self,
  placement: Placement,
  take inner: Builder,
  turn: Rotation,
  angle_lines: Lines,
) {
  claim if succeeds { has_placed(@piece, old @piece, (old inner).piece, turn) }

  inner.turn(turn)

  first =
    inner.piece.panels.first() else fail @scope.problem("`{placement.assembly}` has no panels")
  var outline = first.drawn.block
  for panel in inner.piece.panels { outline = outline.hull(panel.drawn.block) }

  // The outer size brings in every panel's lines, so the target's serve for all that's inside.
  target = @destination(placement, inner.piece, outline, angle_lines)
  @keep_assembly(placement.name, target)
  for name, block in inner.outlines {
    @keep_assembly("{placement.name}.{name}", Extent {
      ..target,
      block: block.carried(outline, target.block),
    })
  }

  offset = @piece.panels.size
  @piece.joints.append(inner.piece.joints.map(joint => joint.renumbered(offset)))
  for done, panel in inner.piece.panels {
    invariant @piece.panels.size == offset + done
      and identical(@piece.panels[..offset], old @piece.panels[..])
    invariant every index in 0..done {
      has_slid(inner.piece.panels[index], outline, target.block, @piece.panels[offset + index])
    }

    @keep(Panel {
      ..panel,
      name: "{placement.name}.{panel.name}",
      drawn: Extent { ..target, block: panel.drawn.block.carried(outline, target.block) },
      trail: [@scope.line] + panel.trail,
    })
  }
}

// Returns where a placement's ranges put a turned assembly, whose outer size is `outline`.
fn Builder.destination(
  self,
  placement: Placement,
  inner: Piece,
  outline: Block,
  angle_lines: Lines,
) -> Extent {
  claim if succeeds { avoids_far_sides(@scope, placement.ranges, result.block) }

  var positions = Map<Axis, Position>()
  for axis in Axis.all {
    // Every panel has a say in the outer size, since a wrong number may be why it isn't outermost.
    var size = Length { steps: outline.along(axis).size(), sources: angle_lines }
    for panel in inner.panels { size.sources.add_all(panel.drawn.lines_along(axis)) }

    range: Range = placement.ranges.get(axis) else :from([:number(@scope.unit.to_fraction(0))])
    positions[axis] = ranges.position(@scope, axis, range, size)
  }

  destination = Extent(positions)
  ranges.check_bare_names(@scope, placement.ranges, destination)
  destination
}

fn Builder.build_assembly(self, placement: Placement) -> Builder {
  max_depth 200

  assembly = @scope.assembly(placement.assembly)
  parameters = assembly.definition.parameters
  if placement.arguments.size != parameters.size {
    wanted = parameters.size.with_noun("argument", "arguments")
    message = "`{placement.assembly}` takes {wanted}, but is given {placement.arguments.size}"
    fail @scope.problem(message, Lines.of([assembly.line]))
  }

  arguments = placement.arguments.map(argument => @scope.argument(argument))
  var scope = @scope.inner(assembly.value)
  for index, parameter in parameters { scope.define(parameter, arguments[index]) }
  run_all(assembly.definition.body, scope) catch inner {
    fail Problem { ..inner, causes: inner.causes.union(Lines.of([@scope.line])) }
  }
}

// Returns all of a placement's turns as one, and the lines that give their angles.
fn Builder.rotation(self, turns: [Turn]) -> (Rotation, Lines) {
  var quarters = List<Axis>(), lines = Lines()
  for turn in turns {
    angle = @scope.value(turn.degrees)
    lines.add_all(angle.sources)
    quarters.grow_by(@quarter_turns(angle), turn.axis)
  }

  (Rotation.of_quarters(quarters), lines)
}

fn Builder.quarter_turns(self, angle: Value) -> Int {
  if angle.number.to_whole() is some(whole) and whole % 90 == 0 { return (whole / 90).floor_mod(4) }
  fail @scope.problem("a turn has to be a multiple of 90 degrees", angle.sources)
}

fn Builder.turn(edit self, turn: Rotation) {
  claim have_moved_together(old @piece.panels, turn, @piece.panels)
  claim @piece.joints.size == old @piece.joints.size
    and every index, joint in old @piece.joints { is_carried(joint, 0, turn, @piece.joints[index]) }

  if turn == Rotation(:right, :top) { return }  // Most assemblies aren't turned.

  @piece.panels = @piece.panels.map(panel => panel.turned(turn))
  @piece.joints = @piece.joints.map(joint => joint.turned(turn))
  for _, edit outline in @outlines { outline = turn.block(outline) }
}

fn Builder.keep_assembly(edit self, name: Str, extent: Extent) {
  @scope.define(name, :placed(extent))
  @outlines[name] = extent.block
}
