// Decides which lines an error shows. Start from `of_refusal` or `of_collision`. Each helper
// returns the lines that decide one thing about a plan, and is named for that thing.
import ./geometry { Axis }
import ./lines { Lines }
import ./machining { Cut, Part, Plan, Tongue }
import ./piece { Joint }
import ./refusal { Collision, Refusal }

// Every refusal shows the joint's two panels, with the `place` lines that they came through.
pub fn of_refusal(plan: Plan, joint: Joint, refusal: Refusal) -> Lines {
  trails = plan.piece.panels[joint.guest].trail + plan.piece.panels[joint.host].trail
  Lines.of(trails).union(what_led_to(plan, joint, refusal))
}

fn what_led_to(plan: Plan, joint: Joint, refusal: Refusal) -> Lines {
  guest = plan.piece.panels[joint.guest]
  match refusal {
    :gap(axis, _) => where_both_are_drawn(plan, joint, axis)
    :overlap(_, _) | :only_at_corner =>
      on_every_axis(axis => where_both_are_drawn(plan, joint, axis))
    :face_against_host => where_both_are_drawn(plan, joint, guest.thin_axis)

    :flush_with_edge => guest.drawn.lines_along(guest.thin_axis)
    :notch_off_end(lengthwise) => {
      guest.drawn.lines_along(lengthwise).union(which_edge_is_joined(plan, joint))
    }

    :joined_twice(earlier) => Lines.of([plan.piece.joints[earlier.joint].line])
    :different_tongue(earlier) => {
      axis = earlier.edge.axis
      where_tongue_ends(plan, joint, axis)
        .union(where_tongue_ends(plan, plan.piece.joints[earlier.joint], axis))
    }
    :different_shape(earlier, axes) => why_shapes_differ(plan, joint, earlier, axes)

    :tongue_too_thick => what_tongue_keeps(plan, joint, guest.thin_axis)
    :notched_away(lengthwise) => what_tongue_keeps(plan, joint, lengthwise)
    :notch_at_tongue(other) => {
      why_edge_has(plan, other).union(how_tongue_is_trimmed(plan, joint, other.edge.axis))
    }
    :bad_tenon(:too_thick | :too_thin, _) => what_tenon_keeps(plan, joint, guest.thin_axis)
    :bad_tenon(:too_narrow, lengthwise) => {
      what_tenon_keeps(plan, joint, lengthwise).union(which_edge_is_joined(plan, joint))
    }
    :bad_tenon(:no_shoulder, lengthwise) => {
      what_tenon_keeps(plan, joint, guest.thin_axis)
        .union(how_tongue_is_trimmed(plan, joint, lengthwise))
    }
    :misses_host(axis) => where_tongue_meets_host(plan, joint, axis)

    :opens_on_tongue(other) => {
      why_edge_has(plan, other).union(where_both_are_drawn(plan, joint, other.edge.axis))
    }
    :bad_socket(fit, :breaks_through(_)) => how_thick_floor_is(plan, joint, fit.face.axis)
    :bad_socket(_, :breaks_out(edge)) => where_socket_lies(plan, joint, edge.axis)
    :bad_socket(fit, :not_flush) => where_tongue_meets_host(plan, joint, fit.across)

    :meets_socket(other) | :tenon_is_cut(other) => where_cuts_clash(plan, joint, [other])
    :no_bearing(_, culprits) | :no_seat(culprits) => where_cuts_clash(plan, joint, culprits)

    // Any of its joints may have been meant to cut the loose piece away.
    :in_pieces(panel, _, _) => where_part_is_cut(plan, plan.parts[panel])
  }
}

// Returns the line to mark. That's the one that brought in the second panel beside the first, or
// else a later joint whose tongue reaches as far as the overlap.
pub fn line_of_collision(plan: Plan, collision: Collision) -> Int {
  (first, second) = (plan.piece.panels[collision.first], plan.piece.panels[collision.second])
  var line = second.trail.first_where(step => not first.trail.has(step))
    else panic("panels have different trails")
  for panel in [collision.first, collision.second] {
    for tongue in plan.parts[panel].tongues {
      added = plan.piece.panels[panel].drawn.block.beside(tongue.edge, tongue.length)
      if added.along(tongue.edge.axis).overlaps(collision.shared.along(tongue.edge.axis)) {
        line = max(line, plan.piece.joints[tongue.joint].line)
      }
    }
  }

  line
}

// A collision shows where both blanks lie, and whatever might have made room in either.
pub fn of_collision(plan: Plan, collision: Collision) -> Lines {
  var lines = Lines()
  for panel in [collision.first, collision.second] {
    lines.add_all(on_every_axis(axis => where_blank_lies(plan, panel, axis)))
    for cut in plan.parts[panel].cuts {
      lines.add_all(whether_cut_makes_room(plan, cut, collision))
    }

    // A thickness that's the panel's own leaves no cheek, but may have been meant to.
    for tongue in plan.parts[panel].tongues {
      if plan.piece.joints[tongue.joint].thickness is some(given) { lines.add_all(given.sources) }
    }
  }

  lines
}

// An overlap can be mended in any direction, so its error shows the lines for all three.
fn on_every_axis(lines_along: fn(Axis) -> Lines) -> Lines {
  lines_along(:x).union(lines_along(:y)).union(lines_along(:z))
}

// The lines for the parts of a joint's two panels that show, without any tongues.
fn where_both_are_drawn(plan: Plan, joint: Joint, axis: Axis) -> Lines {
  (guest, host) = (plan.piece.panels[joint.guest], plan.piece.panels[joint.host])
  guest.drawn.lines_along(axis).union(host.drawn.lines_along(axis))
}

// The lines where one number could take a joint around a corner of its guest, as a turn's angle
// can. It has to have a part in both of the axes that the guest has edges on. Each number on the
// host's own line is in just one range, so that line only counts if one range has a part in both.
fn which_edge_is_joined(plan: Plan, joint: Joint) -> Lines {
  [first, second] = Axis.all.filter(axis => axis != plan.piece.panels[joint.guest].thin_axis)
    else panic("there are three axes")
  host_line = plan.piece.panels[joint.host].trail.last() else panic("a trail ends at its panel")
  where_both_are_drawn(plan, joint, first)
    .intersection(where_both_are_drawn(plan, joint, second))
    .without(host_line)
}

// A tongue is as long as its joint's depth, but a through tenon is as long as its host is deep.
fn how_long_tongue_is(plan: Plan, joint: Joint, axis: Axis) -> Lines {
  if joint.depth is some(depth) { return depth.sources }
  plan.piece.panels[joint.host].drawn.lines_along(axis).union(Lines.of([joint.line]))
}

// `axis` is the one that the tongue enters by.
fn where_tongue_ends(plan: Plan, joint: Joint, axis: Axis) -> Lines {
  how_long_tongue_is(plan, joint, axis).union(where_both_are_drawn(plan, joint, axis))
}

// An edge has a tongue because a joint asks for one, and its host stands there.
fn why_edge_has(plan: Plan, tongue: Tongue) -> Lines {
  joint = plan.piece.joints[tongue.joint]
  where_both_are_drawn(plan, joint, tongue.edge.axis).union(Lines.of([joint.line]))
}

// The lines for a tongue's thickness, along its panel's thin axis, or else its notches or
// shoulders.
fn how_tongue_is_trimmed(plan: Plan, joint: Joint, axis: Axis) -> Lines {
  guest = plan.piece.panels[joint.guest]
  if joint.kind != :tenon {
    if axis == guest.thin_axis { return joint.thickness?.sources else Lines() }

    (low, high) = (joint.notches.get(axis.side(false)), joint.notches.get(axis.side(true)))
    return (low?.sources else Lines()).union(high?.sources else Lines())
  }

  // A shoulder that isn't given comes from the thickness, and a thickness from the material.
  thickness = joint.thickness?.sources else guest.material_lines
  if axis == guest.thin_axis { thickness } else { joint.shoulder?.sources else thickness }
}

// A blank includes its tongues. Which edges have those depends on where the panel's hosts are.
fn where_blank_lies(plan: Plan, panel: Size, axis: Axis) -> Lines {
  var lines = plan.piece.panels[panel].drawn.lines_along(axis)
  for tongue in plan.parts[panel].tongues {
    joint = plan.piece.joints[tongue.joint]
    if tongue.edge.axis == axis {
      lines.add_all(where_tongue_ends(plan, joint, axis))
    } else if axis != plan.piece.panels[panel].thin_axis {
      lines.add_all(which_edge_is_joined(plan, joint))
    }
  }

  lines
}

// A dado's or a rabbet's tongue is trimmed from the blank, since it takes in its neighbors'
// corners.
fn what_tongue_keeps(plan: Plan, joint: Joint, axis: Axis) -> Lines {
  where_blank_lies(plan, joint.guest, axis).union(how_tongue_is_trimmed(plan, joint, axis))
}

// A tenon is measured from its panel as drawn.
fn what_tenon_keeps(plan: Plan, joint: Joint, axis: Axis) -> Lines {
  plan.piece.panels[joint.guest].drawn.lines_along(axis)
    .union(how_tongue_is_trimmed(plan, joint, axis))
}

// `axes` are those on which a joint's tongue differs from the earlier one on its edge.
fn why_shapes_differ(plan: Plan, joint: Joint, earlier: Tongue, axes: [Axis]) -> Lines {
  (guest, other) = (plan.piece.panels[joint.guest], plan.piece.joints[earlier.joint])
  var lines = Lines.of([other.line])
  for each in [joint, other] {
    // Either host may have been meant for another edge.
    lines.add_all(plan.piece.panels[each.host].drawn.lines_along(earlier.edge.axis))
    lines.add_all(which_edge_is_joined(plan, each))
    for axis in axes {
      lines.add_all(guest.drawn.lines_along(axis).union(how_tongue_is_trimmed(plan, each, axis)))
    }
  }

  lines
}

fn where_tongue_meets_host(plan: Plan, joint: Joint, axis: Axis) -> Lines {
  where_blank_lies(plan, joint.guest, axis)
    .union(where_blank_lies(plan, joint.host, axis))
    .union(how_tongue_is_trimmed(plan, joint, axis))
}

// A socket is its tongue with the clearance added.
fn where_socket_lies(plan: Plan, joint: Joint, axis: Axis) -> Lines {
  where_tongue_meets_host(plan, joint, axis).union(joint.clearance.sources)
}

// A joint that has gone around a corner enters its host by another axis, where there may be less
// wood. Only a mortise has clearance in its depth.
fn how_thick_floor_is(plan: Plan, joint: Joint, axis: Axis) -> Lines {
  lines = where_blank_lies(plan, joint.host, axis)
    .union(which_edge_is_joined(plan, joint))
    .union(how_long_tongue_is(plan, joint, axis))
  if joint.kind == :tenon { lines.union(joint.clearance.sources) } else { lines }
}

// The lines for both halves of a joint, along all three axes.
fn where_joint_is_cut(plan: Plan, joint: Joint) -> Lines {
  on_every_axis(axis => where_tongue_meets_host(plan, joint, axis)).union(joint.clearance.sources)
}

fn where_cuts_clash(plan: Plan, joint: Joint, others: [Cut]) -> Lines {
  var lines = where_joint_is_cut(plan, joint)
  for cut in others {
    lines.add_all(where_joint_is_cut(plan, plan.piece.joints[cut.joint]))
  }

  lines
}

fn where_part_is_cut(plan: Plan, part: Part) -> Lines {
  var lines = Lines()
  for joint in part.cuts.map(cut => cut.joint) + part.tongues.map(tongue => tongue.joint) {
    lines.add_all(where_joint_is_cut(plan, plan.piece.joints[joint]))
  }

  lines
}

// The lines where a wrong number could keep a cut from clearing the space that two panels share. A
// socket that lies elsewhere, and that its own tongue fills, could only have lent its clearance.
fn whether_cut_makes_room(plan: Plan, cut: Cut, collision: Collision) -> Lines {
  joint = plan.piece.joints[cut.joint]
  guest = plan.parts[joint.guest]
  is_filled = not joint.is_through
    and guest.cuts.is_empty()
    and guest.tongues.all(tongue => plan.piece.joints[tongue.joint].thickness is none)
  if cut.block.touches(collision.shared)
      or not is_filled
      or is_sliver(collision, joint.clearance.steps) {
    where_joint_is_cut(plan, joint)
  } else {
    joint.clearance.sources
  }
}

// With another socket's beside it, a clearance makes room for wood up to twice as thick.
//
// This measures each block by itself, so it depends on how the wood was carved. Thick wood counts
// as a sliver if the cuts' ends have sliced it all into thin blocks. That only shows more lines
// than are needed, but carving it another way would change which.
fn is_sliver(collision: Collision, clearance: Int) -> Bool {
  collision.in_the_way.all(wood => wood.along(wood.thinnest_axis()).size() <= 2 * clearance)
}
