// Decides which lines an error shows. Each function here returns the lines that decide one thing
// about a plan, and is named for that thing.
import ./geometry { Axis, Block }
import ./lines { Lines }
import ./machining { Cut, Plan }
import ./piece { Joint }

// An overlap can be mended in any direction, so its error shows the lines for all three.
pub fn on_every_axis(lines_along: fn(Axis) -> Lines) -> Lines {
  lines_along(:x).union(lines_along(:y)).union(lines_along(:z))
}

// The parts of a joint's two panels that show, without any tongues.
pub fn where_both_are_drawn(plan: Plan, joint: Joint, axis: Axis) -> Lines {
  (guest, host) = (plan.piece.panels[joint.guest], plan.piece.panels[joint.host])
  guest.lines_along(axis).union(host.lines_along(axis))
}

// The lines where one number could take a joint around a corner of its guest, as a turn's angle
// can. It has to have a part in both of the axes that the guest has edges on. Each number on the
// host's own line is in just one range, so that line only counts if one range has a part in both.
pub fn which_edge_is_joined(plan: Plan, joint: Joint) -> Lines {
  [first, second] = Axis.all.filter(axis => axis != plan.piece.panels[joint.guest].thin_axis)
    else panic("there are three axes")
  host_line = plan.piece.panels[joint.host].trail.last() else panic("a trail ends at its panel")
  where_both_are_drawn(plan, joint, first)
    .intersection(where_both_are_drawn(plan, joint, second))
    .without(host_line)
}

// That's its depth, unless it's a through tenon, which is as long as its host is deep.
pub fn how_long_tongue_is(plan: Plan, joint: Joint, axis: Axis) -> Lines {
  if joint.depth is some(depth) { return depth.sources }
  plan.piece.panels[joint.host].lines_along(axis).union(Lines.of([joint.line]))
}

// Along its panel's thin axis that's its thickness, and otherwise its notches or its shoulders.
pub fn how_tongue_is_trimmed(plan: Plan, joint: Joint, axis: Axis) -> Lines {
  guest = plan.piece.panels[joint.guest]
  if joint.kind != :tenon {
    if axis == guest.thin_axis { return joint.thickness?.sources else Lines() }

    (low, high) = (joint.notches.get(axis.side(false)), joint.notches.get(axis.side(true)))
    return (low?.sources else Lines()).union(high?.sources else Lines())
  }

  // A shoulder that isn't given comes from the thickness, and a thickness from the material.
  thickness = joint.thickness?.sources else guest.material_lines
  if axis == guest.thin_axis { thickness } else { joint.shoulder?.sources else thickness }
}

// A blank includes its tongues. Which edges have those depends on where the panel's hosts are.
pub fn where_blank_lies(plan: Plan, panel: Size, axis: Axis) -> Lines {
  var lines = plan.piece.panels[panel].lines_along(axis)
  for tongue in plan.parts[panel].tongues {
    joint = plan.piece.joints[tongue.joint]
    if tongue.edge.axis == axis {
      lines.add_all(
        how_long_tongue_is(plan, joint, axis).union(where_both_are_drawn(plan, joint, axis))
      )
    } else if axis != plan.piece.panels[panel].thin_axis {
      lines.add_all(which_edge_is_joined(plan, joint))
    }
  }

  lines
}

// That goes by both blanks, and by how the tongue is trimmed.
pub fn where_tongue_meets_host(plan: Plan, joint: Joint, axis: Axis) -> Lines {
  where_blank_lies(plan, joint.guest, axis)
    .union(where_blank_lies(plan, joint.host, axis))
    .union(how_tongue_is_trimmed(plan, joint, axis))
}

// A socket is its tongue with the clearance added.
pub fn where_socket_lies(plan: Plan, joint: Joint, axis: Axis) -> Lines {
  where_tongue_meets_host(plan, joint, axis).union(joint.clearance.sources)
}

// That's both halves of a joint, along all three axes.
pub fn where_joint_is_cut(plan: Plan, joint: Joint) -> Lines {
  on_every_axis(axis => where_socket_lies(plan, joint, axis))
}

// The lines where a wrong number could keep a cut from clearing the space that two panels share. A
// socket that lies elsewhere, and that its own tongue fills, could only have lent its clearance.
// With another socket's beside it, that makes room for wood up to two clearances thick.
pub fn whether_cut_makes_room(plan: Plan, cut: Cut, shared: Block, in_the_way: [Block]) -> Lines {
  joint = plan.piece.joints[cut.joint]
  guest = plan.parts[joint.guest]
  is_filled = not joint.is_through
    and guest.cuts.is_empty()
    and guest.tongues.all(tongue => plan.piece.joints[tongue.joint].thickness is none)
  is_sliver =
    in_the_way.all(wood => wood.along(wood.thinnest_axis()).size() <= 2 * joint.clearance.steps)
  if cut.block.touches(shared) or not is_filled or is_sliver {
    where_joint_is_cut(plan, joint)
  } else {
    joint.clearance.sources
  }
}
