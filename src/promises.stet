// What a plan promises about the piece that it was made for. Only claims use these. Start
// from `has_all_joints` and `is_carved`, which machining proves, and `goes_together`, which the
// inspection does.
import ./carving { Speck, holds }
import ./fit { Fit }
import ./geometry { Axis, Block, Side }
import ./machining { Cut, Mating, Part, Plan, Tongue }
import ./piece { Joint, Panel, Piece }
import ./rotation { inset, is_within, length }

// An edge of the guest lies on a side of the host, and they share more than a corner.
pub spec fn is_against(guest: Panel, edge: Side, host: Panel) -> Bool {
  edge.axis != guest.thin_axis
    and guest.drawn.at(edge) == host.drawn.at(edge.opposite())
    and every axis: Axis {
      axis == edge.axis or guest.drawn.along(axis).overlaps(host.drawn.along(axis))
    }
}

// How long a joint's tongue should be.
pub spec fn reach(joint: Joint, edge: Side, host: Panel) -> Int {
  joint.depth?.steps else length(host.drawn, edge.axis)
}

// A joint asks for this tongue on this panel, and the blank is longer by just that much.
pub spec fn is_asked_for(piece: Piece, panel: Int, part: Part, tongue: Tongue) -> Bool {
  joint = piece.joints.get(tongue.joint) else return false
  guest = piece.panels.get(panel) else return false
  host = piece.panels.get(joint.host) else return false
  joint.guest == panel
    and is_against(guest, tongue.edge, host)
    and tongue.length.steps == reach(joint, tongue.edge, host)
    and inset(guest.drawn, part.blank, tongue.edge) == tongue.length.steps
    and inset(guest.drawn, part.body, tongue.edge)
      == (if joint.kind == :tenon { 0 } else { tongue.length.steps })
    and (joint.kind != :tenon
      or every other in part.tongues { other.edge != tongue.edge or other.joint == tongue.joint })
}

// Each blank is its panel as drawn, with its tongues and nothing more.
pub spec fn has_right_blanks(piece: Piece, parts: [Part]) -> Bool {
  parts.size == piece.panels.size and every panel, part in parts {
    (every tongue in part.tongues { is_asked_for(piece, panel, part, tongue) })
      and every side: Side {
        (any tongue in part.tongues { tongue.edge == side })
          or (inset(piece.panels[panel].drawn, part.blank, side) == 0
            and inset(piece.panels[panel].drawn, part.body, side) == 0)
      }
  }
}

pub spec fn has_tongue(piece: Piece, parts: [Part], index: Int) -> Bool {
  joint = piece.joints.get(index) else return false
  part = parts.get(joint.guest) else return false
  any tongue in part.tongues { tongue.joint == index }
}

// The fit is the one that a joint asks for. Its tongue stands on the guest's edge that's drawn
// against the host, and ends where the guest's blank does.
pub spec fn is_fit_for(piece: Piece, parts: [Part], index: Int, fit: Fit) -> Bool {
  joint = piece.joints.get(index) else return false
  guest = piece.panels.get(joint.guest) else return false
  host = piece.panels.get(joint.host) else return false
  guest_part = parts.get(joint.guest) else return false
  host_part = parts.get(joint.host) else return false
  fit.kind == joint.kind
    and fit.is_through == joint.is_through
    and fit.clearance == joint.clearance.steps
    and fit.across == guest.thin_axis
    and fit.host == host_part.body
    and is_against(guest, fit.face.opposite(), host)
    and fit.tongue.at(fit.face) == fit.host.at(fit.face)
    and fit.tongue.overlaps(fit.host)
    and is_tongue_for(joint, guest, guest_part, fit.face.opposite(), fit.tongue)
}

// A dado's or a rabbet's tongue is the whole edge, with the corners of any such tongues beside it.
pub spec fn is_tongue_for(
  joint: Joint,
  guest: Panel,
  part: Part,
  edge: Side,
  tongue: Block,
) -> Bool {
  tongue.is_solid()
    and tongue.at(edge.opposite()) == guest.drawn.at(edge)
    and tongue.at(edge) == part.blank.at(edge)
    and if joint.kind == :tenon {
      is_tenon_for(joint, guest, edge, tongue)
    } else {
      every side: Side {
        side.axis == edge.axis or tongue.at(side) == part.body.at(side)
      }
    }
}

spec fn is_tenon_for(joint: Joint, guest: Panel, edge: Side, tenon: Block) -> Bool {
  (stock, kept) = (guest.drawn.along(guest.thin_axis), tenon.along(guest.thin_axis))
  thickness = joint.thickness?.steps else (length(guest.drawn, guest.thin_axis) / 3)
  shoulder = joint.shoulder?.steps else thickness
  length(tenon, guest.thin_axis) == thickness
    and 0 <= kept.low - stock.low <= stock.high - kept.high <= kept.low - stock.low + 1
    and every side: Side {
      side.axis == edge.axis
        or side.axis == guest.thin_axis
        or inset(tenon, guest.drawn, side) == shoulder
    }
}

// The cut that a mating names in its host is its socket.
pub spec fn has_socket(piece: Piece, parts: [Part], index: Int, mating: Mating) -> Bool {
  joint = piece.joints.get(index) else return false
  part = parts.get(joint.host) else return false
  cut = part.cuts.get(mating.cut) else return false
  cut.joint == index and cut.block == mating.socket and cut.face == mating.fit.face
}

// A panel's cut at a position is the socket of a joint that it's the host of.
pub spec fn is_socket(
  piece: Piece,
  matings: [Mating],
  panel: Int,
  position: Int,
  cut: Cut,
) -> Bool {
  joint = piece.joints.get(cut.joint) else return false
  mating = matings.get(cut.joint) else return false
  joint.host == panel and mating.cut == position
}

pub spec fn is_mated(plan: Plan) -> Bool {
  every index, mating in plan.matings {
    is_fit_for(plan.piece, plan.parts, index, mating.fit)
      and has_socket(plan.piece, plan.parts, index, mating)
  }
}

pub spec fn has_only_sockets(plan: Plan) -> Bool {
  every panel, part in plan.parts {
    every position, cut in part.cuts { is_socket(plan.piece, plan.matings, panel, position, cut) }
  }
}

pub spec fn has_all_tongues(piece: Piece, parts: [Part]) -> Bool {
  has_right_blanks(piece, parts)
    and every joint in 0..piece.joints.size { has_tongue(piece, parts, joint) }
}

// The parts differ at most in their cuts.
pub spec fn are_same_blanks(parts: [Part], others: [Part]) -> Bool {
  parts.size == others.size and every panel, part in parts {
    part.blank == others[panel].blank
      and part.body == others[panel].body
      and identical(part.tongues, others[panel].tongues)
  }
}

pub spec fn is_cut(part: Part, speck: Speck) -> Bool {
  any cut in part.cuts { holds(cut.block, speck) }
}

// A speck is still there once the part has been machined.
pub spec fn has_wood(part: Part, speck: Speck) -> Bool {
  holds(part.blank, speck) and not is_cut(part, speck)
}

spec fn is_guest(piece: Piece, joint: Int, panel: Int) -> Bool {
  piece.joints.get(joint)?.guest == panel
}

spec fn is_host(piece: Piece, joint: Int, panel: Int) -> Bool {
  piece.joints.get(joint)?.host == panel
}

pub spec fn is_in_tongue(plan: Plan, panel: Int, speck: Speck) -> Bool {
  any joint, mating in plan.matings {
    is_guest(plan.piece, joint, panel) and holds(mating.fit.tongue, speck)
  }
}

pub spec fn is_in_socket(plan: Plan, panel: Int, speck: Speck) -> Bool {
  any joint, mating in plan.matings {
    is_host(plan.piece, joint, panel) and holds(mating.socket, speck)
  }
}

// A speck lies in the end of a blank that has a tenon, but not in the tenon.
pub spec fn is_waste(fit: Fit, blank: Block, speck: Speck) -> Bool {
  fit.kind == :tenon
    and holds(blank.spanning(fit.face.axis, fit.tongue.along(fit.face.axis)), speck)
    and not holds(fit.tongue, speck)
}

// The same for any of a panel's tenons among the first `count` joints.
pub spec fn is_in_waste(plan: Plan, count: Int, panel: Int, speck: Speck) -> Bool {
  part = plan.parts.get(panel) else return false
  any joint, mating in plan.matings {
    joint < count and is_guest(plan.piece, joint, panel) and is_waste(mating.fit, part.blank, speck)
  }
}

// The cuts take away the sockets, that waste and nothing else.
pub spec fn is_cut_up_to(plan: Plan, count: Int) -> Bool {
  every panel, part in plan.parts {
    every speck: Speck {
      is_cut(part, speck)
        == (is_in_socket(plan, panel, speck) or is_in_waste(plan, count, panel, speck))
    }
  }
}

// Each joint has the tongue and the socket that it asks for, and each blank is sized for them.
pub spec fn has_all_joints(plan: Plan) -> Bool {
  has_all_tongues(plan.piece, plan.parts)
    and plan.matings.size == plan.piece.joints.size
    and is_mated(plan)
}

// What's left of each blank is its body and its tongues, less its sockets.
pub spec fn is_carved(plan: Plan) -> Bool {
  every panel, part in plan.parts {
    every speck: Speck {
      has_wood(part, speck)
        == ((holds(part.body, speck) or is_in_tongue(plan, panel, speck))
          and not is_in_socket(plan, panel, speck))
    }
  }
}

pub proof fn sockets_are_the_first_cuts(plan: Plan) {
  require has_all_joints(plan), has_only_sockets(plan)
  claim is_cut_up_to(plan, 0)
}

pub proof fn waste_leaves_body_and_tongues(plan: Plan, panel: Size, speck: Speck) {
  require has_all_joints(plan), panel < plan.parts.size

  spec part = plan.parts[panel]
  spec is_kept = holds(part.blank, speck) and not is_in_waste(plan, plan.matings.size, panel, speck)
  claim if holds(part.body, speck) { is_kept }
  claim if is_in_tongue(plan, panel, speck) { is_kept }
  claim if is_kept { holds(part.body, speck) or is_in_tongue(plan, panel, speck) }
}

pub proof fn cutting_the_waste_finishes_the_parts(plan: Plan) {
  require has_all_joints(plan), is_cut_up_to(plan, plan.matings.size)
  claim is_carved(plan)
  prove every panel, part in plan.parts {
    every speck: Speck {
      (holds(part.blank, speck) and not is_in_waste(plan, plan.matings.size, panel, speck))
        == (holds(part.body, speck) or is_in_tongue(plan, panel, speck))
    }
  } by {
    waste_leaves_body_and_tongues(plan, panel, speck)
  }
}

pub spec fn lies_in_blanks(fit: Fit, guest: Part, host: Part) -> Bool {
  fit.tongue.overlaps(fit.host)
    and is_within(fit.tongue, guest.blank)
    and is_within(fit.host, host.blank)
}

pub proof fn a_fit_lies_in_its_blanks(plan: Plan, index: Size) {
  require has_all_joints(plan), index < plan.matings.size

  spec joint = plan.piece.joints[index]
  claim lies_in_blanks(plan.matings[index].fit, plan.parts[joint.guest], plan.parts[joint.host])
}

pub spec fn share_no_wood(part: Part, other: Part) -> Bool {
  every speck: Speck { not has_wood(part, speck) or not has_wood(other, speck) }
}

spec fn is_hole(fit: Fit) -> Bool { fit.kind == :tenon and fit.is_through }

// There's wood between two sockets in one panel, unless they're in one face and one has a floor.
pub spec fn keep_apart(
  piece: Piece,
  joint: Int,
  mating: Mating,
  other_joint: Int,
  other: Mating,
) -> Bool {
  piece.joints.get(joint)?.host != piece.joints.get(other_joint)?.host
    or (mating.fit.face == other.fit.face and not (is_hole(mating.fit) and is_hole(other.fit)))
    or any axis: Axis {
      mating.socket.along(axis).high < other.socket.along(axis).low
        or other.socket.along(axis).high < mating.socket.along(axis).low
    }
}

// A speck is in a tenon, or in the layer of its panel that the tenon stands on.
pub spec fn is_in_rooted(fit: Fit, speck: Speck) -> Bool {
  every axis: Axis {
    fit.tongue.along(axis).low - (if fit.face == axis.side(false) { 1 } else { 0 })
      <= speck.along(axis)
      < fit.tongue.along(axis).high + (if fit.face == axis.side(true) { 1 } else { 0 })
  }
}

pub spec fn has_whole_tenon(plan: Plan, index: Int) -> Bool {
  joint = plan.piece.joints.get(index) else return false
  mating = plan.matings.get(index) else return false
  part = plan.parts.get(joint.guest) else return false
  joint.kind != :tenon or every speck: Speck {
    if is_in_rooted(mating.fit, speck) { has_wood(part, speck) }
  }
}

pub spec fn avoids_earlier_sockets(plan: Plan, joint: Int) -> Bool {
  mating = plan.matings.get(joint) else return false
  every other_joint, other in plan.matings {
    other.cut >= mating.cut or keep_apart(plan.piece, joint, mating, other_joint, other)
  }
}

pub spec fn avoids_earlier_panels(plan: Plan, panel: Int) -> Bool {
  part = plan.parts.get(panel) else return false
  every earlier in 0..panel { share_no_wood(part, plan.parts[earlier]) }
}

// `own` is wood on a tongue's surface, and `wall` is wood of the host that faces it from just
// outside the socket.
pub spec fn face_each_other(
  guest: Part,
  host: Part,
  mating: Mating,
  side: Side,
  own: Speck,
  wall: Speck,
) -> Bool {
  holds(mating.fit.tongue, own)
    and has_wood(guest, own)
    and has_wood(host, wall)
    and own.along(side.axis) == mating.fit.tongue.at(side) - (if side.is_high { 1 } else { 0 })
    and wall.along(side.axis) == mating.socket.at(side) - (if side.is_high { 0 } else { 1 })
    and every axis: Axis { axis == side.axis or own.along(axis) == wall.along(axis) }
}

pub spec fn bears_on(guest: Part, host: Part, mating: Mating, side: Side) -> Bool {
  any own: Speck {
    any wall: Speck { face_each_other(guest, host, mating, side, own, wall) }
  }
}

// A tongue bears on its socket's floor and side walls, and a tenon on its end walls too.
pub spec fn is_held(plan: Plan, index: Int) -> Bool {
  joint = plan.piece.joints.get(index) else return false
  mating = plan.matings.get(index) else return false
  guest = plan.parts.get(joint.guest) else return false
  host = plan.parts.get(joint.host) else return false
  every side: Side {
    inset(mating.socket, mating.fit.host, side) == 0
      or (mating.fit.kind != :tenon
        and side.axis != mating.fit.across
        and side.axis != mating.fit.face.axis)
      or bears_on(guest, host, mating, side)
  }
}

// `next` is one step on from `speck`, in a direction.
pub spec fn is_next_to(speck: Speck, direction: Side, next: Speck) -> Bool {
  every axis: Axis {
    next.along(axis) - speck.along(axis)
      == if axis != direction.axis { 0 } else if direction.is_high { 1 } else { -1 }
  }
}

// If one part moved even a step in a direction, it would run into the other.
pub spec fn is_blocked(part: Part, direction: Side, other: Part) -> Bool {
  any own: Speck {
    any next: Speck {
      has_wood(part, own) and has_wood(other, next) and is_next_to(own, direction, next)
    }
  }
}

// A panel can't be pushed into its host any farther than it's drawn.
pub spec fn is_seated(plan: Plan, index: Int) -> Bool {
  joint = plan.piece.joints.get(index) else return false
  mating = plan.matings.get(index) else return false
  guest = plan.parts.get(joint.guest) else return false
  host = plan.parts.get(joint.host) else return false
  is_blocked(guest, mating.fit.face.opposite(), host)
}

// No joint or panel spoils another.
pub spec fn goes_together(plan: Plan) -> Bool {
  (every panel, part in plan.parts {
    every earlier in 0..panel { share_no_wood(part, plan.parts[earlier]) }
  })
    and (every joint, mating in plan.matings {
      every other_joint, other in plan.matings {
        joint == other_joint or keep_apart(plan.piece, joint, mating, other_joint, other)
      }
    })
    and every joint in 0..plan.matings.size {
      has_whole_tenon(plan, joint) and is_held(plan, joint) and is_seated(plan, joint)
    }
}
