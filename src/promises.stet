// What a plan promises about the piece that it was made for. Only claims use these. Start
// from `has_all_joints` and `is_carved`, which machining proves, and `goes_together`, which the
// inspection does.
import ./carving { Speck, holds }
import ./fit { Fit }
import ./geometry { Axis, Block, Side, Span, inset, is_within, length }
import ./one_piece { Walk, is_path }
import ./machining { Cut, Mating, Part, Plan, Tongue }
import ./piece { Joint, Panel, Piece }

// An edge of the guest lies on a side of the host, and they share more than a corner.
pub spec fn is_against(guest: Panel, edge: Side, host: Panel) -> Bool {
  edge.axis != guest.thin_axis
    and guest.drawn.block.at(edge) == host.drawn.block.at(edge.opposite())
    and every axis: Axis {
      axis == edge.axis or guest.drawn.block.along(axis).overlaps(host.drawn.block.along(axis))
    }
}

// How long a joint's tongue should be.
pub spec fn reach(joint: Joint, edge: Side, host: Panel) -> Int {
  joint.depth?.steps else length(host.drawn.block, edge.axis)
}

// A joint asks for this tongue on this panel, and the blank is longer by just that much.
pub spec fn is_asked_for(piece: Piece, panel: Int, part: Part, tongue: Tongue) -> Bool {
  joint = piece.joints.get(tongue.joint) else return false
  guest = piece.panels.get(panel) else return false
  host = piece.panels.get(joint.host) else return false
  joint.guest == panel
    and is_against(guest, tongue.edge, host)
    and tongue.length == reach(joint, tongue.edge, host)
    and inset(guest.drawn.block, part.blank, tongue.edge) == tongue.length
    and inset(guest.drawn.block, part.body, tongue.edge)
      == (if joint.kind == :tenon { 0 } else { tongue.length })
    and (joint.kind != :tenon
      or every other in part.tongues { other.edge != tongue.edge or other.joint == tongue.joint })
    and names_right_sides(joint, guest, tongue.edge)
    and every other in part.tongues {
      other.edge != tongue.edge
        or (piece.joints.get(other.joint) is some(sharing)
          and ask_for_same_tongue(joint, sharing, guest))
    }
}

// A joint is only flush with a face, and only notched at its tongue's ends.
pub spec fn names_right_sides(joint: Joint, guest: Panel, edge: Side) -> Bool {
  (joint.flush?.axis else guest.thin_axis) == guest.thin_axis and every side: Side {
    not joint.notches.has(side) or (side.axis != guest.thin_axis and side.axis != edge.axis)
  }
}

pub spec fn notch(joint: Joint, side: Side) -> Int { joint.notches.get(side)?.steps else 0 }

// How much a dado or a rabbet asks to have taken off its guest's low face, and off its high one.
spec fn cheeks(joint: Joint, guest: Panel) -> (Int, Int) {
  wood = length(guest.drawn.block, guest.thin_axis)
  spare = wood - (joint.thickness?.steps else wood)
  face = joint.flush else return (spare / 2, spare - spare / 2)
  if face.is_high { (spare, 0) } else { (0, spare) }
}

// Two joints ask for tongues of the same shape.
pub spec fn ask_for_same_tongue(joint: Joint, other: Joint, guest: Panel) -> Bool {
  cheeks(joint, guest) == cheeks(other, guest)
    and every side: Side { notch(joint, side) == notch(other, side) }
}

// Each blank is its panel as drawn, with its tongues and nothing more.
pub spec fn has_right_blanks(piece: Piece, parts: [Part]) -> Bool {
  parts.size == piece.panels.size and every panel, part in parts {
    (every tongue in part.tongues { is_asked_for(piece, panel, part, tongue) })
      and every side: Side {
        (any tongue in part.tongues { tongue.edge == side })
          or (inset(piece.panels[panel].drawn.block, part.blank, side) == 0
            and inset(piece.panels[panel].drawn.block, part.body, side) == 0)
      }
  }
}

pub spec fn has_tongue(piece: Piece, parts: [Part], index: Int) -> Bool {
  joint = piece.joints.get(index) else return false
  part = parts.get(joint.guest) else return false
  any tongue in part.tongues { tongue.joint == index }
}

// A joint's guest has the wood for its tongue on this edge, and has grown only where it has
// tongues.
pub spec fn has_stock_for(piece: Piece, parts: [Part], joint: Joint, edge: Side) -> Bool {
  guest = piece.panels.get(joint.guest) else return false
  host = piece.panels.get(joint.host) else return false
  part = parts.get(joint.guest) else return false
  edge.axis != guest.thin_axis
    and inset(guest.drawn.block, part.blank, edge) == reach(joint, edge, host)
    and (joint.kind == :tenon or part.body.at(edge) == part.blank.at(edge))
    and is_within(guest.drawn.block, part.body)
    and part.body.along(guest.thin_axis) == guest.drawn.block.along(guest.thin_axis)
    and every side: Side {
      inset(guest.drawn.block, part.blank, side) == 0
        or any tongue in part.tongues { tongue.edge == side }
    }
}

// The fit is the one that a joint asks for. Its tongue stands on the guest's edge that's drawn
// against the host, and ends where the guest's blank does.
pub spec fn is_fit_for(piece: Piece, parts: [Part], index: Int, fit: Fit) -> Bool {
  joint = piece.joints.get(index) else return false
  guest = piece.panels.get(joint.guest) else return false
  host = piece.panels.get(joint.host) else return false
  guest_part = parts.get(joint.guest) else return false
  host_part = parts.get(joint.host) else return false
  fit.kind == joint.kind
    and fit.is_through == joint.is_through
    and fit.clearance == joint.clearance.steps
    and fit.across == guest.thin_axis
    and fit.host == host_part.body
    and is_against(guest, fit.face.opposite(), host)
    and fit.tongue.at(fit.face) == fit.host.at(fit.face)
    and fit.tongue.overlaps(fit.host)
    and is_tongue_for(joint, guest, guest_part, fit.face.opposite(), fit.tongue)
}

pub spec fn is_tongue_for(
  joint: Joint,
  guest: Panel,
  part: Part,
  edge: Side,
  tongue: Block,
) -> Bool {
  tongue.is_solid()
    and tongue.at(edge.opposite()) == guest.drawn.block.at(edge)
    and tongue.at(edge) == part.blank.at(edge)
    and if joint.kind == :tenon {
      is_tenon_for(joint, guest, edge, tongue)
    } else {
      is_trimmed_for(joint, guest, part, edge, tongue)
    }
}

// A dado's or a rabbet's tongue runs along the whole edge, with the corners of any such tongues
// beside it, less its notches. A notched side has no tongue or tenon.
pub spec fn is_trimmed_for(
  joint: Joint,
  guest: Panel,
  part: Part,
  edge: Side,
  tongue: Block,
) -> Bool {
  across = guest.thin_axis
  thickness = joint.thickness?.steps else length(guest.drawn.block, across)
  is_within(tongue, part.body)
    and is_thinned(tongue.along(across), guest.drawn.block.along(across), thickness, joint.flush)
    and every side: Side {
      (side.axis == edge.axis
          or side.axis == across
          or inset(tongue, part.body, side) == notch(joint, side))
        and (not joint.notches.has(side) or inset(guest.drawn.block, part.blank, side) == 0)
    }
}

// It's level with the face that's named, or else centered, with an odd step in the high cheek.
pub spec fn is_thinned(kept: Span, stock: Span, thickness: Int, flush: Side?) -> Bool {
  (low, high) = (kept.low - stock.low, stock.high - kept.high)
  kept.high - kept.low == thickness and low >= 0 and high >= 0 and match flush {
    none => low <= high <= low + 1
    some(face) => (if face.is_high { high } else { low }) == 0
  }
}

spec fn is_tenon_for(joint: Joint, guest: Panel, edge: Side, tenon: Block) -> Bool {
  (stock, kept) = (guest.drawn.block.along(guest.thin_axis), tenon.along(guest.thin_axis))
  thickness = joint.thickness?.steps else (length(guest.drawn.block, guest.thin_axis) / 3)
  shoulder = joint.shoulder?.steps else thickness
  is_thinned(kept, stock, thickness, joint.flush) and every side: Side {
    side.axis == edge.axis
      or side.axis == guest.thin_axis
      or inset(tenon, guest.drawn.block, side) == shoulder
  }
}

// The cut that a mating names in its host is its socket.
pub spec fn has_socket(piece: Piece, parts: [Part], index: Int, mating: Mating) -> Bool {
  joint = piece.joints.get(index) else return false
  part = parts.get(joint.host) else return false
  cut = part.cuts.get(mating.cut) else return false
  cut.joint == index and cut.block == mating.socket and cut.face == mating.fit.face
}

// A panel's cut at a position is the socket of a joint that it's the host of.
pub spec fn is_hosted_cut(
  piece: Piece,
  matings: [Mating],
  panel: Int,
  position: Int,
  cut: Cut,
) -> Bool {
  joint = piece.joints.get(cut.joint) else return false
  mating = matings.get(cut.joint) else return false
  joint.host == panel and mating.cut == position
}

pub spec fn is_mated(plan: Plan) -> Bool {
  every index, mating in plan.matings {
    is_fit_for(plan.piece, plan.parts, index, mating.fit)
      and has_socket(plan.piece, plan.parts, index, mating)
  }
}

pub spec fn has_only_sockets(plan: Plan) -> Bool {
  every panel, part in plan.parts {
    every position, cut in part.cuts {
      is_hosted_cut(plan.piece, plan.matings, panel, position, cut)
    }
  }
}

pub spec fn has_all_tongues(piece: Piece, parts: [Part]) -> Bool {
  has_right_blanks(piece, parts)
    and every joint in 0..piece.joints.size { has_tongue(piece, parts, joint) }
}

// The parts differ at most in their cuts.
pub spec fn are_same_blanks(parts: [Part], others: [Part]) -> Bool {
  parts.size == others.size and every panel, part in parts {
    part.blank == others[panel].blank
      and part.body == others[panel].body
      and identical(part.tongues, others[panel].tongues)
  }
}

pub spec fn is_cut(part: Part, speck: Speck) -> Bool {
  any cut in part.cuts { holds(cut.block, speck) }
}

// A speck is still there once the part has been machined.
pub spec fn has_wood(part: Part, speck: Speck) -> Bool {
  holds(part.blank, speck) and not is_cut(part, speck)
}

spec fn is_guest(piece: Piece, joint: Int, panel: Int) -> Bool {
  piece.joints.get(joint)?.guest == panel
}

spec fn is_host(piece: Piece, joint: Int, panel: Int) -> Bool {
  piece.joints.get(joint)?.host == panel
}

pub spec fn is_in_tongue(plan: Plan, panel: Int, speck: Speck) -> Bool {
  any joint, mating in plan.matings {
    is_guest(plan.piece, joint, panel) and holds(mating.fit.tongue, speck)
  }
}

pub spec fn is_in_socket(plan: Plan, panel: Int, speck: Speck) -> Bool {
  any joint, mating in plan.matings {
    is_host(plan.piece, joint, panel) and holds(mating.socket, speck)
  }
}

// A speck is as far out as a tongue is, but isn't in it.
spec fn is_beside(fit: Fit, speck: Speck) -> Bool {
  span = fit.tongue.along(fit.face.axis)
  span.low <= speck.along(fit.face.axis) < span.high and not holds(fit.tongue, speck)
}

// A speck is in a cheek or a notch of one of a panel's dado or rabbet tongues.
spec fn is_trimmed_off(plan: Plan, panel: Int, speck: Speck) -> Bool {
  any joint, mating in plan.matings {
    is_guest(plan.piece, joint, panel)
      and mating.fit.kind != :tenon
      and is_beside(mating.fit, speck)
  }
}

// A tenon can be cut from the blank, and any other tongue from the body within it.
pub spec fn lies_in_end(fit: Fit, blank: Block, body: Block) -> Bool {
  fit.tongue.is_solid()
    and if fit.kind == :tenon {
      is_within(fit.tongue, blank)
    } else {
      is_within(fit.tongue, body) and is_within(body, blank)
    }
}

// A speck of the blank is cut away for a tongue or a tenon. Beyond the body, a tongue only needs
// its cheeks cut.
pub spec fn is_waste(fit: Fit, blank: Block, body: Block, speck: Speck) -> Bool {
  kept = fit.tongue.along(fit.across)
  holds(blank, speck)
    and is_beside(fit, speck)
    and (fit.kind == :tenon
      or holds(body, speck)
      or not (kept.low <= speck.along(fit.across) < kept.high))
}

// The same for any of a panel's tongues among the first `count` joints.
pub spec fn is_in_waste(plan: Plan, count: Int, panel: Int, speck: Speck) -> Bool {
  part = plan.parts.get(panel) else return false
  any joint, mating in plan.matings {
    joint < count
      and is_guest(plan.piece, joint, panel)
      and is_waste(mating.fit, part.blank, part.body, speck)
  }
}

// The cuts take away the sockets, that waste and nothing else.
pub spec fn is_cut_up_to(plan: Plan, count: Int) -> Bool {
  every panel, part in plan.parts {
    every speck: Speck {
      is_cut(part, speck)
        == (is_in_socket(plan, panel, speck) or is_in_waste(plan, count, panel, speck))
    }
  }
}

// Each joint has the tongue and the socket that it asks for, and each blank is sized for them.
pub spec fn has_all_joints(plan: Plan) -> Bool {
  has_all_tongues(plan.piece, plan.parts)
    and plan.matings.size == plan.piece.joints.size
    and is_mated(plan)
}

// What's left of each blank is its body and its tongues, less its sockets, cheeks and notches.
pub spec fn is_carved(plan: Plan) -> Bool {
  every panel, part in plan.parts {
    every speck: Speck {
      has_wood(part, speck)
        == ((holds(part.body, speck) or is_in_tongue(plan, panel, speck))
          and not is_in_socket(plan, panel, speck)
          and not is_trimmed_off(plan, panel, speck))
    }
  }
}

// However many hosts an edge goes into, it has one tongue.
pub proof fn an_edge_has_one_tongue(plan: Plan, index: Size, tongue: Tongue) {
  require has_all_joints(plan), index < plan.matings.size

  spec fit = plan.matings[index].fit
  spec guest = plan.piece.joints[index].guest

  require any own in plan.parts[guest].tongues { identical(own, tongue) }
  require tongue.edge == fit.face.opposite()

  claim is_guest(plan.piece, tongue.joint, guest)
  claim plan.matings.get(tongue.joint) is some(other)
    and other.fit.tongue == fit.tongue
    and other.fit.face == fit.face
    and other.fit.across == fit.across
    and (other.fit.kind == :tenon) == (fit.kind == :tenon)

  spec panel = plan.piece.panels[guest]
  spec part = plan.parts[guest]
  prove is_asked_for(plan.piece, guest, part, tongue)
  prove any own in part.tongues {
    own.joint == index and own.edge == tongue.edge and is_asked_for(plan.piece, guest, part, own)
  }

  spec sharing = plan.matings[tongue.joint].fit
  prove sharing.face == fit.face
  if tongue.joint != index {
    agreeing_joints_get_one_tongue(
      plan.piece.joints[index],
      plan.piece.joints[tongue.joint],
      panel,
      part,
      tongue.edge,
      fit.tongue,
      sharing.tongue,
    )
  }
}

proof fn agreeing_joints_get_one_tongue(
  joint: Joint,
  other: Joint,
  guest: Panel,
  part: Part,
  edge: Side,
  ours: Block,
  theirs: Block,
) {
  require joint.kind != :tenon, other.kind != :tenon, ask_for_same_tongue(joint, other, guest)
  require is_tongue_for(joint, guest, part, edge, ours)
  require is_tongue_for(other, guest, part, edge, theirs)
  claim ours == theirs
}

pub proof fn a_tongue_lies_in_its_end(plan: Plan, index: Size) {
  require has_all_joints(plan), index < plan.matings.size

  spec part = plan.parts[plan.piece.joints[index].guest]
  claim lies_in_end(plan.matings[index].fit, part.blank, part.body)
  a_fit_lies_in_its_blanks(plan, index)
  prove is_within(part.body, part.blank)
}

pub proof fn sockets_are_the_first_cuts(plan: Plan) {
  require has_all_joints(plan), has_only_sockets(plan)
  claim is_cut_up_to(plan, 0)
}

// A tenon and its waste lie outside the body, and any other tongue lies within it.
spec fn takes_its_share(fit: Fit, part: Part, speck: Speck) -> Bool {
  if holds(fit.tongue, speck) {
    holds(part.blank, speck) and holds(part.body, speck) == (fit.kind != :tenon)
  } else {
    fit.kind != :tenon or not is_beside(fit, speck) or not holds(part.body, speck)
  }
}

proof fn a_tongue_takes_its_share(plan: Plan, index: Size, speck: Speck) {
  require has_all_joints(plan), index < plan.matings.size
  claim takes_its_share(plan.matings[index].fit, plan.parts[plan.piece.joints[index].guest], speck)

  a_tongue_lies_in_its_end(plan, index)
}

spec fn is_beyond(block: Block, side: Side, speck: Speck) -> Bool {
  (speck.along(side.axis) >= block.at(side)) == side.is_high
}

proof fn only_tenons_lie_beyond_the_body(plan: Plan, panel: Size, side: Side, speck: Speck) {
  require has_all_joints(plan), panel < plan.parts.size, holds(plan.parts[panel].blank, speck)
  claim if is_beyond(plan.parts[panel].body, side, speck) {
    is_in_tongue(plan, panel, speck) or is_in_waste(plan, plan.matings.size, panel, speck)
  }

  if is_beyond(plan.parts[panel].body, side, speck) {
    if plan.parts[panel].tongues.first_where(tongue => tongue.edge == side) is some(tenon) {
      prove is_asked_for(plan.piece, panel, plan.parts[panel], tenon)
    }
  }
}

// The waste of a panel's other joints takes nothing from its tenon.
proof fn no_waste_reaches_a_tenon(plan: Plan, index: Size, other: Size, speck: Speck) {
  require has_all_joints(plan), index < plan.matings.size, other < plan.matings.size

  spec fit = plan.matings[index].fit
  spec guest = plan.piece.joints[index].guest
  claim if fit.kind == :tenon and holds(fit.tongue, speck) and is_guest(plan.piece, other, guest) {
    not is_beside(plan.matings[other].fit, speck)
  }

  if fit.kind == :tenon and is_guest(plan.piece, other, guest) and index != other {
    prove is_fit_for(plan.piece, plan.parts, index, fit)
    prove is_fit_for(plan.piece, plan.parts, other, plan.matings[other].fit)
    prove plan.matings[other].fit.face != fit.face
  }
}

pub proof fn waste_leaves_body_and_tongues(plan: Plan, panel: Size, speck: Speck) {
  require has_all_joints(plan), panel < plan.parts.size

  spec part = plan.parts[panel]
  spec is_kept = holds(part.blank, speck) and not is_in_waste(plan, plan.matings.size, panel, speck)
  spec is_trimmed = is_trimmed_off(plan, panel, speck)
  claim if holds(part.body, speck) { is_kept == not is_trimmed }
  claim if is_in_tongue(plan, panel, speck) { is_kept == not is_trimmed }
  claim if is_kept { holds(part.body, speck) or is_in_tongue(plan, panel, speck) }
  prove every joint, mating in plan.matings {
    if is_guest(plan.piece, joint, panel) { takes_its_share(mating.fit, part, speck) }
  } by {
    a_tongue_takes_its_share(plan, joint, speck)
  }

  if holds(part.blank, speck) and not holds(part.body, speck) {
    prove every side: Side {
      if is_beyond(part.body, side, speck) {
        is_in_tongue(plan, panel, speck) or is_in_waste(plan, plan.matings.size, panel, speck)
      }
    } by {
      only_tenons_lie_beyond_the_body(plan, panel, side, speck)
    }

    prove every joint, mating in plan.matings {
      every other_joint, other in plan.matings {
        if is_guest(plan.piece, joint, panel) and is_guest(plan.piece, other_joint, panel) {
          not holds(mating.fit.tongue, speck) or not is_beside(other.fit, speck)
        }
      }
    } by {
      no_waste_reaches_a_tenon(plan, joint, other_joint, speck)
    }
  }
}

pub proof fn cutting_the_waste_finishes_the_parts(plan: Plan) {
  require has_all_joints(plan), is_cut_up_to(plan, plan.matings.size)
  claim is_carved(plan)
  prove every panel, part in plan.parts {
    every speck: Speck {
      (holds(part.blank, speck) and not is_in_waste(plan, plan.matings.size, panel, speck))
        == ((holds(part.body, speck) or is_in_tongue(plan, panel, speck))
          and not is_trimmed_off(plan, panel, speck))
    }
  } by {
    waste_leaves_body_and_tongues(plan, panel, speck)
  }
}

pub spec fn lies_in_blanks(fit: Fit, guest: Part, host: Part) -> Bool {
  fit.tongue.overlaps(fit.host)
    and is_within(fit.tongue, guest.blank)
    and is_within(fit.host, host.blank)
}

pub proof fn a_fit_lies_in_its_blanks(plan: Plan, index: Size) {
  require has_all_joints(plan), index < plan.matings.size

  spec joint = plan.piece.joints[index]
  claim lies_in_blanks(plan.matings[index].fit, plan.parts[joint.guest], plan.parts[joint.host])
}

pub spec fn share_no_wood(part: Part, other: Part) -> Bool {
  every speck: Speck { not has_wood(part, speck) or not has_wood(other, speck) }
}

spec fn is_hole(fit: Fit) -> Bool { fit.kind == :tenon and fit.is_through }

// There's wood between two sockets in one panel, unless they're in one face and one has a floor.
pub spec fn keep_apart(
  piece: Piece,
  joint: Int,
  mating: Mating,
  other_joint: Int,
  other: Mating,
) -> Bool {
  piece.joints.get(joint)?.host != piece.joints.get(other_joint)?.host
    or (mating.fit.face == other.fit.face and not (is_hole(mating.fit) and is_hole(other.fit)))
    or any axis: Axis {
      mating.socket.along(axis).high < other.socket.along(axis).low
        or other.socket.along(axis).high < mating.socket.along(axis).low
    }
}

// A speck is in a tenon, or in the layer of its panel that the tenon stands on.
pub spec fn is_in_rooted(fit: Fit, speck: Speck) -> Bool {
  every axis: Axis {
    fit.tongue.along(axis).low - (if fit.face == axis.side(false) { 1 } else { 0 })
      <= speck.along(axis)
      < fit.tongue.along(axis).high + (if fit.face == axis.side(true) { 1 } else { 0 })
  }
}

pub spec fn has_whole_tenon(plan: Plan, index: Int) -> Bool {
  joint = plan.piece.joints.get(index) else return false
  mating = plan.matings.get(index) else return false
  part = plan.parts.get(joint.guest) else return false
  joint.kind != :tenon or every speck: Speck {
    if is_in_rooted(mating.fit, speck) { has_wood(part, speck) }
  }
}

pub spec fn avoids_earlier_sockets(plan: Plan, joint: Int) -> Bool {
  mating = plan.matings.get(joint) else return false
  every other_joint, other in plan.matings {
    other.cut >= mating.cut or keep_apart(plan.piece, joint, mating, other_joint, other)
  }
}

pub spec fn avoids_earlier_panels(plan: Plan, panel: Int) -> Bool {
  part = plan.parts.get(panel) else return false
  every earlier in 0..panel { share_no_wood(part, plan.parts[earlier]) }
}

// `own` is wood on a tongue's surface, and `wall` is wood of the host that faces it from just
// outside the socket.
pub spec fn face_each_other(
  guest: Part,
  host: Part,
  mating: Mating,
  side: Side,
  own: Speck,
  wall: Speck,
) -> Bool {
  holds(mating.fit.tongue, own)
    and has_wood(guest, own)
    and has_wood(host, wall)
    and own.along(side.axis) == mating.fit.tongue.at(side) - (if side.is_high { 1 } else { 0 })
    and wall.along(side.axis) == mating.socket.at(side) - (if side.is_high { 0 } else { 1 })
    and every axis: Axis { axis == side.axis or own.along(axis) == wall.along(axis) }
}

pub spec fn bears_on(guest: Part, host: Part, mating: Mating, side: Side) -> Bool {
  any own: Speck {
    any wall: Speck { face_each_other(guest, host, mating, side, own, wall) }
  }
}

// A tongue bears on its socket's floor and side walls, and a tenon on its end walls too.
pub spec fn is_held(plan: Plan, index: Int) -> Bool {
  joint = plan.piece.joints.get(index) else return false
  mating = plan.matings.get(index) else return false
  guest = plan.parts.get(joint.guest) else return false
  host = plan.parts.get(joint.host) else return false
  every side: Side {
    inset(mating.socket, mating.fit.host, side) == 0
      or (mating.fit.kind != :tenon
        and side.axis != mating.fit.across
        and side.axis != mating.fit.face.axis)
      or bears_on(guest, host, mating, side)
  }
}

// `next` is one step on from `speck`, in a direction.
pub spec fn is_next_to(speck: Speck, direction: Side, next: Speck) -> Bool {
  every axis: Axis {
    next.along(axis) - speck.along(axis)
      == if axis != direction.axis { 0 } else if direction.is_high { 1 } else { -1 }
  }
}

// If one part moved even a step in a direction, it would run into the other.
pub spec fn is_blocked(part: Part, direction: Side, other: Part) -> Bool {
  any own: Speck {
    any next: Speck {
      has_wood(part, own) and has_wood(other, next) and is_next_to(own, direction, next)
    }
  }
}

// A panel can't be pushed into its host any farther than it's drawn.
pub spec fn is_seated(plan: Plan, index: Int) -> Bool {
  joint = plan.piece.joints.get(index) else return false
  mating = plan.matings.get(index) else return false
  guest = plan.parts.get(joint.guest) else return false
  host = plan.parts.get(joint.host) else return false
  is_blocked(guest, mating.fit.face.opposite(), host)
}

// A path leads from any speck of a part to any other, face to face and all through its wood.
pub spec fn is_whole(part: Part) -> Bool {
  every from: Speck {
    every to: Speck {
      if has_wood(part, from) and has_wood(part, to) {
        any path: Walk {
          is_path(path, from, to) and every speck in path.specks { has_wood(part, speck) }
        }
      }
    }
  }
}

// No joint or panel spoils another.
pub spec fn goes_together(plan: Plan) -> Bool {
  (every panel, part in plan.parts {
    is_whole(part) and every earlier in 0..panel { share_no_wood(part, plan.parts[earlier]) }
  })
    and (every joint, mating in plan.matings {
      every other_joint, other in plan.matings {
        joint == other_joint or keep_apart(plan.piece, joint, mating, other_joint, other)
      }
    })
    and every joint in 0..plan.matings.size {
      has_whole_tenon(plan, joint) and is_held(plan, joint) and is_seated(plan, joint)
    }
}
