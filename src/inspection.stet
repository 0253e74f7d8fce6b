// Each joint in a plan fits by itself. This finds the ones that spoil each other.
import ./carving { Speck, any_holds, holds, is_cut_away, remains_cut_by_cut, remains_by_halves }
import ./fragments { bounds, fragments, leaves_one_piece, smallest }
import ./geometry { Axis, Block, Side, inset, is_within }
import ./machining { Cut, Mating, Part, Plan }
import ./problem { Problems, check_each }
import ./promises {
  avoids_earlier_panels, avoids_earlier_sockets, bears_on, goes_together, has_all_joints,
  has_whole_tenon, has_wood, is_held, is_seated, is_whole, lies_in_blanks,
}
import ./refusal { Collision, refuse, refuse_collision }

pub fn inspect(plan: Plan) fails Problems {
  proved require has_all_joints(plan)
  claim if succeeds { goes_together(plan) }

  check_each(plan.matings.size, joint => {
    check_meets_no_other_socket(plan, joint)
    check_tenon_is_whole(plan, joint)
  })

  prove every joint in 0..plan.matings.size {
    avoids_earlier_sockets(plan, joint) and has_whole_tenon(plan, joint)
  }

  check_each(plan.parts.size, panel => check_is_in_one_piece(plan, panel))
  prove every panel in 0..plan.parts.size { is_whole(plan.parts[panel]) }

  // A breakthrough also takes away a floor, and that needn't be reported twice.
  check_each(plan.matings.size, joint => {
    check_has_bearing(plan, joint)
    check_is_seated(plan, joint)
  })

  prove every joint in 0..plan.matings.size { is_held(plan, joint) and is_seated(plan, joint) }

  check_each(plan.parts.size, panel => check_has_room(plan, panel))
  prove every panel in 0..plan.parts.size { avoids_earlier_panels(plan, panel) }
}

// Sockets in one face may cross, but one mustn't come out in a socket from another face. Nor may
// two through mortises meet, since a ring of them would cut a piece out of the panel.
fn check_meets_no_other_socket(plan: Plan, index: Size) {
  proved require has_all_joints(plan)
  claim if succeeds { avoids_earlier_sockets(plan, index) }

  (joint, mating) = (plan.piece.joints[index], plan.matings[index])
  for cut in plan.parts[joint.host].cuts[..mating.cut] {
    both_come_out = mating.fit.comes_out() and plan.matings[cut.joint].fit.comes_out()
    may_cross = cut.face == mating.fit.face and not both_come_out
    if may_cross or not cut.block.touches(mating.socket) { continue }

    fail refuse(plan, joint, :meets_socket(cut))
  }
}

// A socket in a tenoned panel may run out through the waste, but not through the tenon's root.
fn check_tenon_is_whole(plan: Plan, index: Size) {
  proved require has_all_joints(plan)
  claim if succeeds { has_whole_tenon(plan, index) }

  (joint, fit) = (plan.piece.joints[index], plan.matings[index].fit)
  if fit.kind != :tenon { return }

  rooted = fit.tongue.extended(fit.face, 1)
  cut = plan.parts[joint.guest].cuts.first_where(cut => cut.block.overlaps(rooted)) else return
  fail refuse(plan, joint, :tenon_is_cut(cut))
}

// A socket may run into a cheek or a notch, but together they mustn't cut anything off.
fn check_is_in_one_piece(plan: Plan, panel: Size) {
  proved require has_all_joints(plan)
  claim if succeeds { is_whole(plan.parts[panel]) }

  part = plan.parts[panel]
  cuts = part.cuts.map(cut => cut.block)
  prove every speck: Speck {
    (holds(part.blank, speck) and not any_holds(cuts, speck)) == has_wood(part, speck)
  }

  if leaves_one_piece(part.blank, cuts) { return }

  pieces = fragments(remains_by_halves(part.blank, cuts))
  loose = bounds(smallest(pieces, part.blank, cuts))
  last = part.cuts.filter(cut => cut.block.touches(loose)).max_by(cut => cut.joint)
    else panic("only a cut can part a blank")
  fail refuse(plan, plan.piece.joints[last.joint], :in_pieces(panel, pieces.size, loose))
}

// Other cuts may nick a joint, as a back's rabbet does a shelf's dado. But wherever a tongue and
// its socket face each other, some of the two surfaces has to be left, or the tongue is loose.
fn check_has_bearing(plan: Plan, index: Size) {
  proved require has_all_joints(plan)
  claim if succeeds { is_held(plan, index) }

  (joint, mating) = (plan.piece.joints[index], plan.matings[index])
  (guest, host) = (plan.parts[joint.guest], plan.parts[joint.host])
  proof promises.a_fit_lies_in_its_blanks(plan, index)
  for side in Side.all {
    if mating.socket.at(side) == host.body.at(side) { continue }  // It's open on this side.
    if mating.fit.kind != :tenon and side.axis == mating.fit.lengthwise() { continue }

    culprits = loosening_cuts(guest, host, mating, side) else continue
    fail refuse(plan, joint, :no_bearing(side, culprits))
  }
}

// Any other tongue stops on its socket's floor, but a tenon stops on its shoulders. Its own mortise
// may be as large as they are, or a groove may run under them.
fn check_is_seated(plan: Plan, index: Size) {
  proved require has_all_joints(plan) and is_held(plan, index)
  claim if succeeds { is_seated(plan, index) }

  (joint, fit) = (plan.piece.joints[index], plan.matings[index].fit)
  if fit.kind != :tenon { return }

  (guest, host) = (plan.parts[joint.guest], plan.parts[joint.host])
  seat = guest.blank.common(host.blank)
    .spanning(fit.face.axis, fit.host.skin(fit.face).along(fit.face.axis))
  culprits = parting_cuts(guest, seat.beside(fit.face, 1), host, seat, fit.face.axis) else return
  fail refuse(plan, joint, :no_seat(culprits))
}

// Returns the cuts that leave a tongue nothing to bear on at one wall, or none if it has something.
fn loosening_cuts(guest: Part, host: Part, mating: Mating, side: Side) -> List<Cut>? {
  proved require lies_in_blanks(mating.fit, guest, host)
    and inset(mating.socket, mating.fit.host, side) != 0
  claim if result is none { bears_on(guest, host, mating, side) }

  housed = mating.fit.tongue.common(mating.socket)
  wall = housed.spanning(side.axis, mating.socket.beside(side, 1).along(side.axis))
  prove housed.is_solid() and housed.at(side) == mating.fit.tongue.at(side)
  prove is_within(wall, host.blank) and is_within(housed.skin(side), mating.fit.tongue)
  parting_cuts(guest, housed.skin(side), host, wall, side.axis)
}

// `skin` is a layer of the guest, and `wall` is one of the host that faces it along an axis.
// Returns the cuts that leave no wood in one facing wood in the other, or none if some still does.
fn parting_cuts(guest: Part, skin: Block, host: Part, wall: Block, axis: Axis) -> List<Cut>? {
  proved require skin.is_solid() and is_within(skin, guest.blank)
  proved require wall.is_solid() and is_within(wall, host.blank)
  proved require wall == skin.spanning(axis, wall.along(axis))
  claim if result is none {
    any own: Speck {
      holds(skin, own) and has_wood(guest, own) and has_wood(host, own.moved_to(wall, axis))
    }
  }

  gap = wall.hull(skin)
  culprits = host.cuts.filter(cut => cut.block.overlaps(wall))
    + guest.cuts.filter(cut => cut.block.overlaps(skin))

  // Each cut is carried across the gap, since wood that faces a hole bears on nothing.
  holes = culprits.map(cut => cut.block.spanning(axis, gap.along(axis)))
  if is_cut_away(gap, holes) { return culprits }

  // So some speck of the gap is in no hole. Slid either way, it meets the wood of each panel.
  prove every cut in host.cuts {
    if cut.block.overlaps(wall) { holes.has(cut.block.spanning(axis, gap.along(axis))) }
  }

  prove every cut in guest.cuts {
    if cut.block.overlaps(skin) { holes.has(cut.block.spanning(axis, gap.along(axis))) }
  }

  prove every speck: Speck {
    if holds(gap, speck) and not any_holds(holes, speck) {
      holds(skin, speck.moved_to(skin, axis))
        and has_wood(guest, speck.moved_to(skin, axis))
        and has_wood(host, speck.moved_to(skin, axis).moved_to(wall, axis))
    }
  }

  none
}

// Where two blanks overlap, one or the other has to be cut away.
fn check_has_room(plan: Plan, panel: Size) {
  claim if succeeds { avoids_earlier_panels(plan, panel) }

  part = plan.parts[panel]
  for earlier, other in plan.parts[..panel] {
    if not part.blank.overlaps(other.blank) { continue }

    // Carving by halves would give the same verdict, but the error's lines depend on the blocks, as
    // `causes.is_sliver` explains. Only the cuts within the overlap are made, and those are usually
    // few.
    shared = part.blank.common(other.blank)
    in_the_way = remains_cut_by_cut(shared, part.cuts_in(shared) + other.cuts_in(shared))
    if not in_the_way.is_empty() {
      fail refuse_collision(plan, Collision { first: earlier, second: panel, shared, in_the_way })
    }
  }
}
