// Turns joints into blanks and cuts. Both halves of a joint come from one tongue, which is worked
// out where the panels stand in the piece, before any of them is laid on the bench. A joint that
// can't be made is passed to `refuse`, which words its error and finds its lines.
import ./carving { Speck }
import ./fit { Fit }
import ./geometry { Axis, Block, Side, inset, is_within, third_axis }
import ./piece { Joint, Panel, Piece }
import ./problem { Problems, check_each }
import ./promises {
  ask_for_same_tongue, has_stock_for, are_same_blanks, has_all_joints, has_all_tongues,
  has_only_sockets, has_right_blanks, has_tongue, is_against, is_asked_for, is_carved, is_cut,
  is_cut_up_to, is_fit_for, is_mated, is_tongue_for, is_trimmed_for, is_waste, lies_in_end,
  names_right_sides,
}
import ./refusal { Refusal, refuse }
import ./tenon
import ./trimming { trimmed, waste }

// There's a part for each of the piece's panels, and a mating for each of its joints.
pub data Plan { piece: Piece, parts: List<Part>, matings: List<Mating> = [] }

pub data Part {
  blank: Block,  // the panel with its tongues, before anything is cut
  body: Block,   // the same without its tenons, which is what its sockets are placed in
  cuts: List<Cut> = [],
  tongues: List<Tongue> = [],
}

// Returns the cuts that take wood from within a region.
pub fn Part.cuts_in(self, region: Block) -> List<Block> {
  @cuts.filter_map(cut => if cut.block.overlaps(region) { some(cut.block) } else { none })
}

// Returns an edge's tongue, as its first joint has it.
fn Part.tongue_on(self, edge: Side) -> read Tongue? {
  @tongues.first_where(tongue => tongue.edge == edge)
}

pub data Tongue { edge: Side, length: Int, joint: Size }
pub data Cut { name: Text, block: Block, face: Side, width_axis: Axis, joint: Size }

// Returns a cut's length, width and depth.
pub fn Cut.size(self) -> [Int; 3] {
  @block.sizes(third_axis(@face.axis, @width_axis), @width_axis, @face.axis)
}

// `cut` is the socket's position in its host's cuts.
pub type Mating { pub readonly fit: Fit, pub readonly socket: Block, pub readonly cut: Size }
  claim @fit.calls_for(@socket)

pub fn plan(take piece: Piece) -> Plan {
  // Each joint has the tongue and the socket that it asks for, and each blank is sized for them.
  claim if succeeds {
    identical(result.piece, old piece) and has_all_joints(result)
  }

  // The cuts leave each panel with its body and its tongues, less its sockets, cheeks and notches.
  claim if succeeds { is_carved(result) }

  parts = piece.panels.map(panel => Part { blank: panel.drawn.block, body: panel.drawn.block })
  var plan = Plan { piece, parts }

  // A socket's length depends on its guest's other tongues, so every tongue comes first.
  plan.add_tongues()
  plan.add_sockets()

  // So far, the only cuts are the sockets.
  proof promises.sockets_are_the_first_cuts(plan)
  for joint in 0..plan.matings.size {
    // The cuts so far take away every socket, and the waste around each earlier tongue.
    invariant has_all_joints(plan) and is_cut_up_to(plan, joint)

    plan.add_waste_cuts(joint)
  }

  proof promises.cutting_the_waste_finishes_the_parts(plan)
  plan
}

fn Plan.add_tongues(edit self) fails Problems {
  proved require has_right_blanks(@piece, @parts)
  claim identical(@piece, old @piece) and has_right_blanks(@piece, @parts)
  claim if succeeds {
    every joint in 0..@piece.joints.size { has_tongue(@piece, @parts, joint) }
  }

  check_each(@piece.joints.size, joint => @add_tongue(joint))
}

fn Plan.add_tongue(edit self, index: Size) {
  proved require has_right_blanks(@piece, @parts)
  claim identical(@piece, old @piece) and has_right_blanks(@piece, @parts)
  claim if succeeds { has_tongue(@piece, @parts, index) }
  claim every joint in 0..@piece.joints.size {
    if has_tongue(@piece, old @parts, joint) { has_tongue(@piece, @parts, joint) }
  }

  joint = @piece.joints[index]
  edge = @meeting_edge(joint)
  tongue = Tongue { edge, length: @tongue_length(joint, edge), joint: index }
  @check_sides(joint, edge)
  @check_edge_is_free(joint, tongue)
  @check_shapes_agree(joint, edge)

  drawn = @piece.panels[joint.guest].drawn.block
  edit part = @parts[joint.guest]
  part.blank = with_tongue(part.blank, drawn, tongue)
  if joint.kind != :tenon { part.body = with_tongue(part.body, drawn, tongue) }
  part.tongues.push(tongue)
}

// Returns `stock`, grown to hold a tongue that stands on an edge of `drawn`.
fn with_tongue(stock: Block, drawn: Block, tongue: Tongue) -> Block {
  claim if drawn.is_solid() and is_within(drawn, stock) and tongue.length > 0 {
    every side: Side {
      inset(drawn, result, side)
        == if side == tongue.edge {
          max(tongue.length, inset(drawn, stock, side))
        } else {
          inset(drawn, stock, side)
        }
    }
  }

  stock.hull(drawn.beside(tongue.edge, tongue.length))
}

// A through tenon ends flush with the far side of its host.
fn Plan.tongue_length(self, joint: Joint, edge: Side) -> Int {
  joint.depth?.steps else @piece.panels[joint.host].drawn.block.along(edge.axis).size()
}

// Returns the edge of the guest that's drawn against the host.
fn Plan.meeting_edge(self, joint: Joint) -> Side {
  // It finds the one such edge, and only fails if there's none.
  claim every edge: Side {
    is_against(@piece.panels[joint.guest], edge, @piece.panels[joint.host])
      == (succeeds and result == edge)
  }

  (guest, host) = (@piece.panels[joint.guest], @piece.panels[joint.host])
  edge_against(guest, host) else fail refuse(self, joint, why_not_against(guest, host))
}

fn edge_against(guest: Panel, host: Panel) -> Side? {
  Side.all.first_where(
    edge => edge.axis != guest.thin_axis and lies_on(guest.drawn.block, edge, host.drawn.block)
  )
}

// True if a side of a block lies on another, and they share more than a corner.
fn lies_on(block: Block, side: Side, other: Block) -> Bool {
  block.at(side) == other.at(side.opposite()) and block.beside(side, 1).overlaps(other)
}

// Says how a guest stands, given that none of its edges is against its host.
fn why_not_against(guest: Panel, host: Panel) -> Refusal {
  common = guest.drawn.block.common(host.drawn.block)
  if guest.drawn.block.overlaps(host.drawn.block) {
    axis = guest.drawn.block.entry_axis(host.drawn.block)
    return :overlap(axis, common.along(axis).size())
  }

  if not guest.drawn.block.touches(host.drawn.block) {
    axis = common.thinnest_axis()
    return :gap(axis, -common.along(axis).size())
  }

  if Side.all.any(side => lies_on(guest.drawn.block, side, host.drawn.block)) {
    return :face_against_host
  }

  :only_at_corner
}

fn Plan.check_sides(self, joint: Joint, edge: Side) {
  claim succeeds == names_right_sides(joint, @piece.panels[joint.guest], edge)

  guest = @piece.panels[joint.guest]
  if joint.flush is some(side) and side.axis != guest.thin_axis {
    fail refuse(self, joint, :flush_with_edge)
  }

  lengthwise = third_axis(edge.axis, guest.thin_axis)
  if joint.notches.any((side, _) => side.axis != lengthwise) {
    fail refuse(self, joint, :notch_off_end(lengthwise))
  }
}

// One edge may go into several hosts, but a blank's edge is straight, so they need the same depth.
// A tenon takes up its whole edge.
fn Plan.check_edge_is_free(self, joint: Joint, new: Tongue) {
  claim if succeeds {
    every tongue in @parts[joint.guest].tongues {
      tongue.edge != new.edge
        or (tongue.length == new.length
          and joint.kind != :tenon
          and @piece.joints[tongue.joint].kind != :tenon)
    }
  }

  for tongue in @parts[joint.guest].tongues {
    other = @piece.joints[tongue.joint]
    if other.host == joint.host { fail refuse(self, joint, :joined_twice(tongue)) }

    can_share = tongue.length == new.length and joint.kind != :tenon and other.kind != :tenon
    if tongue.edge == new.edge and not can_share {
      fail refuse(self, joint, :different_tongue(tongue))
    }
  }
}

// An edge has one tongue, so a later joint has to ask for the shape that the first one did.
fn Plan.check_shapes_agree(self, joint: Joint, edge: Side) {
  proved require has_right_blanks(@piece, @parts)
  proved require joint.guest < @parts.size
    and names_right_sides(joint, @piece.panels[joint.guest], edge)
  claim succeeds == every tongue in @parts[joint.guest].tongues {
    tongue.edge != edge
      or ask_for_same_tongue(joint, @piece.joints[tongue.joint], @piece.panels[joint.guest])
  }

  first = @parts[joint.guest].tongue_on(edge) else return
  (guest, other) = (@piece.panels[joint.guest], @piece.joints[first.joint])
  ours = trimmed(guest.drawn.block, edge, guest.thin_axis, joint)
  theirs = trimmed(guest.drawn.block, edge, guest.thin_axis, other)
  prove is_asked_for(@piece, joint.guest, @parts[joint.guest], first)
  prove (ours == theirs) == ask_for_same_tongue(joint, other, guest)
  if ours == theirs { return }

  axes = Axis.all.filter(axis => ours.along(axis) != theirs.along(axis))
  fail refuse(self, joint, :different_shape(first, axes))
}

fn Plan.add_sockets(edit self) fails Problems {
  proved require has_all_tongues(@piece, @parts)
  proved require @matings.is_empty() and every part in @parts { part.cuts.is_empty() }
  claim identical(@piece, old @piece) and are_same_blanks(@parts, old @parts)
  claim if succeeds {
    @matings.size == @piece.joints.size and is_mated(self) and has_only_sockets(self)
  }

  check_each(@piece.joints.size, joint => @add_socket(joint))
}

fn Plan.add_socket(edit self, index: Size) {
  proved require has_all_tongues(@piece, @parts)
  claim identical(@piece, old @piece) and are_same_blanks(@parts, old @parts)
  claim has_all_tongues(@piece, @parts)
  claim if succeeds { @matings.size == old @matings.size + 1 } else { identical(self, old self) }
  claim if succeeds and index == old @matings.size and is_mated(old self) { is_mated(self) }
  claim if succeeds and index == old @matings.size and has_only_sockets(old self) {
    has_only_sockets(self)
  }

  joint = @piece.joints[index]
  fit = @fit_for(index)
  block = fit.socket() catch misfit { fail refuse(self, joint, :bad_socket(fit, misfit)) }

  edit cuts = @parts[joint.host].cuts
  @matings.push(Mating { fit, socket: block, cut: cuts.size })
  name = if fit.comes_out() { "through mortise" } else { joint.kind.socket_name }
  cuts.push(Cut { name, block, face: fit.face, width_axis: fit.across, joint: index })
}

fn Plan.fit_for(self, index: Size) -> Fit {
  proved require has_all_tongues(@piece, @parts)
  claim if succeeds {
    is_fit_for(@piece, @parts, index, result) and result.is_entering()
  }

  joint = @piece.joints[index]
  edge = @meeting_edge(joint)
  face = edge.opposite()
  @check_has_no_tongue(joint, face)
  if joint.kind == :tenon and joint.is_through { @check_has_no_tongue(joint, edge) }

  Fit {
    kind: joint.kind,
    is_through: joint.is_through,
    clearance: joint.clearance.steps,
    tongue: @finished_tongue(joint, edge),
    host: @parts[joint.host].body,
    face,
    across: @piece.panels[joint.guest].thin_axis,
  }
}

fn Plan.finished_tongue(self, joint: Joint, edge: Side) -> Block {
  proved require has_stock_for(@piece, @parts, joint, edge)
  claim if succeeds {
    is_tongue_for(joint, @piece.panels[joint.guest], @parts[joint.guest], edge, result)
      and result.overlaps(@piece.panels[joint.host].drawn.block)
  }

  (guest, host) = (@piece.panels[joint.guest], @piece.panels[joint.host])
  stock = guest.drawn.block.beside(edge, @tongue_length(joint, edge))
  tongue = if joint.kind == :tenon {
    @shaped_tenon(joint, edge, stock)
  } else {
    @shaped_tongue(joint, edge, stock)
  }

  if not tongue.overlaps(host.drawn.block) {
    fail refuse(self, joint, :misses_host(tongue.common(host.drawn.block).thinnest_axis()))
  }

  tongue
}

// A dado's or a rabbet's tongue also takes in the corners of any such tongues beside it.
fn Plan.shaped_tongue(self, joint: Joint, edge: Side, stock: Block) -> Block {
  proved require has_stock_for(@piece, @parts, joint, edge) and joint.kind != :tenon
  claim if succeeds and stock.is_solid() and is_within(stock, @parts[joint.guest].body) {
    result.is_solid()
      and result.along(edge.axis) == stock.along(edge.axis)
      and is_trimmed_for(joint, @piece.panels[joint.guest], @parts[joint.guest], edge, result)
  }

  for side, _ in joint.notches { @check_can_notch(joint, side) }

  guest = @piece.panels[joint.guest]
  (across, lengthwise) = (guest.thin_axis, third_axis(edge.axis, guest.thin_axis))
  whole = @parts[joint.guest].body.spanning(edge.axis, stock.along(edge.axis))
  tongue = trimmed(whole, edge, across, joint)
  if tongue.along(across).size() > whole.along(across).size() {
    fail refuse(self, joint, :tongue_too_thick)
  }

  if tongue.along(lengthwise).size() <= 0 { fail refuse(self, joint, :notched_away(lengthwise)) }
  tongue
}

fn Plan.check_can_notch(self, joint: Joint, side: Side) {
  claim fails == any tongue in @parts[joint.guest].tongues { tongue.edge == side }

  tongue = @parts[joint.guest].tongue_on(side) else return
  fail refuse(self, joint, :notch_at_tongue(tongue))
}

fn Plan.shaped_tenon(self, joint: Joint, edge: Side, stock: Block) -> Block {
  guest = @piece.panels[joint.guest]
  tenon.shape(
    stock,
    edge,
    guest.thin_axis,
    joint.thickness?.steps,
    joint.shoulder?.steps,
    joint.flush,
  ) catch flaw {
    fail refuse(self, joint, :bad_tenon(flaw, third_axis(edge.axis, guest.thin_axis)))
  }
}

fn Plan.add_waste_cuts(edit self, index: Size) {
  proved require has_all_joints(self) and is_cut_up_to(self, index)
  claim identical(@piece, old @piece) and identical(@matings, old @matings)
  claim has_all_joints(self) and is_cut_up_to(self, index + 1)

  fit = @matings[index].fit
  proof promises.a_tongue_lies_in_its_end(self, index)
  guest = @piece.joints[index].guest

  // An edge with several hosts is cut once, for its first joint.
  if @parts[guest].tongue_on(fit.face.opposite()) is some(first) and first.joint < index {
    proof promises.an_edge_has_one_tongue(self, index, first)
    return
  }

  @parts[guest].cut_waste(fit, index)
}

fn Part.cut_waste(edit self, fit: Fit, joint: Size) {
  proved require lies_in_end(fit, @blank, @body)
  claim identical(self, Part { ..old self, cuts: @cuts })
  claim @cuts.size >= old @cuts.size and every at, cut in old @cuts { identical(@cuts[at], cut) }
  claim every speck: Speck {
    is_cut(self, speck) == (is_cut(old self, speck) or is_waste(fit, @blank, @body, speck))
  }

  end_name = if fit.kind == :tenon { "shoulder" } else { "notch" }
  for (side, block) in waste(fit, @blank, @body) {
    name = if side.axis == fit.across { "cheek" } else { end_name }
    @cuts.push(Cut { name, block, face: side, width_axis: fit.face.axis, joint })
  }
}

fn Plan.check_has_no_tongue(self, joint: Joint, side: Side) {
  tongue = @parts[joint.host].tongue_on(side) else return
  fail refuse(self, joint, :opens_on_tongue(tongue))
}
