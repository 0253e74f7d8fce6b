// A slow model of the rules in README.md and NOTES.md, which looks at each cube of wood. It shares
// no code with the program.
import ./sketch { Board, Box, Joint, Sketch, Way, ways }
import ./workshop { Vector, is_in_one_piece, play }

// Why a piece can't be built, in the order that the rules are tried.
pub type Fault = meeting | fitting | breaking | pieces | looseness | collision

// `edge` is the guest's edge that has the tongue, which is also the way that it goes in.
pub data Mating { joint: Joint, edge: Way, tongue: Box, socket: Box }

// Each board has its blank, and the wood that's left of it.
pub data Made { blanks: List<Box>, wood: List<Set<Vector>>, matings: List<Mating> }

pub fn make(sketch: Sketch) -> Made fails Fault {
  for joint in sketch.joints { check_sides(sketch, joint) }
  for joint in sketch.joints { check_edge(sketch, joint) }
  matings = sketch.joints.map(joint => mate(sketch, joint))
  for mating in matings { check_breaks_nothing(matings, mating) }

  blanks = List.filled_by(sketch.boards.size, board => with_tongues(sketch, board, true))
  wood = List.filled_by(blanks.size, board => carve(sketch, matings, board))
  if not wood.all(is_in_one_piece) { fail Fault.pieces }
  for mating in matings { check_bears(sketch, wood, mating) }
  for board, own in wood {
    if wood[..board].any(other => other.has_any(own)) { fail Fault.collision }
  }

  Made { blanks, wood, matings }
}

fn edge_of(sketch: Sketch, joint: Joint) -> Way? {
  sketch.boards[joint.guest].edge_against(sketch.boards[joint.host])
}

fn check_edge(sketch: Sketch, joint: Joint) {
  edge = edge_of(sketch, joint) else fail Fault.meeting
  on_edge =
    sketch.joints.filter(other => other.guest == joint.guest and edge_of(sketch, other) == edge)
  if on_edge.size > 1 and on_edge.any(other => other.kind == :tenon or other.depth != joint.depth) {
    fail Fault.meeting
  }

  guest = sketch.boards[joint.guest]
  if on_edge.any(other => pared(guest.box, guest, other) != pared(guest.box, guest, joint)) {
    fail Fault.meeting
  }
}

fn check_sides(sketch: Sketch, joint: Joint) {
  edge = edge_of(sketch, joint) else fail Fault.meeting
  thin = sketch.boards[joint.guest].thin
  if (joint.flush?.axis else thin) != thin { fail Fault.meeting }
  if joint.notches.any(((end, _)) => [thin, edge.axis].has(end.axis)) { fail Fault.meeting }
}

fn reach(sketch: Sketch, joint: Joint, edge: Way) -> Int {
  if joint.comes_out() { sketch.boards[joint.host].box.size(edge.axis) } else { joint.depth }
}

pub fn with_tongues(sketch: Sketch, board: Int, has_tenons: Bool) -> Box {
  drawn = sketch.boards[board].box
  var box = copy drawn
  for joint in sketch.joints {
    if joint.guest != board or (joint.kind == :tenon and not has_tenons) { continue }
    edge = edge_of(sketch, joint) else continue
    box = box.with_side(edge, drawn.grown(edge, reach(sketch, joint, edge)).at(edge))
  }

  box
}

// Shaves the faces in turn, or else just the one that isn't flush. Too thin a stock is padded.
fn shaved(stock: Box, across: Int, thickness: Int, flush: Way?) -> Box {
  var box = copy stock, face = flush?.back() else Way { axis: across, step: 1 }
  while box.size(across) != thickness {
    box = box.grown(face, (thickness - box.size(across)).sign())
    if flush is none { face = face.back() }
  }

  box
}

fn pared(stock: Box, guest: Board, joint: Joint) -> Box {
  thickness = joint.thickness else stock.size(guest.thin)
  var box = shaved(stock, guest.thin, thickness, joint.flush)
  for (end, by) in joint.notches { box = box.grown(end, -by) }
  box
}

fn tongue_of(sketch: Sketch, joint: Joint, edge: Way) -> Box {
  guest = sketch.boards[joint.guest]
  if joint.kind != :tenon {
    whole = with_tongues(sketch, joint.guest, false).with_side(edge.back(), guest.box.at(edge))
    (tongue, blank) = (pared(whole, guest, joint), with_tongues(sketch, joint.guest, true))
    if tongue.size(guest.thin) > whole.size(guest.thin)
        or joint.notches.any(((end, _)) => blank.at(end) != guest.box.at(end))
        or not tongue.overlaps(sketch.boards[joint.host].box) {
      fail Fault.fitting
    }

    return tongue
  }

  (across, along) = (guest.thin, 3 - guest.thin - edge.axis)
  thickness = joint.thickness else guest.box.size(across) / 3
  (cheeks, shoulder) = (guest.box.size(across) - thickness, joint.shoulder else thickness)
  stock = guest.box.beyond(edge, reach(sketch, joint, edge))
  var tenon = shaved(stock, across, thickness, joint.flush)
  tenon.low[along] += shoulder
  tenon.high[along] -= shoulder

  is_seated = cheeks > 0 or (cheeks == 0 and shoulder > 0)
  if not is_seated or not tenon.overlaps(sketch.boards[joint.host].box) { fail Fault.fitting }
  tenon
}

fn mate(sketch: Sketch, joint: Joint) -> Mating {
  edge = edge_of(sketch, joint) else panic("the edges have been checked")
  (host, across) = (with_tongues(sketch, joint.host, false), sketch.boards[joint.guest].thin)
  tongue = tongue_of(sketch, joint, edge)

  open = ways().filter(way => {
    if way.axis == edge.axis { return way != edge or joint.comes_out() }
    if way.axis == across {
      return joint.kind == :rabbet and tongue.at(way) == host.at(way)
    }

    joint.kind != :tenon and (joint.is_through or way.step * (tongue.at(way) - host.at(way)) >= 0)
  })

  if joint.kind == :rabbet and open.count(way => way.axis == across) != 1 { fail Fault.fitting }

  for other in sketch.joints.filter(other => other.guest == joint.host) {
    if open.any(way => way.axis == edge.axis and edge_of(sketch, other) == way) {
      fail Fault.fitting
    }
  }

  var socket = copy host
  for way in ways().filter(way => not open.has(way)) {
    gap = if way == edge and joint.kind != :tenon {
      0
    } else if open.has(way.back()) {
      joint.clearance
    } else {
      (joint.clearance + max(way.step, 0)) / 2
    }

    socket = socket.with_side(way, tongue.grown(way, gap).at(way))
    if way.step * (host.at(way) - socket.at(way)) <= 0 { fail Fault.fitting }
  }

  Mating { joint, edge, tongue, socket }
}

fn check_breaks_nothing(matings: [Mating], mating: Mating) {
  var around = copy mating.socket
  for way in ways() { around = around.grown(way, 1) }

  root = mating.tongue.beyond(mating.edge.back(), 1)
  for other in matings {
    are_both_holes = other != mating and other.joint.comes_out() and mating.joint.comes_out()
    keeps_apart =
      other.joint.host == mating.joint.host and (other.edge != mating.edge or are_both_holes)
    is_in_tenoned = mating.joint.kind == :tenon and other.joint.host == mating.joint.guest
    for cube in other.socket.cubes() {
      if keeps_apart and around.has(cube) { fail Fault.breaking }
      if is_in_tenoned and root.has(cube) { fail Fault.breaking }
    }
  }
}

// The wood is built up and then hollowed, where the program starts from the blank.
fn carve(sketch: Sketch, matings: [Mating], board: Int) -> Set<Vector> {
  (drawn, own) = (sketch.boards[board].box, matings.filter(mating => mating.joint.guest == board))
  var wood = Set.of(drawn.cubes())
  for mating in own { wood.extend(mating.tongue.cubes()) }

  // A corner between two tongues keeps only what's in both.
  for mating in own {
    (edge, root) = (mating.edge, drawn.at(mating.edge))
    wood.retain(cube => mating.tongue.has(cube) or (cube[edge.axis] < root) == (edge.step == 1))
  }

  for mating in matings.filter(mating => mating.joint.host == board) {
    for cube in mating.socket.cubes() { _ = wood.swap_remove(cube) }
  }

  wood
}

// Some of the tongue's surface has to face each wall that holds it.
fn check_bears(sketch: Sketch, wood: [Set<Vector>], mating: Mating) {
  (joint, host) = (mating.joint, with_tongues(sketch, mating.joint.host, false))
  for way in ways() {
    is_end = way.axis != mating.edge.axis and way.axis != sketch.boards[joint.guest].thin
    if mating.socket.at(way) == host.at(way) or (is_end and joint.kind != :tenon) { continue }

    wall = mating.socket.beyond(way, 1)
    bears = mating.tongue.grown(way, -1).beyond(way, 1).cubes().any(cube => {
      var facing = copy cube
      facing[way.axis] = wall.low[way.axis]
      wood[joint.guest].has(cube) and wall.has(facing) and wood[joint.host].has(facing)
    })

    if not bears { fail Fault.looseness }
  }

  // Something has to stop the guest from going in any farther, and a tenon's own end doesn't count.
  edge = mating.edge
  seat =
    wood[joint.guest].keys().filter(cube => joint.kind != :tenon or not mating.tongue.has(cube))
  if play(seat, wood[joint.host], edge.axis, edge.step) != 0 { fail Fault.looseness }
}
