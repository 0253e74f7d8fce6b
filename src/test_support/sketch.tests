// Makes up small, crowded pieces a panel at a time. It shares no code with the program.
import random { Rng }
import ./workshop { Vector, cubes }

pub data Box { low: Vector, high: Vector }

pub fn Box.size(self, axis: Int) -> Int { @high[axis] - @low[axis] }

pub fn Box.cubes(self) -> List<Vector> { cubes(@low, @high) }

pub fn Box.has(self, cube: Vector) -> Bool {
  [0, 1, 2].all(axis => @low[axis] <= cube[axis] < @high[axis])
}

pub fn Box.overlaps(self, other: Box) -> Bool {
  [0, 1, 2].all(axis => max(@low[axis], other.low[axis]) < min(@high[axis], other.high[axis]))
}

// A direction, or the side of a box that faces that way. `step` is -1 or 1.
pub data Way { axis: Int, step: Int }

pub fn ways() -> List<Way> {
  List.filled_by(6, n => Way { axis: n / 2, step: n % 2 * 2 - 1 })
}

pub fn Way.back(self) -> Way { Way { axis: @axis, step: -@step } }

pub fn Box.at(self, way: Way) -> Int {
  if way.step == 1 { @high[way.axis] } else { @low[way.axis] }
}

pub fn Box.with_side(self, way: Way, at: Int) -> Box {
  var box = copy self
  if way.step == 1 { box.high[way.axis] = at } else { box.low[way.axis] = at }
  box
}

pub fn Box.grown(self, way: Way, by: Int) -> Box { @with_side(way, @at(way) + way.step * by) }

pub fn Box.beyond(self, way: Way, by: Int) -> Box {
  @grown(way, by).with_side(way.back(), @at(way))
}

pub data Board { box: Box, thin: Int, grain: Int }

// Returns the edge of this board that's drawn against another, if there is one.
pub fn Board.edge_against(self, host: Board) -> Way? {
  if @box.overlaps(host.box) { return none }
  ways().first_where(way => way.axis != @thin and @box.beyond(way, 1).overlaps(host.box))
}

pub type Kind = dado | rabbet | tenon

pub data Joint {
  kind: Kind,
  guest: Int,
  host: Int,
  is_through: Bool,
  depth: Int,
  clearance: Int,
  thickness: Int?,
  shoulder: Int?,
  flush: Way? = none,
  notches: List<(Way, Int)> = [],
}

pub fn Joint.comes_out(self) -> Bool { @kind == :tenon and @is_through }

pub fn Joint.is_thinned(self) -> Bool { @kind != :tenon and @thickness is not none }

pub data Sketch { boards: List<Board>, joints: List<Joint> = [] }

pub fn pick<T: Copy>(edit rng: Rng, choices: [T]) -> T { choices[rng.below(choices.size)] }

fn other_axis(edit rng: Rng, axis: Int) -> Int { (axis + 1 + rng.below(2)) % 3 }

pub fn Sketch.new(edit rng: Rng) -> Sketch {
  thin = rng.below(3)
  var high = [10 + rng.below(7), 10 + rng.below(7), 10 + rng.below(7)]
  high[thin] = 4 + rng.below(4)
  box = Box { low: [0, 0, 0], high }
  Sketch { boards: [Board { box, thin, grain: other_axis(edit rng, thin) }] }
}

// Returns this sketch with one more board, which is joined to most of those that it meets, either
// way round. The result often can't be built.
pub fn Sketch.with_another(self, edit rng: Rng) -> Sketch {
  var board = @new_board(edit rng)
  for _ in 0..pick(edit rng, [0, 3, 12]) {
    rival = @new_board(edit rng)
    if @snugness(rival) > @snugness(board) { board = rival }
  }

  if rng.chance(0.4) { board = @board_in_corner(edit rng) else board }

  var sketch = copy self
  sketch.boards.push(board)
  for other in 0..@boards.size {
    for (guest, host) in [(@boards.size, other), (other, @boards.size)] {
      is_meeting = sketch.boards[guest].edge_against(sketch.boards[host]) is not none
      is_joined = sketch.joints.any(joint => joint.guest == host and joint.host == guest)
      chance = if not is_meeting { 0.005 } else if is_joined { 0.05 } else { 0.75 }
      if not rng.chance(chance) { continue }

      var joint = sketch.new_joint(edit rng, guest, host)
      sketch.trim(edit rng, edit joint)
      sketch.joints.insert(rng.below(sketch.joints.size + 1), joint)
    }
  }

  sketch
}

// How many of a board's edges meet something. One that overlaps has none.
fn Sketch.snugness(self, board: Board) -> Int {
  if @boards.any(other => other.box.overlaps(board.box)) { return 0 }
  Set.of(@boards.filter_map(other => board.edge_against(other))).size
}

// It stands against an earlier board, and its other sides tend to line up with something.
fn Sketch.new_board(self, edit rng: Rng) -> Board {
  base = pick(edit rng, @boards)
  axis = if rng.chance(0.6) { base.thin } else { rng.below(3) }
  out = Way { axis, step: pick(edit rng, [-1, 1]) }
  thin = if rng.chance(0.1) { axis } else { other_axis(edit rng, axis) }

  var box = base.box.beyond(out, 2 + rng.below(if thin == axis { 3 } else { 9 }))
  for way in ways() {
    if way == out.back() or way.axis == thin { continue }

    mark = pick(edit rng, @boards).box.at(pick(edit rng, [way, way.back()]))
    moved = pick(edit rng, [box, box.with_side(way, mark), box.grown(way, 1 - rng.below(7))])
    if 2 <= moved.size(way.axis) <= 18 { box = moved }
  }

  if thin != axis {
    size = 2 + rng.below(4)
    (first, last) = (base.box.low[thin], base.box.high[thin] - size)
    inside = first + rng.below(max(last - first, 1))
    box.low[thin] = pick(edit rng, [first, last, inside, inside, inside, inside + 1])
    box.high[thin] = box.low[thin] + size
  }

  Board { box, thin, grain: other_axis(edit rng, thin) }
}

// It stands in the corner by a thinner tongue, as a liner or a drawer's bottom does.
fn Sketch.board_in_corner(self, edit rng: Rng) -> Board? {
  thinned = @joints.filter(joint => joint.is_thinned())
  joint = try rng.choice(thinned)
  guest = @boards[joint.guest]
  edge = try guest.edge_against(@boards[joint.host])
  face = Way { axis: guest.thin, step: pick(edit rng, [-1, 1]) }
  (space, thin) = (guest.box.beyond(face, 2 + rng.below(9)), other_axis(edit rng, guest.thin))
  (side, inset) = if thin == edge.axis {
    (edge, 0)
  } else {
    (Way { axis: thin, step: 1 }, rng.below(4))
  }

  box = space.grown(side, -inset).beyond(side, 0).grown(side.back(), 2 + rng.below(2))
  Board { box, thin, grain: other_axis(edit rng, thin) }
}

fn Sketch.new_joint(self, edit rng: Rng, guest: Int, host: Int) -> Joint {
  (board, other) = (@boards[guest], @boards[host].box)
  level = ways().filter(way => way.axis == board.thin and board.box.at(way) == other.at(way))

  // A deep dado at the root of a tongue may cut it off.
  is_at_root = @joints.any(joint => {
    joint.guest == host and level.any(way => @boards[host].edge_against(@boards[joint.host]) == way)
  })

  likely: Kind = if not level.is_empty() and not (is_at_root and rng.chance(0.7)) {
    :rabbet
  } else {
    :dado
  }

  kind = pick(edit rng, [likely, likely, likely, likely, :tenon, :tenon, pick(edit rng, Kind.all)])
  (is_tenon, deepest) = (kind == :tenon, other.size(@boards[host].thin) - 1)
  Joint {
    kind,
    guest,
    host,
    is_through: rng.chance(0.3),
    depth: if is_at_root and rng.chance(0.5) {
      deepest
    } else {
      pick(edit rng, [1, 1, 2, 2, 2, 3, 5])
    },
    clearance: pick(edit rng, [0, 0, 1, 1, 2, 3]),
    thickness: if is_tenon and rng.chance(0.6) { some(1 + rng.below(3)) } else { none },
    shoulder: if is_tenon and rng.chance(0.6) { some(rng.below(4)) } else { none },
  }
}

// Makes some joints thinner, flush or notched. One that shares an edge tends to copy its tongue.
fn Sketch.trim(self, edit rng: Rng, edit joint: Joint) {
  board = @boards[joint.guest]
  edge = board.edge_against(@boards[joint.host]) else return
  sharing = @joints.first_where(other => {
    other.guest == joint.guest and board.edge_against(@boards[other.host]) == edge
  })

  if sharing is some(other) and joint.kind != :tenon and other.kind != :tenon and rng.chance(0.7) {
    joint.depth = other.depth
    (joint.thickness, joint.flush, joint.notches) = (other.thickness, other.flush, other.notches)
  }

  if rng.chance(0.5) { return }

  if joint.kind != :tenon and rng.chance(0.8) {
    joint.thickness = pick(edit rng, [1, 1 + rng.below(board.box.size(board.thin) + 1)])
  }

  if (joint.kind == :tenon or joint.thickness is not none) and rng.chance(0.6) {
    axis = if rng.chance(0.05) { rng.below(3) } else { board.thin }
    joint.flush = Way { axis, step: pick(edit rng, [-1, 1]) }
  }

  if joint.kind != :tenon {
    axis = if rng.chance(0.05) { rng.below(3) } else { 3 - board.thin - edge.axis }
    ends = ways().filter(way => way.axis == axis and rng.chance(0.3))
    joint.notches = ends.map(end => (end, pick(edit rng, [1, 2, 3, 4, 8])))
  }
}

// Returns this sketch and a copy, far off, that's reversed along each axis whose sign is -1. So the
// copy is a mirror image if there are an odd number of those.
pub fn Sketch.doubled(self, signs: Vector) -> Sketch {
  var sketch = copy self
  for board in @boards {
    var box = copy board.box
    for axis in 0..3 {
      (one, other) = (500 + signs[axis] * box.low[axis], 500 + signs[axis] * box.high[axis])
      (box.low[axis], box.high[axis]) = (min(one, other), max(one, other))
    }

    sketch.boards.push(Board { ..board, box })
  }

  for joint in reverse @joints {
    sketch.joints.push(Joint {
      ..joint,
      guest: joint.guest + @boards.size,
      host: joint.host + @boards.size,
      flush: joint.flush.map(way => way.times(signs)),
      notches: joint.notches.map(((way, by)) => (way.times(signs), by)),
    })
  }

  sketch
}

fn Way.times(self, signs: Vector) -> Way { Way { axis: @axis, step: @step * signs[@axis] } }
