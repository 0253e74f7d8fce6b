// The 24 ways to turn a box so that its sides still follow the axes.
import ./geometry { Axis, Block, Side, Span, inset, third_axis }

// Each field is the side that faces along that axis once the box has been turned.
pub type Rotation { pub readonly x: Side, pub readonly y: Side, pub readonly z: Side }
  // A rotation never makes a mirror image.
  claim determinant(@x, @y, @z) == 1

spec fn component(side: Side, axis: Axis) -> Int {
  if side.axis != axis { 0 } else if side.is_high { 1 } else { -1 }
}

spec fn determinant(a: Side, b: Side, c: Side) -> Int {
  component(a, :x) * (component(b, :y) * component(c, :z) - component(b, :z) * component(c, :y))
    - component(a, :y) * (component(b, :x) * component(c, :z) - component(b, :z) * component(c, :x))
    + component(a, :z) * (component(b, :x) * component(c, :y) - component(b, :y) * component(c, :x))
}

// Returns the rotation that turns one side to face right, and another to face up.
pub fn Rotation.new(x: Side, z: Side) -> Rotation {
  require x.axis != z.axis
  claim result.x == x and result.z == z

  is_in_order = (z.axis, x.axis) is (:z, :x) | (:x, :y) | (:y, :z)
  is_high = is_in_order == (x.is_high == z.is_high)
  Rotation { x, y: third_axis(x.axis, z.axis).side(is_high), z }
}

pub fn Rotation.all() -> List<Rotation> {
  Side.all.flat_map(x => {
    Side.all.filter_map(z => if x.axis != z.axis { some(Rotation(x, z)) } else { none })
  })
}

// A quarter turn, counterclockwise as seen from the right, the back or the top.
pub fn Rotation.about(axis: Axis) -> Rotation {
  claim every side: Side { result.side(side) == after_quarter(side, axis) }

  match axis {
    :x => Rotation(:right, :back)
    :y => Rotation(:top, :left)
    :z => Rotation(:front, :top)
  }
}

// Returns the rotation that makes a quarter turn about each of these axes, in order.
pub fn Rotation.of_quarters(axes: [Axis]) -> Rotation {
  claim every side: Side { result.side(side) == after_quarters(side, axes) }

  var turn = Rotation(:right, :top)
  for done, axis in axes {
    invariant every side: Side { turn.side(side) == after_quarters(side, axes[..done]) }

    turn = turn.then(Rotation.about(axis))
  }

  turn
}

fn Rotation.then(self, next: Rotation) -> Rotation {
  claim every side: Side { result.side(side) == next.side(@side(side)) }

  Rotation(@side_that_faces(next.x), @side_that_faces(next.z))
}

fn Rotation.side_that_faces(self, direction: Side) -> Side {
  side = match direction.axis {
    :x => @x
    :y => @y
    :z => @z
  }

  if direction.is_high { side } else { side.opposite() }
}

// By the right-hand rule, a quarter turn takes the next axis to the one after it.
spec fn after_quarter(side: Side, axis: Axis) -> Side {
  if side.axis == axis { return side }

  is_next = (axis, side.axis) is (:x, :y) | (:y, :z) | (:z, :x)
  third_axis(axis, side.axis).side(side.is_high == is_next)
}

pub spec fn after_quarters(side: Side, axes: [Axis]) -> Side {
  last = axes.last() else return side
  after_quarter(after_quarters(side, axes[..axes.size - 1]), last)
}

// Returns the direction in which a side faces after the turn.
pub fn Rotation.side(self, before: Side) -> Side {
  if before.axis == @x.axis {
    Axis.x.side(before == @x)
  } else if before.axis == @y.axis {
    Axis.y.side(before == @y)
  } else {
    Axis.z.side(before == @z)
  }
}

pub fn Rotation.axis(self, before: Axis) -> Axis { @side(before.side(true)).axis }

// Turns a block about the origin.
pub fn Rotation.block(self, before: Block) -> Block {
  Block { x: toward(before, @x), y: toward(before, @y), z: toward(before, @z) }
}

// Turning two blocks changes neither their sizes nor where one is within the other.
claim every turn: Rotation, inner: Block, outer: Block, side: Side {
  turn.block(inner).along(turn.side(side).axis).size() == inner.along(side.axis).size()
    and inset(turn.block(inner), turn.block(outer), turn.side(side)) == inset(inner, outer, side)
}

fn toward(block: Block, direction: Side) -> Span {
  span = block.along(direction.axis)
  if direction.is_high { span } else { Span { low: -span.high, high: -span.low } }
}
