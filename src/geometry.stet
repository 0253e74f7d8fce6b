// Boxes whose sides follow the axes. Lengths are whole numbers of steps, so nothing here rounds.

// Seen from the front of the piece, x runs right, y runs to the back and z runs up.
pub type Axis = x | y | z

// One of a box's six sides, or the direction in which that side faces.
pub table Side | axis: Axis | is_high: Bool {
  left         | :x         | false
  right        | :x         | true
  front        | :y         | false
  back         | :y         | true
  bottom       | :z         | false
  top          | :z         | true
}

pub table Axis.side(self, is_high: Bool) -> Side {
  :x | false => :left
  :x | true  => :right
  :y | false => :front
  :y | true  => :back
  :z | false => :bottom
  :z | true  => :top
}

claim every side: Side { side.axis.side(side.is_high) == side }

pub fn Side.opposite(self) -> Side {
  claim result.axis == @axis and result != self

  @axis.side(not @is_high)
}

pub fn third_axis(first: Axis, second: Axis) -> Axis {
  require first != second
  claim result != first and result != second

  if first != :x and second != :x { :x } else if first != :y and second != :y { :y } else { :z }
}

pub data Span { low: Int, high: Int }

pub fn Span.size(self) -> Int { @high - @low }

pub fn Span.overlaps(self, other: Span) -> Bool { max(@low, other.low) < min(@high, other.high) }

pub fn Span.touches(self, other: Span) -> Bool { max(@low, other.low) <= min(@high, other.high) }

pub fn Span.common(self, other: Span) -> Span {
  claim every at: Int {
    (result.low <= at < result.high) == (@low <= at < @high and other.low <= at < other.high)
  }

  Span { low: max(@low, other.low), high: min(@high, other.high) }
}

pub fn Span.moved(self, by: Int) -> Span { Span { low: @low + by, high: @high + by } }

pub data Block { x: Span, y: Span, z: Span }

pub fn Block.along(self, axis: Axis) -> Span {
  match axis {
    :x => @x
    :y => @y
    :z => @z
  }
}

pub fn Block.sizes(self, first: Axis, second: Axis, third: Axis) -> [Int; 3] {
  [@along(first).size(), @along(second).size(), @along(third).size()]
}

pub fn Block.is_solid(self) -> Bool { @x.low < @x.high and @y.low < @y.high and @z.low < @z.high }

// Returns this block with another span along one axis.
pub fn Block.spanning(self, axis: Axis, span: Span) -> Block {
  claim every each: Axis {
    result.along(each) == if each == axis { span } else { @along(each) }
  }

  match axis {
    :x => Block { ..self, x: span }
    :y => Block { ..self, y: span }
    :z => Block { ..self, z: span }
  }
}

// Returns where a side is, along its axis.
pub fn Block.at(self, side: Side) -> Int {
  if side.is_high { @along(side.axis).high } else { @along(side.axis).low }
}

// Returns the layer that lies against the outside of one side.
pub fn Block.beside(self, side: Side, thickness: Int) -> Block {
  at = @at(side)
  low = if side.is_high { at } else { at - thickness }
  @spanning(side.axis, Span { low, high: low + thickness })
}

// Returns the layer, one step thick, that lies just inside one side.
pub fn Block.skin(self, side: Side) -> Block { @beside(side, 0).beside(side.opposite(), 1) }

// Returns this block with one side moved outward.
pub fn Block.extended(self, side: Side, by: Int) -> Block { @hull(@beside(side, by)) }

// Returns the smallest block that holds both.
pub fn Block.hull(self, other: Block) -> Block {
  Block {
    x: Span { low: min(@x.low, other.x.low), high: max(@x.high, other.x.high) },
    y: Span { low: min(@y.low, other.y.low), high: max(@y.high, other.y.high) },
    z: Span { low: min(@z.low, other.z.low), high: max(@z.high, other.z.high) },
  }
}

// The result is only a real block if the two overlap.
pub fn Block.common(self, other: Block) -> Block {
  Block { x: @x.common(other.x), y: @y.common(other.y), z: @z.common(other.z) }
}

// True if the two share some volume.
pub fn Block.overlaps(self, other: Block) -> Bool {
  @x.overlaps(other.x) and @y.overlaps(other.y) and @z.overlaps(other.z)
}

// True if there's nothing between the two, even if they only meet at a corner.
pub fn Block.touches(self, other: Block) -> Bool {
  @x.touches(other.x) and @y.touches(other.y) and @z.touches(other.z)
}

pub fn Block.thinnest_axis(self) -> Axis {
  Axis.all.min_by(axis => @along(axis).size()) else panic("there are three axes")
}

// Returns the axis along which this block is said to run into another.
pub fn Block.entry_axis(self, host: Block) -> Axis {
  // It's one along which the block sticks out, if there is any.
  claim counts(self, host, result)

  // Of those, it has the least overlap, and is the earliest on a tie.
  claim every axis: Axis {
    if counts(self, host, axis) and axis != result {
      overlap(self, host, result) < overlap(self, host, axis)
        or (overlap(self, host, result) == overlap(self, host, axis) and Int(result) < Int(axis))
    }
  }

  common = @common(host)
  Axis.all.min_by(axis => (common.along(axis) == @along(axis), common.along(axis).size()))
    else panic("there are three axes")
}

spec fn sticks_out(block: Block, host: Block, axis: Axis) -> Bool {
  block.along(axis).low < host.along(axis).low or block.along(axis).high > host.along(axis).high
}

spec fn counts(block: Block, host: Block, axis: Axis) -> Bool {
  sticks_out(block, host, axis) or every each: Axis { not sticks_out(block, host, each) }
}

spec fn overlap(block: Block, host: Block, axis: Axis) -> Int {
  min(block.along(axis).high, host.along(axis).high)
    - max(block.along(axis).low, host.along(axis).low)
}

// Returns where this block ends up when a block around it slides from one place to another.
pub fn Block.carried(self, from: Block, to: Block) -> Block {
  Block {
    x: @x.moved(to.x.low - from.x.low),
    y: @y.moved(to.y.low - from.y.low),
    z: @z.moved(to.z.low - from.z.low),
  }
}

// How far a side of `inner` is set in from the same side of `outer`.
pub spec fn inset(inner: Block, outer: Block, side: Side) -> Int {
  if side.is_high { outer.at(side) - inner.at(side) } else { inner.at(side) - outer.at(side) }
}

pub spec fn length(block: Block, axis: Axis) -> Int {
  block.along(axis).high - block.along(axis).low
}

pub spec fn is_within(inner: Block, outer: Block) -> Bool {
  every side: Side { inset(inner, outer, side) >= 0 }
}
