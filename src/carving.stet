// What's left of a block of wood after some cuts.
//
// `remains_cut_by_cut` is the plain way to find that, and `remains_by_halves` speeds it up by
// giving it a few cuts at a time. They leave the same wood, but divide it into different blocks.
import ./geometry { Axis, Block, Span }

// The smallest cube of wood, one step along each side, by its lowest corner.
pub data Speck { x: Int, y: Int, z: Int }

pub spec fn Speck.along(self, axis: Axis) -> Int {
  match axis {
    :x => @x
    :y => @y
    :z => @z
  }
}

// Returns this speck, slid along an axis to the low side of a block.
pub spec fn Speck.moved_to(self, block: Block, axis: Axis) -> Speck {
  match axis {
    :x => Speck { ..self, x: block.x.low }
    :y => Speck { ..self, y: block.y.low }
    :z => Speck { ..self, z: block.z.low }
  }
}

pub spec fn holds(block: Block, speck: Speck) -> Bool {
  block.x.low <= speck.x < block.x.high
    and block.y.low <= speck.y < block.y.high
    and block.z.low <= speck.z < block.z.high
}

pub spec fn any_holds(blocks: [Block], speck: Speck) -> Bool {
  any block in blocks { holds(block, speck) }
}

pub spec fn corner(block: Block) -> Speck {
  Speck { x: block.x.low, y: block.y.low, z: block.z.low }
}

pub fn is_cut_away(wood: Block, cuts: [Block]) -> Bool {
  // If even one speck is left, the wood isn't cut away.
  claim if result {
    every speck: Speck {
      if holds(wood, speck) { any_holds(cuts, speck) }
    }
  }

  // Nor is any wood made up.
  claim if wood.is_solid() and not result {
    any speck: Speck { holds(wood, speck) and not any_holds(cuts, speck) }
  }

  left = remains_cut_by_cut(wood, cuts)
  prove if wood.is_solid() and not left.is_empty() { holds(left[0], corner(left[0])) }
  left.is_empty()
}

// Returns the wood that the cuts leave, in blocks. Each cut in turn splits the blocks that it
// enters. Its ends slice all of the wood in line with them, so the blocks grow with the square of a
// row of unlike dados.
pub fn remains_cut_by_cut(wood: Block, cuts: [Block]) -> List<Block> {
  claim every speck: Speck {
    any_holds(result, speck) == (holds(wood, speck) and not any_holds(cuts, speck))
  }

  claim if wood.is_solid() {
    every block in result { block.is_solid() }
  }

  var left: List<Block> = [wood]
  for at, cut in cuts {
    // `left` is just the wood that the earlier cuts have missed.
    invariant every speck: Speck {
      any_holds(left, speck) == (holds(wood, speck) and not any_holds(cuts[..at], speck))
    }

    if cut.overlaps(wood) { left = after_cut(left, cut) }
  }

  left
}

// Where halving stops. It changes the speed and the blocks, but never the wood, and is a trade-off
// that was timed: at 1, a grid of crossing dados takes twice as long, and at 16, so does a divider
// that's cut to pieces among 2,000 unlike ones.
const few_cuts = 4

// Returns the same wood, but halves it first, so that a cut only slices the wood that's near it.
pub fn remains_by_halves(wood: Block, cuts: [Block]) -> List<Block> {
  claim every speck: Speck {
    any_holds(result, speck) == (holds(wood, speck) and not any_holds(cuts, speck))
  }

  claim if wood.is_solid() {
    every block in result { block.is_solid() }
  }

  near = cuts.filter(cut => cut.overlaps(wood))
  if near.size <= few_cuts { return remains_cut_by_cut(wood, near) }

  (low, high) = best_halves(wood, near) else return remains_cut_by_cut(wood, near)
  remains_by_halves(low, near) + remains_by_halves(high, near)
}

// Parts the wood where the fewest cuts run across. That's none if no cut ends inside it.
fn best_halves(wood: Block, cuts: [Block]) -> (Block, Block)? {
  claim if result is some((low, high)) { are_halves(wood, low, high) }

  Axis.all
    .filter_map(axis => halves(wood, cuts, axis))
    .min_by(((low, high)) => cuts.count(cut => cut.overlaps(low) and cut.overlaps(high)))
}

// Parts the wood at the middle one of the cuts' ends along an axis.
fn halves(wood: Block, cuts: [Block], axis: Axis) -> (Block, Block)? {
  claim if result is some((low, high)) { are_halves(wood, low, high) }

  span = wood.along(axis)
  ends = (cuts.map(cut => cut.along(axis).low) + cuts.map(cut => cut.along(axis).high))
    .filter(end => span.low < end < span.high)
    .sorted()
  middle = try ends.get(ends.size / 2)
  (
    wood.spanning(axis, Span { ..span, high: middle }),
    wood.spanning(axis, Span { ..span, low: middle }),
  )
}

spec fn are_halves(wood: Block, low: Block, high: Block) -> Bool {
  (not wood.is_solid() or (low.is_solid() and high.is_solid())) and every speck: Speck {
    holds(wood, speck) == (holds(low, speck) or holds(high, speck))
  }
}

fn after_cut(blocks: [Block], cut: Block) -> List<Block> {
  claim every speck: Speck {
    any_holds(result, speck) == (any_holds(blocks, speck) and not holds(cut, speck))
  }

  claim if every block in blocks { block.is_solid() } {
    every block in result { block.is_solid() }
  }

  var left = List<Block>()
  left.reserve(blocks.size)
  for block in blocks {
    if block.overlaps(cut) { left.append(parts_around(block, cut)) } else { left.push(block) }
  }

  left
}

// Returns the parts of a block that lie left of a cut, right of it, in front, behind, below and
// above, in that order. Each takes all that it can of what the earlier ones leave.
pub fn parts_around(block: Block, cut: Block) -> List<Block> {
  require block.overlaps(cut)
  claim every speck: Speck {
    any_holds(result, speck) == (holds(block, speck) and not holds(cut, speck))
  }

  gone = block.common(cut)
  parts: List<Block> = [
    Block { ..block, x: Span { low: block.x.low, high: gone.x.low } },
    Block { ..block, x: Span { low: gone.x.high, high: block.x.high } },
    Block { ..block, x: gone.x, y: Span { low: block.y.low, high: gone.y.low } },
    Block { ..block, x: gone.x, y: Span { low: gone.y.high, high: block.y.high } },
    Block { ..gone, z: Span { low: block.z.low, high: gone.z.low } },
    Block { ..gone, z: Span { low: gone.z.high, high: block.z.high } },
  ]
  parts.filter(part => part.is_solid())
}
