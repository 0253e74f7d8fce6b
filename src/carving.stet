// What's left of a block of wood after some cuts.
import ./geometry { Axis, Block, Span }

// The smallest cube of wood, one step along each side, by its lowest corner.
pub data Speck { x: Int, y: Int, z: Int }

pub spec fn Speck.along(self, axis: Axis) -> Int {
  match axis {
    :x => @x
    :y => @y
    :z => @z
  }
}

// Returns this speck, slid along an axis to the low side of a block.
pub spec fn Speck.moved_to(self, block: Block, axis: Axis) -> Speck {
  match axis {
    :x => Speck { ..self, x: block.x.low }
    :y => Speck { ..self, y: block.y.low }
    :z => Speck { ..self, z: block.z.low }
  }
}

pub spec fn holds(block: Block, speck: Speck) -> Bool {
  block.x.low <= speck.x < block.x.high
    and block.y.low <= speck.y < block.y.high
    and block.z.low <= speck.z < block.z.high
}

pub spec fn any_holds(blocks: [Block], speck: Speck) -> Bool {
  any block in blocks { holds(block, speck) }
}

pub spec fn corner(block: Block) -> Speck {
  Speck { x: block.x.low, y: block.y.low, z: block.z.low }
}

pub fn is_cut_away(wood: Block, cuts: [Block]) -> Bool {
  // If even one speck is left, the wood isn't cut away.
  claim if result {
    every speck: Speck {
      if holds(wood, speck) { any_holds(cuts, speck) }
    }
  }

  // Nor is any wood made up.
  claim if wood.is_solid() and not result {
    any speck: Speck { holds(wood, speck) and not any_holds(cuts, speck) }
  }

  left = remains(wood, cuts)
  prove if wood.is_solid() and not left.is_empty() { holds(left[0], corner(left[0])) }
  left.is_empty()
}

// Returns the wood that the cuts leave, in blocks.
pub fn remains(wood: Block, cuts: [Block]) -> List<Block> {
  claim every speck: Speck {
    any_holds(result, speck) == (holds(wood, speck) and not any_holds(cuts, speck))
  }

  claim if wood.is_solid() {
    every block in result { block.is_solid() }
  }

  var left: List<Block> = [wood]
  for at, cut in cuts {
    // `left` is just the wood that the earlier cuts have missed.
    invariant every speck: Speck {
      any_holds(left, speck) == (holds(wood, speck) and not any_holds(cuts[..at], speck))
    }

    if cut.overlaps(wood) { left = after_cut(left, cut) }
  }

  left
}

fn after_cut(blocks: [Block], cut: Block) -> List<Block> {
  claim every speck: Speck {
    any_holds(result, speck) == (any_holds(blocks, speck) and not holds(cut, speck))
  }

  claim if every block in blocks { block.is_solid() } {
    every block in result { block.is_solid() }
  }

  var left = List<Block>()
  left.reserve(blocks.size)
  for block in blocks {
    if block.overlaps(cut) { left.append(around(block, cut)) } else { left.push(block) }
  }

  left
}

// Returns the parts of a block that lie on each side of a cut.
fn around(block: Block, cut: Block) -> List<Block> {
  require block.overlaps(cut)
  claim every speck: Speck {
    any_holds(result, speck) == (holds(block, speck) and not holds(cut, speck))
  }

  gone = block.common(cut)
  parts: List<Block> = [
    Block { ..block, x: Span { low: block.x.low, high: gone.x.low } },
    Block { ..block, x: Span { low: gone.x.high, high: block.x.high } },
    Block { ..block, x: gone.x, y: Span { low: block.y.low, high: gone.y.low } },
    Block { ..block, x: gone.x, y: Span { low: gone.y.high, high: block.y.high } },
    Block { ..gone, z: Span { low: block.z.low, high: gone.z.low } },
    Block { ..gone, z: Span { low: gone.z.high, high: block.z.high } },
  ]
  parts.filter(part => part.is_solid())
}
