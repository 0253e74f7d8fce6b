// What it means for wood to be in one piece. Only claims use this.
import ./carving { Speck, any_holds, corner, holds }
import ./geometry { Axis, Block, Span }

// Two specks share a whole face, and not just a line or a point.
pub spec fn are_neighbors(one: Speck, other: Speck) -> Bool { distance(one, other) == 1 }

spec fn distance(one: Speck, other: Speck) -> Int {
  apart(one.x, other.x) + apart(one.y, other.y) + apart(one.z, other.z)
}

spec fn apart(one: Int, other: Int) -> Int { max(one - other, other - one) }

// Unlike a list in the code, it may be of any length.
pub spec data Walk { specks: List<Speck> }

pub spec fn is_path(path: Walk, from: Speck, to: Speck) -> Bool {
  path.specks.size > 0
    and path.specks[0] == from
    and path.specks[path.specks.size - 1] == to
    and every at in 1..path.specks.size { are_neighbors(path.specks[at - 1], path.specks[at]) }
}

// A path leads from one speck to another without leaving the wood.
pub spec fn leads(wood: [Block], from: Speck, to: Speck) -> Bool {
  any path: Walk { is_path_in(wood, path, from, to) }
}

pub spec fn is_path_in(wood: [Block], path: Walk, from: Speck, to: Speck) -> Bool {
  is_path(path, from, to) and every speck in path.specks { any_holds(wood, speck) }
}

// Whatever leads to one of the two specks leads to the other.
pub spec fn hang_together(wood: [Block], one: Speck, other: Speck) -> Bool {
  every from: Speck { leads(wood, from, one) == leads(wood, from, other) }
}

proof fn a_path_goes_on(wood: [Block], from: Speck, to: Speck, next: Speck) {
  require are_neighbors(to, next), any_holds(wood, next)
  claim if leads(wood, from, to) { leads(wood, from, next) }
  prove every path: Walk {
    if is_path_in(wood, path, from, to) {
      is_path_in(wood, Walk { specks: path.specks + [next] }, from, next)
    }
  }
}

proof fn neighbors_hang_together(wood: [Block], one: Speck, other: Speck) {
  require are_neighbors(one, other), any_holds(wood, one), any_holds(wood, other)
  claim hang_together(wood, one, other)
  prove every from: Speck { leads(wood, from, one) == leads(wood, from, other) } by {
    a_path_goes_on(wood, from, one, other)
    a_path_goes_on(wood, from, other, one)  // And the same the other way.
  }
}

spec fn step_toward(from: Speck, to: Speck) -> Speck {
  if from.x != to.x { return Speck { ..from, x: nearer(from.x, to.x) } }
  if from.y != to.y { return Speck { ..from, y: nearer(from.y, to.y) } }
  Speck { ..from, z: nearer(from.z, to.z) }
}

spec fn nearer(from: Int, to: Int) -> Int { max(from - 1, min(from + 1, to)) }

proof fn a_block_hangs_together(wood: [Block], block: Block, one: Speck, other: Speck) {
  require wood.has(block), holds(block, one), holds(block, other)
  decreases distance(one, other)
  claim hang_together(wood, one, other)

  if one != other {
    neighbors_hang_together(wood, one, step_toward(one, other))
    a_block_hangs_together(wood, block, step_toward(one, other), other)
  }
}

// They touch, and overlap along at least two axes.
pub spec fn share_a_face(one: Block, other: Block) -> Bool {
  (x, y, z) = (one.x.overlaps(other.x), one.y.overlaps(other.y), one.z.overlaps(other.z))
  one.touches(other) and ((x and y) or (y and z) or (z and x))
}

// The speck of a block that's nearest to another speck.
spec fn nearest(block: Block, other: Speck) -> Speck {
  Speck {
    x: max(block.x.low, min(block.x.high - 1, other.x)),
    y: max(block.y.low, min(block.y.high - 1, other.y)),
    z: max(block.z.low, min(block.z.high - 1, other.z)),
  }
}

pub proof fn a_face_joins_blocks(wood: [Block], one: Block, other: Block) {
  require wood.has(one), wood.has(other), one.is_solid(), other.is_solid(), share_a_face(one, other)
  claim hang_together(wood, corner(one), corner(other))

  spec ours = nearest(one, corner(other))
  spec theirs = nearest(other, corner(one))
  a_block_hangs_together(wood, one, corner(one), ours)
  a_block_hangs_together(wood, other, corner(other), theirs)
  if ours != theirs { neighbors_hang_together(wood, ours, theirs) }
}

// Each of the blocks is part of the wood, and hangs together with one speck.
pub spec fn hang_on(wood: [Block], blocks: [Block], speck: Speck) -> Bool {
  every block in blocks {
    wood.has(block) and hang_together(wood, corner(block), speck)
  }
}

pub spec fn is_one_piece(wood: [Block]) -> Bool {
  every from: Speck {
    every to: Speck {
      if any_holds(wood, from) and any_holds(wood, to) { leads(wood, from, to) }
    }
  }
}

pub proof fn what_hangs_on_one_speck_is_one_piece(wood: [Block], root: Speck) {
  require hang_on(wood, wood, root)
  claim is_one_piece(wood)
  prove every block in wood {
    every speck: Speck {
      if holds(block, speck) { hang_together(wood, speck, root) }
    }
  } by {
    a_block_hangs_together(wood, block, speck, corner(block))
  }

  prove every speck: Speck {
    if any_holds(wood, speck) { leads(wood, speck, speck) }
  } by {
    prove is_path_in(wood, Walk { specks: [speck] }, speck, speck)
  }
}

spec fn is_left(blank: Block, cuts: [Block], speck: Speck) -> Bool {
  holds(blank, speck) and not any_holds(cuts, speck)
}

spec fn avoids(blank: Block, cuts: [Block], path: Walk, from: Speck, to: Speck) -> Bool {
  is_path(path, from, to) and every speck in path.specks { is_left(blank, cuts, speck) }
}

spec fn leads_around(blank: Block, cuts: [Block], from: Speck, to: Speck) -> Bool {
  any path: Walk { avoids(blank, cuts, path, from, to) }
}

// What some cuts leave of a blank is one piece.
pub spec fn is_left_whole(blank: Block, cuts: [Block]) -> Bool {
  every from: Speck {
    every to: Speck {
      if is_left(blank, cuts, from) and is_left(blank, cuts, to) {
        leads_around(blank, cuts, from, to)
      }
    }
  }
}

// Each end of each cut either runs out of the blank, or stops short of that end of the core.
pub spec fn is_core_span(core: Span, blank: Block, cuts: [Block], axis: Axis) -> Bool {
  whole = blank.along(axis)
  whole.low <= core.low < core.high <= whole.high and every cut in cuts {
    (cut.along(axis).high >= whole.high or cut.along(axis).high < core.high)
      and (cut.along(axis).low <= whole.low or cut.along(axis).low > core.low)
  }
}

pub spec fn is_core(core: Block, blank: Block, cuts: [Block]) -> Bool {
  every axis: Axis { is_core_span(core.along(axis), blank, cuts, axis) }
}

spec fn how_far_out(core: Block, speck: Speck) -> Int { distance(speck, nearest(core, speck)) }

spec fn inward(core: Block, speck: Speck) -> Speck { step_toward(speck, nearest(core, speck)) }

// A cut that took the next speck inward would have run out through this one.
proof fn wood_stands_on_wood(core: Block, blank: Block, cuts: [Block], speck: Speck) {
  require is_core(core, blank, cuts), is_left(blank, cuts, speck), not holds(core, speck)
  claim is_left(blank, cuts, inward(core, speck))
  claim are_neighbors(speck, inward(core, speck))
  claim 0 <= how_far_out(core, inward(core, speck)) < how_far_out(core, speck)
}

proof fn a_path_grows_at_either_end(
  blank: Block,
  cuts: [Block],
  end: Speck,
  next: Speck,
  far: Speck,
) {
  require are_neighbors(next, end), is_left(blank, cuts, next)
  claim if leads_around(blank, cuts, far, end) { leads_around(blank, cuts, far, next) }
  claim if leads_around(blank, cuts, end, far) { leads_around(blank, cuts, next, far) }
  prove every path: Walk {
    if avoids(blank, cuts, path, far, end) {
      avoids(blank, cuts, Walk { specks: path.specks + [next] }, far, next)
    }
  }

  prove every path: Walk {
    if avoids(blank, cuts, path, end, far) {
      avoids(blank, cuts, Walk { specks: [next] + path.specks }, next, far)
    }
  }
}

proof fn a_path_leads_through_the_core(
  core: Block,
  blank: Block,
  cuts: [Block],
  from: Speck,
  to: Speck,
) {
  require is_core(core, blank, cuts), is_left_whole(core, cuts)
  require is_left(blank, cuts, from), is_left(blank, cuts, to)
  decreases how_far_out(core, from) + how_far_out(core, to)
  claim leads_around(blank, cuts, from, to)

  if not holds(core, from) {
    wood_stands_on_wood(core, blank, cuts, from)  // So the path can begin with a step inward.
    a_path_leads_through_the_core(core, blank, cuts, inward(core, from), to)
    a_path_grows_at_either_end(blank, cuts, inward(core, from), from, to)
  } else if not holds(core, to) {
    wood_stands_on_wood(core, blank, cuts, to)  // So it can end with a step outward.
    a_path_leads_through_the_core(core, blank, cuts, from, inward(core, to))
    a_path_grows_at_either_end(blank, cuts, inward(core, to), to, from)
  }
}

pub proof fn the_rest_stands_on_the_core(core: Block, blank: Block, cuts: [Block]) {
  require is_core(core, blank, cuts), is_left_whole(core, cuts)
  claim is_left_whole(blank, cuts)
  prove every from: Speck {
    every to: Speck {
      if is_left(blank, cuts, from) and is_left(blank, cuts, to) {
        leads_around(blank, cuts, from, to)
      }
    }
  } by {
    a_path_leads_through_the_core(core, blank, cuts, from, to)
  }
}
