// Whether one finished panel could take another's place. Its mirror image often couldn't.
import ./carving { Speck, any_holds, holds, is_cut_away }
import ./geometry { Axis, Block, Side, inset, length }
import ./machining { Plan }
import ./promises { is_cut }
import ./rotation { Rotation }

const rotations = Rotation.all()

// Turned and slid into the other's place, a panel has the same blank and grain, and has lost the
// same specks of wood.
spec fn becomes(plan: Plan, panel: Int, turn: Rotation, other: Int) -> Bool {
  (some(ours), some(theirs)) = (plan.parts.get(panel), plan.parts.get(other)) else return false
  grain = plan.piece.panels.get(panel)?.grain else return false
  plan.piece.panels.get(other)?.grain == turn.axis(grain)
    and (every axis: Axis {
      length(ours.blank, axis) == length(theirs.blank, turn.axis(axis))
    })
    and every speck: Speck {
      is_cut(theirs, speck)
        == any cut in ours.cuts { lands_on(cut.block, ours.blank, turn, theirs.blank, speck) }
    }
}

// A cut takes a speck of the blank that its own is turned into, if the speck is at least as far in
// from every side as the cut was.
spec fn lands_on(cut: Block, from: Block, turn: Rotation, to: Block, speck: Speck) -> Bool {
  every side: Side { inset(cut, from, side) <= depth(speck, to, turn.side(side)) }
}

spec fn depth(speck: Speck, block: Block, side: Side) -> Int {
  at = speck.along(side.axis)
  if side.is_high { block.at(side) - at - 1 } else { at - block.at(side) }
}

pub spec fn can_stand_for(plan: Plan, panel: Int, other: Int) -> Bool {
  opaque
  any turn: Rotation { becomes(plan, panel, turn, other) }
}

// True if some turn leaves a panel's wood and grain just where the other's are.
pub fn can_swap(plan: Plan, panel: Size, other: Size) -> Bool {
  claim if result { can_stand_for(plan, panel, other) }

  rotations.any(turn => turns_into(plan, panel, turn, other))
}

fn turns_into(plan: Plan, panel: Size, turn: Rotation, other: Size) -> Bool {
  claim if result { becomes(plan, panel, turn, other) }

  if turn.axis(plan.piece.panels[panel].grain) != plan.piece.panels[other].grain { return false }

  (from, to) = (plan.parts[panel].blank, plan.parts[other].blank)
  if moved(from, from, turn, to) != to { return false }

  ours = plan.parts[panel].cuts.map(cut => moved(cut.block, from, turn, to))
  theirs = plan.parts[other].cuts.map(cut => cut.block)
  covers(ours, theirs) and covers(theirs, ours)
}

// Returns where a block ends up when its blank is turned, and slid into another's place.
fn moved(block: Block, from: Block, turn: Rotation, to: Block) -> Block {
  claim if every axis: Axis { length(from, axis) == length(to, turn.axis(axis)) } {
    every speck: Speck {
      holds(result, speck) == lands_on(block, from, turn, to, speck)
    }
  }

  turn.block(block).carried(turn.block(from), to)
}

// True if the cuts take all the wood that the others do.
fn covers(cuts: [Block], others: [Block]) -> Bool {
  claim if result {
    every speck: Speck {
      if any_holds(others, speck) { any_holds(cuts, speck) }
    }
  }

  // Carving is slow where many cuts cross, and is only needed if no one cut takes it all.
  others.all(other => cuts.any(cut => cut.common(other) == other) or is_cut_away(other, cuts))
}
