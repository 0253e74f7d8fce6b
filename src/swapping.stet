// Whether one finished panel could take another's place. Its mirror image often couldn't.
import ./carving { is_cut_away }
import ./geometry { Block }
import ./machining { Plan }
import ./rotation { Rotation }

const rotations = Rotation.all()

// True if some turn leaves a panel's wood and grain just where the other's are.
pub fn can_swap(plan: Plan, panel: Size, other: Size) -> Bool {
  rotations.any(turn => turns_into(plan, panel, turn, other))
}

fn turns_into(plan: Plan, panel: Size, turn: Rotation, other: Size) -> Bool {
  if turn.axis(plan.piece.panels[panel].grain) != plan.piece.panels[other].grain { return false }

  (from, to) = (turn.block(plan.parts[panel].blank), plan.parts[other].blank)
  if from.carried(from, to) != to { return false }

  ours = plan.parts[panel].cuts.map(cut => turn.block(cut.block).carried(from, to))
  theirs = plan.parts[other].cuts.map(cut => cut.block)
  covers(ours, theirs) and covers(theirs, ours)
}

// True if the cuts take all the wood that the others do.
fn covers(cuts: [Block], others: [Block]) -> Bool {
  // Carving is slow where many cuts cross, and is only needed if no one cut takes it all.
  others.all(other => cuts.any(cut => cut.common(other) == other) or is_cut_away(other, cuts))
}
