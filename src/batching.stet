// Decides which panels share a sheet.
import ./likeness { Likeness }
import ./machining { Plan }
import ./swapping { can_stand_for, can_swap }

// The panels on one sheet, as positions in the piece's panels. The sheet describes the first.
pub type Batch = List<Size>

// Each of the first `count` panels is in exactly one batch, once, and nothing else is. The batches
// and their panels are in the order drawn.
pub spec fn lists_each_once(batches: [Batch], count: Size) -> Bool {
  (every panel in 0..count { batches.count(batch => names(batch, panel)) == 1 })
    and (every batch in batches { is_in_order(batch, count) })
    and every at in 1..batches.size { batches[at - 1][0] < batches[at][0] }
}

spec fn names(batch: Batch, panel: Int) -> Bool {
  any each in batch { each == panel }
}

spec fn is_in_order(batch: Batch, count: Size) -> Bool {
  batch.size > 0
    and (every panel in batch { panel < count })
    and every at in 1..batch.size { batch[at - 1] < batch[at] }
}

// A copy of each batch's first panel can take the place of any of the others.
pub spec fn are_interchangeable(plan: Plan, batches: [Batch]) -> Bool {
  every batch in batches {
    every at in 1..batch.size { can_stand_for(plan, batch[0], batch[at]) }
  }
}

// Two panels have the same blank, and cuts that match one for one from some corner of each.
spec fn are_alike(plan: Plan, panel: Int, other: Int) -> Bool {
  any likeness: Likeness {
    is_like(plan, panel, likeness) and is_like(plan, other, likeness)
  }
}

spec fn is_like(plan: Plan, index: Int, likeness: Likeness) -> Bool {
  opaque
  panel = plan.piece.panels.get(index) else return false
  part = plan.parts.get(index) else return false
  likeness.describes(panel, part)
}

pub fn one_each(plan: Plan) -> List<Batch> {
  claim lists_each_once(result, plan.parts.size) and every batch in result { batch.size == 1 }

  List.filled_by(plan.parts.size, panel => [panel])
}

pub fn like_panels(plan: Plan) -> List<Batch> {
  claim lists_each_once(result, plan.parts.size) and are_interchangeable(plan, result)
  claim every batch in result {
    every panel in batch { are_alike(plan, batch[0], panel) }
  }

  var batches = List<Batch>()

  // Mirror images have one likeness, but one hand's sheet can't make the other. So a likeness may
  // have a batch for each hand.
  var hands = Map<Likeness, List<Size>>()
  for panel, part in plan.parts {
    invariant lists_each_once(batches, panel)

    // A panel only joins a batch whose first can stand for it, and a first never changes.
    invariant are_interchangeable(plan, batches)
    invariant every batch in batches {
      every each in batch { are_alike(plan, batch[0], each) }
    }

    invariant every likeness, listed in hands {
      every batch in listed {
        batch < batches.size and is_like(plan, batches[batch][0], likeness)
      }
    }

    edit known = hands.get_or_insert(Likeness(plan.piece.panels[panel], part), [])
    if known.first_where(batch => can_swap(plan, batches[batch][0], panel)) is some(batch) {
      prove can_stand_for(plan, batches[batch][0], panel)
      batches[batch].push(panel)
    } else {
      known.push(batches.size)
      batches.push([panel])
    }
  }

  batches
}
