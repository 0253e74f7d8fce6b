// Decides which panels share a sheet.
import ./likeness { Likeness }
import ./machining { Plan }
import ./swapping { can_swap }

// The panels on one sheet, as positions in the piece's panels. The sheet describes the first.
pub type Batch = List<Size>

pub fn one_each(plan: Plan) -> List<Batch> { List.filled_by(plan.parts.size, panel => [panel]) }

pub fn like_panels(plan: Plan) -> List<Batch> {
  var batches = List<Batch>()

  // Mirror images have one likeness, but one hand's sheet can't make the other. So a likeness may
  // have a batch for each hand.
  var hands = Map<Likeness, List<Size>>()
  for panel, part in plan.parts {
    edit known = hands.get_or_insert(Likeness(plan.piece.panels[panel], part), [])
    if known.first_where(batch => can_swap(plan, batches[batch][0], panel)) is some(batch) {
      batches[batch].push(panel)
    } else {
      known.push(batches.size)
      batches.push([panel])
    }
  }

  batches
}
