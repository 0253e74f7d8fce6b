// A tenon's shape.
import ./geometry { Axis, Block, Side, Span, inset, is_within, third_axis }
import ./promises { is_thinned }
import ./trimming { thinned }

pub type Flaw = too_thick | too_thin | too_narrow | no_shoulder

// Places a tenon in `stock`, which is the wood that's added to the panel's edge for it. Unless
// they're given, it's a third as thick as the panel, and each shoulder is as much again.
pub fn shape(
  stock: Block,
  edge: Side,
  across: Axis,
  thickness: Int?,
  shoulder: Int?,
  flush: Side?,
) -> Block fails Flaw {
  require edge.axis != across
  spec wood = stock.along(across).size()
  spec asked = thickness else wood / 3
  spec margin = shoulder else asked

  // It's as long as the stock and as thick as was asked, centered or flush, with equal shoulders.
  claim if succeeds {
    result.along(edge.axis) == stock.along(edge.axis)
      and is_thinned(result.along(across), stock.along(across), asked, flush)
  }

  claim if succeeds {
    every side: Side {
      if side.axis != across and side.axis != edge.axis { inset(result, stock, side) == margin }
    }
  }

  // It needs no wood that isn't there, and has some of its own and something to seat on.
  claim if succeeds and margin >= 0 and stock.is_solid() {
    result.is_solid() and is_within(result, stock) and result != stock
  }

  // Only a tenon that can't be cut is refused.
  claim succeeds
    == (0 < asked <= wood
      and 2 * margin < stock.along(third_axis(edge.axis, across)).size()
      and (asked < wood or margin != 0))

  lengthwise = third_axis(edge.axis, across)
  (panel, width) = (stock.along(across), stock.along(lengthwise))
  kept = thickness else panel.size() / 3
  set_in = shoulder else kept
  if kept > panel.size() { fail Flaw.too_thick }
  if kept <= 0 { fail Flaw.too_thin }
  if 2 * set_in >= width.size() { fail Flaw.too_narrow }
  if kept == panel.size() and set_in == 0 { fail Flaw.no_shoulder }

  stock
    .spanning(across, thinned(panel, kept, flush))
    .spanning(lengthwise, Span { low: width.low + set_in, high: width.high - set_in })
}
