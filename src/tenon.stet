// A tenon's shape, and the waste that's cut away to leave it.
import ./carving { Speck, holds }
import ./fit { Fit }
import ./geometry { Axis, Block, Side, Span, third_axis }

const nothing_left = "has nothing left once its cheeks and shoulders are cut"

pub table Flaw | message: Str {
  too_thick    | "is thicker than its panel"
  too_thin     | nothing_left
  too_narrow   | nothing_left
  no_shoulder  | "has no shoulder to seat on. Use a dado"
}

// Centers a tenon in `stock`, which is the wood that's added to the panel's edge for it. Unless
// they're given, it's a third as thick as the panel, and each shoulder is as much again.
pub fn shape(stock: Block, edge: Side, across: Axis, thickness: Int?, shoulder: Int?) -> Block
    fails Flaw {
  require edge.axis != across

  lengthwise = third_axis(edge.axis, across)
  (panel, width) = (stock.along(across), stock.along(lengthwise))
  kept = thickness else panel.size() / 3
  set_in = shoulder else kept
  if kept > panel.size() { fail Flaw.too_thick }
  if kept <= 0 { fail Flaw.too_thin }
  if 2 * set_in >= width.size() { fail Flaw.too_narrow }
  if kept == panel.size() and set_in == 0 { fail Flaw.no_shoulder }

  low = panel.low + (panel.size() - kept) / 2
  stock
    .spanning(across, Span { low, high: low + kept })
    .spanning(lengthwise, Span { low: width.low + set_in, high: width.high - set_in })
}

// Returns what to cut from each side of the blank, cheeks first.
pub fn waste(fit: Fit, blank: Block) -> List<(Side, Block)> {
  // Cutting the waste from the end of the blank leaves exactly the tenon.
  claim every speck: Speck {
    if holds(blank.spanning(fit.face.axis, fit.tongue.along(fit.face.axis)), speck) {
      (any cut in result { holds(cut.1, speck) }) == not holds(fit.tongue, speck)
    }
  }

  end = blank.spanning(fit.face.axis, fit.tongue.along(fit.face.axis))
  var cuts = List<(Side, Block)>()
  for axis in [fit.across, fit.lengthwise()] {
    (whole, kept) = (end.along(axis), fit.tongue.along(axis))
    if whole.low < kept.low {
      cuts.push((axis.side(false), end.spanning(axis, Span { low: whole.low, high: kept.low })))
    }

    if kept.high < whole.high {
      cuts.push((axis.side(true), end.spanning(axis, Span { low: kept.high, high: whole.high })))
    }
  }

  cuts
}
