// The shape of a dado's or a rabbet's tongue, and the waste that's cut away to leave it or a tenon.
import ./carving { Speck, holds }
import ./fit { Fit }
import ./geometry { Axis, Block, Side, Span, inset, is_within, length, third_axis }
import ./piece { Joint }
import ./promises { is_thinned, is_waste, lies_in_end, notch }

// Returns what a dado or a rabbet keeps of `stock`, whose thickness is along `across`. If the
// notches leave nothing, that's no real block.
pub fn trimmed(stock: Block, edge: Side, across: Axis, joint: Joint) -> Block {
  require edge.axis != across
  spec asked = joint.thickness?.steps else length(stock, across)
  claim result.along(edge.axis) == stock.along(edge.axis) and length(result, across) == asked
  claim if asked <= length(stock, across) {
    is_thinned(result.along(across), stock.along(across), asked, joint.flush)
      and is_within(result, stock)
  }

  claim every side: Side {
    side.axis == across
      or side.axis == edge.axis
      or inset(result, stock, side) == notch(joint, side)
  }

  lengthwise = third_axis(edge.axis, across)
  (panel, width) = (stock.along(across), stock.along(lengthwise))
  low = width.low + set_back(joint, lengthwise.side(false))
  high = width.high - set_back(joint, lengthwise.side(true))
  stock
    .spanning(across, thinned(panel, joint.thickness?.steps else panel.size(), joint.flush))
    .spanning(lengthwise, Span { low, high })
}

fn set_back(joint: Joint, end: Side) -> Size { joint.notches.get(end)?.steps else 0 }

// Places a tongue or a tenon in its panel's thickness.
pub fn thinned(panel: Span, thickness: Int, flush: Side?) -> Span {
  low = match flush {
    none => panel.low + (panel.size() - thickness) / 2  // The high cheek gets an odd step.
    some(face) => if face.is_high { panel.high - thickness } else { panel.low }
  }

  Span { low, high: low + thickness }
}

// Returns what to cut from each side of the blank, cheeks first. `body` is the blank without its
// tenons. A tongue needs no notch to stop there, since the tenon's shoulder takes that corner.
pub fn waste(fit: Fit, blank: Block, body: Block) -> List<(Side, Block)> {
  // It cuts all of the waste, and nothing from the tongue or the rest of the panel.
  claim if lies_in_end(fit, blank, body) {
    every speck: Speck {
      (any cut in result { holds(cut.1, speck) }) == is_waste(fit, blank, body, speck)
    }
  }

  claim if lies_in_end(fit, blank, body) {
    every cut in result {
      is_within(cut.1, blank) and cut.1.along(fit.face.axis) == fit.tongue.along(fit.face.axis)
    }
  }

  waste_along(fit.across, fit, blank)
    + waste_along(fit.lengthwise(), fit, if fit.kind == :tenon { blank } else { body })
}

// Returns the wood in the end of `stock` that lies on either side of a tongue, along one axis.
fn waste_along(axis: Axis, fit: Fit, stock: Block) -> List<(Side, Block)> {
  end = stock.spanning(fit.face.axis, fit.tongue.along(fit.face.axis))
  (whole, kept) = (end.along(axis), fit.tongue.along(axis))
  var cuts = List<(Side, Block)>()
  if whole.low < kept.low {
    cuts.push((axis.side(false), end.spanning(axis, Span { low: whole.low, high: kept.low })))
  }

  if kept.high < whole.high {
    cuts.push((axis.side(true), end.spanning(axis, Span { low: kept.high, high: whole.high })))
  }

  cuts
}
