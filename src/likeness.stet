// What like panels have in common, whichever corner their sheets are measured from.
import ./geometry { Axis, Block, Side, third_axis }
import ./machining { Cut, Part }
import ./piece { Panel }

pub data Likeness { material: Text, size: [Int; 3], cuts: List<Measured> }

// The three sides that meet at a corner of a blank, which X, Y and Z are measured from.
data Corner { end: Side, edge: Side, face: Side }

pub data Measured { x: (Int, Int), y: (Int, Int), z: (Int, Int), size: [Int; 3], kind: Text }

Measured is Ordered

// Of the eight corners, it takes the one whose cuts sort first, so like panels agree on one.
pub fn Likeness.new(panel: Panel, part: Part) -> Likeness {
  across = third_axis(panel.grain, panel.thin_axis)
  choices = corners(panel.grain, across, panel.thin_axis).map(corner => {
    part.cuts.map(cut => measure(cut, part.blank, corner)).sorted()
  })

  Likeness {
    material: panel.material,
    size: part.blank.sizes(panel.grain, across, panel.thin_axis),
    cuts: choices.min() else panic("a blank has corners"),
  }
}

fn corners(grain: Axis, across: Axis, thin: Axis) -> List<Corner> {
  List.filled_by(8, n => {
    Corner { end: grain.side(n >= 4), edge: across.side(n % 4 >= 2), face: thin.side(n % 2 == 1) }
  })
}

fn measure(cut: Cut, blank: Block, corner: Corner) -> Measured {
  Measured {
    x: distances(cut.block, blank, corner.end),
    y: distances(cut.block, blank, corner.edge),
    z: distances(cut.block, blank, corner.face),
    size: cut.size(),
    kind: cut.name,
  }
}

// Returns how far from one side of its blank a cut begins and ends.
fn distances(cut: Block, blank: Block, side: Side) -> (Int, Int) {
  span = cut.along(side.axis).moved(-blank.at(side))
  if side.is_high { (-span.high, -span.low) } else { (span.low, span.high) }
}
