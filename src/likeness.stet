// What like panels have in common, whichever corner their sheets are measured from.
import ./geometry { Axis, Block, Side, inset, length, third_axis }
import ./machining { Cut, Part }
import ./piece { Panel }

pub data Likeness { material: Text, size: [Int; 3], cuts: List<Measured> }

// The three sides that meet at a corner of a blank, which X, Y and Z are measured from.
data Corner { end: Side, edge: Side, face: Side }

pub data Measured { x: (Int, Int), y: (Int, Int), z: (Int, Int), size: [Int; 3], kind: Text }

Measured is Ordered

// It has the panel's blank, and its cuts in some order, all measured from one corner.
pub spec fn Likeness.describes(self, panel: Panel, part: Part) -> Bool {
  across = third_axis(panel.grain, panel.thin_axis)
  @material == panel.material
    and @size[0] == length(part.blank, panel.grain)
    and @size[1] == length(part.blank, across)
    and @size[2] == length(part.blank, panel.thin_axis)
    and any corner: Corner {
      (corner.end.axis, corner.edge.axis, corner.face.axis)
          == (panel.grain, across, panel.thin_axis)
        and are_measured(@cuts, part, corner)
    }
}

spec fn are_measured(cuts: [Measured], part: Part, corner: Corner) -> Bool {
  any in_order: List<Measured> {
    is_permutation(cuts, in_order)
      and in_order.size == part.cuts.size
      and every at, cut in part.cuts { in_order[at].describes(cut, part.blank, corner) }
  }
}

spec fn Measured.describes(self, cut: Cut, blank: Block, corner: Corner) -> Bool {
  @kind == cut.name
    and (every axis: Axis {
      axis == cut.width_axis or axis == cut.face.axis or @size[0] == length(cut.block, axis)
    })
    and @size[1] == length(cut.block, cut.width_axis)
    and @size[2] == length(cut.block, cut.face.axis)
    and locates(@x, cut.block, blank, corner.end)
    and locates(@y, cut.block, blank, corner.edge)
    and locates(@z, cut.block, blank, corner.face)
}

spec fn locates(ends: (Int, Int), cut: Block, blank: Block, side: Side) -> Bool {
  ends.0 == inset(cut, blank, side) and ends.1 - ends.0 == length(cut, side.axis)
}

// Of the eight corners, it takes the one whose cuts sort first, so like panels agree on one.
pub fn Likeness.new(panel: Panel, part: Part) -> Likeness {
  claim result.describes(panel, part)

  across = third_axis(panel.grain, panel.thin_axis)
  choices = corners(panel.grain, across, panel.thin_axis).map(corner => cuts_from(corner, part))
  Likeness {
    material: panel.material,
    size: part.blank.sizes(panel.grain, across, panel.thin_axis),
    cuts: choices.min() else panic("a blank has corners"),
  }
}

fn corners(grain: Axis, across: Axis, thin: Axis) -> List<Corner> {
  List.filled_by(8, n => {
    Corner { end: grain.side(n >= 4), edge: across.side(n % 4 >= 2), face: thin.side(n % 2 == 1) }
  })
}

fn cuts_from(corner: Corner, part: Part) -> List<Measured> {
  claim are_measured(result, part, corner)

  part.cuts.map(cut => measure(cut, part.blank, corner)).sorted()
}

fn measure(cut: Cut, blank: Block, corner: Corner) -> Measured {
  claim result.describes(cut, blank, corner)

  Measured {
    x: distances(cut.block, blank, corner.end),
    y: distances(cut.block, blank, corner.edge),
    z: distances(cut.block, blank, corner.face),
    size: cut.size(),
    kind: cut.name,
  }
}

// Returns how far from one side of its blank a cut begins and ends.
fn distances(cut: Block, blank: Block, side: Side) -> (Int, Int) {
  claim locates(result, cut, blank, side)

  span = cut.along(side.axis).moved(-blank.at(side))
  if side.is_high { (-span.high, -span.low) } else { (span.low, span.high) }
}
