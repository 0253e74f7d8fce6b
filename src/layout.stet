// How a panel lies on the bench, and so how positions in the piece become positions on its sheet.
import ./geometry { Axis, Block, Side, inset }
import ./rotation { Rotation }

// On a sheet, x runs along the grain, y across it and z up to face A, all from the blank's corner.
pub type Layout { pub readonly turn: Rotation, pub readonly blank: Block }

pub fn Layout.new(blank: Block, grain: Axis, face_a: Side) -> Layout {
  require grain != face_a.axis
  claim result.blank == blank
  claim result.turn.axis(grain) == :x and result.turn.side(face_a) == :top

  Layout { turn: Rotation(grain.side(true), face_a), blank }
}

pub fn Layout.on_sheet(self, block: Block) -> Block {
  // On its sheet, a cut is as large as in the piece, and as far from each side of the blank.
  claim every side: Side {
    result.along(@turn.side(side).axis).size() == block.along(side.axis).size()
  }

  claim every side: Side {
    if not @turn.side(side).is_high { result.at(@turn.side(side)) == inset(block, @blank, side) }
  }

  (turned, origin) = (@turn.block(block), @turn.block(@blank))
  Block {
    x: turned.x.moved(-origin.x.low),
    y: turned.y.moved(-origin.y.low),
    z: turned.z.moved(-origin.z.low),
  }
}
