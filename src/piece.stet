// A piece as it stands assembled, with each dimension worked out. Lengths are in the unit's steps.
import ./fit { Kind }
import ./geometry { Axis, Block }
import ./lines { Lines }
import ./rotation { Rotation }
import ./units { Unit }

pub data Piece { unit: Unit, panels: List<Panel> = [], joints: List<Joint> = [] }

pub data Length { steps: Int, sources: Lines }

pub data Panel {
  name: Text,
  material: Text,
  drawn: Block,  // the part that shows, without any tongues
  thin_axis: Axis,
  grain: Axis,
  trail: List<Int>,  // the `place` lines that it came through, outermost first, and then its own
  sources: Map<Axis, Lines>,  // the lines that decide where it lies along each axis
  material_lines: Lines,  // those that give its thickness, wherever it lies
} where grain != thin_axis and drawn.is_solid()

pub fn Panel.turned(self, turn: Rotation) -> Panel {
  Panel {
    ..self,
    drawn: turn.block(@drawn),
    thin_axis: turn.axis(@thin_axis),
    grain: turn.axis(@grain),
    sources: Map.of(Axis.all, axis => (turn.axis(axis), @lines_along(axis))),
  }
}

pub fn Panel.lines_along(self, axis: Axis) -> Lines {
  @sources.get(axis) else panic("a panel has sources for each axis")
}

// `guest` and `host` are positions in the piece's panels.
pub data Joint {
  kind: Kind,
  guest: Size,
  host: Size,
  depth: Length?,      // how far the tongue goes into the host, or none for a through tenon
  thickness: Length?,  // of a tenon, if the drawing gives it
  shoulder: Length?,   // likewise
  is_through: Bool,
  clearance: Length,
  line: Int,
}
  where (depth is none) == (kind == :tenon and is_through)
    and (depth?.steps else 1) > 0
    and (shoulder?.steps else 0) >= 0
