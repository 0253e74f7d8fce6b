// A piece as it stands assembled, with each dimension worked out. Lengths are in the unit's steps.
import ./fit { Kind }
import ./geometry { Axis, Block, Side, Span, inset, length }
import ./lines { Lines }
import ./rotation { Rotation }
import ./units { Unit }

pub data Piece { unit: Unit, panels: List<Panel> = [], joints: List<Joint> = [] }

pub data Length { steps: Int, sources: Lines }

// Where something lies along one axis, and the lines that decide that.
pub data Position { span: Span, sources: Lines }

// The space that a panel or a placed assembly takes up, and the lines that decide it on each axis.
pub data Extent { block: Block, sources: [Lines; 3] }

// There has to be a position for each axis.
pub fn Extent.new(positions: Map<Axis, Position>) -> Extent {
  (some(x), some(y), some(z)) =
    (positions.get(:x), positions.get(:y), positions.get(:z)) else panic("an axis has no position")
  Extent {
    block: Block { x: x.span, y: y.span, z: z.span },
    sources: [x.sources, y.sources, z.sources],
  }
}

pub fn Extent.lines_along(self, axis: Axis) -> Lines { @sources[Int(axis)] }

fn Extent.turned(self, turn: Rotation) -> Extent {
  sources = [@lines_along(turn.x.axis), @lines_along(turn.y.axis), @lines_along(turn.z.axis)]
  Extent { block: turn.block(@block), sources }
}

pub data Panel {
  name: Text,
  material: Text,
  drawn: Extent,  // the part that shows, without any tongues
  thin_axis: Axis,
  grain: Axis,
  trail: List<Int>,  // the `place` lines that it came through, outermost first, and then its own
  material_lines: Lines,  // those that give its thickness, wherever it lies
} where grain != thin_axis and drawn.block.is_solid()

pub fn Panel.turned(self, turn: Rotation) -> Panel {
  claim is_same_wood(self, turn, result) and result.drawn.block == turn.block(@drawn.block)

  Panel {
    ..self,
    drawn: @drawn.turned(turn),
    thin_axis: turn.axis(@thin_axis),
    grain: turn.axis(@grain),
  }
}

// It's the same stock in the same size, and its thickness and its grain have turned with it.
pub spec fn is_same_wood(before: Panel, turn: Rotation, after: Panel) -> Bool {
  after.material == before.material and every side: Side {
    length(after.drawn.block, turn.side(side).axis) == length(before.drawn.block, side.axis)
      and (after.thin_axis == turn.side(side).axis) == (before.thin_axis == side.axis)
      and (after.grain == turn.side(side).axis) == (before.grain == side.axis)
  }
}

// The panels have moved as one body, so each is where it was as seen from the first.
pub spec fn have_moved_together(before: [Panel], turn: Rotation, after: [Panel]) -> Bool {
  after.size == before.size and every index, panel in before {
    is_same_wood(panel, turn, after[index]) and every side: Side {
      inset(after[index].drawn.block, after[0].drawn.block, turn.side(side))
        == inset(panel.drawn.block, before[0].drawn.block, side)
    }
  }
}

// A panel has slid, without turning, as far as it is from one block to another.
pub spec fn has_slid(before: Panel, from: Block, to: Block, after: Panel) -> Bool {
  after.material == before.material
    and after.thin_axis == before.thin_axis
    and after.grain == before.grain
    and every side: Side {
      after.drawn.block.at(side) - before.drawn.block.at(side)
        == to.along(side.axis).low - from.along(side.axis).low
    }
}

// `guest` and `host` are positions in the piece's panels.
pub data Joint {
  kind: Kind,
  guest: Size,
  host: Size,
  depth: Length?,  // how far the tongue goes into the host, or none for a through tenon
  thickness: Length?,  // of the tongue or the tenon, if the drawing gives it
  shoulder: Length?,  // of a tenon, likewise
  flush: Side?,  // the guest's face that its tongue is level with, if it isn't centered
  notches: Map<Side, Length>,  // how far the tongue is set back from the guest's sides
  is_through: Bool,
  clearance: Length,
  line: Int,
}
  where (depth is none) == (kind == :tenon and is_through)
    and (depth?.steps else 1) > 0
    and (thickness?.steps else 1) > 0
    and (shoulder?.steps else 0) >= 0

pub fn Joint.turned(self, turn: Rotation) -> Joint {
  claim is_carried(self, 0, turn, result)

  var notches = Map<Side, Length>()
  for side, notch in @notches {
    invariant every each: Side {
      identical(
        notches.get(turn.side(each)),
        if _rest.has(each) { none } else { @notches.get(each) },
      )
    }

    notches[turn.side(side)] = notch
  }

  Joint { ..self, flush: @flush.map(side => turn.side(side)), notches }
}

// Returns this joint as it is once `offset` other panels have been put before its own.
pub fn Joint.renumbered(self, offset: Size) -> Joint {
  Joint { ..self, guest: @guest + offset, host: @host + offset }
}

// `whole` is `outer` and then `inner`, whose joints still join the same panels in the same way.
pub spec fn has_placed(whole: Piece, outer: Piece, inner: Piece, turn: Rotation) -> Bool {
  (panels, joints) = (outer.panels.size, outer.joints.size)
  whole.panels.size == panels + inner.panels.size
    and whole.joints.size == joints + inner.joints.size
    and identical(whole.panels[..panels], outer.panels[..])
    and identical(whole.joints[..joints], outer.joints[..])
    and have_moved_together(inner.panels, turn, whole.panels[panels..])
    and every index, joint in inner.joints {
      is_carried(joint, panels, turn, whole.joints[joints + index])
    }
}

// It joins the same panels with the same settings, and the sides that it names have turned.
pub spec fn is_carried(before: Joint, offset: Int, turn: Rotation, after: Joint) -> Bool {
  after.guest == before.guest + offset
    and after.host == before.host + offset
    and identical(
      Joint {
        ..after,
        guest: before.guest,
        host: before.host,
        flush: before.flush,
        notches: before.notches,
      },
      before,
    )
    and every side: Side {
      (after.flush == turn.side(side)) == (before.flush == side)
        and identical(after.notches.get(turn.side(side)), before.notches.get(side))
    }
}
