// What a plan promises about the piece that it was made for. Only claims use these.
import ./geometry { Axis, Side }
import ./machining { Part, Tongue }
import ./piece { Joint, Panel, Piece }
import ./rotation { inset }

// An edge of the guest lies on a side of the host, and they share more than a corner.
pub spec fn is_against(guest: Panel, edge: Side, host: Panel) -> Bool {
  edge.axis != guest.thin_axis
    and guest.drawn.at(edge) == host.drawn.at(edge.opposite())
    and every axis: Axis {
      axis == edge.axis or guest.drawn.along(axis).overlaps(host.drawn.along(axis))
    }
}

// How long a joint's tongue should be.
pub spec fn reach(joint: Joint, edge: Side, host: Panel) -> Int {
  joint.depth?.steps else (host.drawn.along(edge.axis).high - host.drawn.along(edge.axis).low)
}

// A joint asks for this tongue on this panel, and the blank is longer by just that much.
pub spec fn is_asked_for(piece: Piece, panel: Int, part: Part, tongue: Tongue) -> Bool {
  joint = piece.joints.get(tongue.joint) else return false
  guest = piece.panels.get(panel) else return false
  host = piece.panels.get(joint.host) else return false
  joint.guest == panel
    and is_against(guest, tongue.edge, host)
    and tongue.length.steps == reach(joint, tongue.edge, host)
    and inset(guest.drawn, part.blank, tongue.edge) == tongue.length.steps
    and inset(guest.drawn, part.body, tongue.edge)
      == (if joint.kind == :tenon { 0 } else { tongue.length.steps })
    and (joint.kind != :tenon
      or every other in part.tongues { other.edge != tongue.edge or other.joint == tongue.joint })
}

// Each blank is its panel as drawn, with its tongues and nothing more.
pub spec fn has_right_blanks(piece: Piece, parts: [Part]) -> Bool {
  parts.size == piece.panels.size and every panel, part in parts {
    (every tongue in part.tongues { is_asked_for(piece, panel, part, tongue) })
      and every side: Side {
        (any tongue in part.tongues { tongue.edge == side })
          or (inset(piece.panels[panel].drawn, part.blank, side) == 0
            and inset(piece.panels[panel].drawn, part.body, side) == 0)
      }
  }
}

pub spec fn has_tongue(piece: Piece, parts: [Part], index: Int) -> Bool {
  joint = piece.joints.get(index) else return false
  part = parts.get(joint.guest) else return false
  any tongue in part.tongues { tongue.joint == index }
}
