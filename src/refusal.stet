// The reasons why a piece can't be made as drawn, and the words for each. causes.stet has the lines
// that each one shows.
import ./causes
import ./fit { Fit, Kind, Misfit }
import ./geometry { Axis, Block, Side }
import ./machining { Cut, Plan, Tongue }
import ./piece { Joint }
import ./problem { Problem }
import ./tenon { Flaw }

// Why a joint is refused. `lengthwise` is the axis that runs along the guest's edge.
pub type Refusal =
  // The guest isn't drawn with an edge against its host.
  | gap(axis: Axis, size: Int)
  | overlap(axis: Axis, size: Int)
  | only_at_corner
  | face_against_host
  // The joint names a side that makes no sense for that edge.
  | flush_with_edge
  | notch_off_end(lengthwise: Axis)
  // It clashes with a tongue that the guest already has.
  | joined_twice(earlier: Tongue)
  | different_tongue(earlier: Tongue)
  | different_shape(earlier: Tongue, axes: List<Axis>)
  // Its tongue or its tenon can't be cut, or would be no use.
  | tongue_too_thick
  | notched_away(lengthwise: Axis)
  | notch_at_tongue(other: Tongue)
  | bad_tenon(flaw: Flaw, lengthwise: Axis)
  | misses_host(axis: Axis)
  // Its socket can't be cut.
  | opens_on_tongue(other: Tongue)
  | bad_socket(fit: Fit, misfit: Misfit)
  // It fits by itself, but other cuts spoil it.
  | meets_socket(other: Cut)
  | tenon_is_cut(other: Cut)
  | no_bearing(side: Side, culprits: List<Cut>)
  | no_seat(culprits: List<Cut>)
  // Its cut is the last to touch `smallest`, which bounds one of the pieces that a panel falls
  // into.
  | in_pieces(panel: Size, count: Size, smallest: Block)

// Two panels need the same wood. `shared` is where their blanks overlap, and `in_the_way` is what
// their cuts leave of that, as `remains_cut_by_cut` divides it.
pub data Collision { first: Size, second: Size, shared: Block, in_the_way: List<Block> }

pub fn refuse(plan: Plan, joint: Joint, refusal: Refusal) -> Problem {
  Problem {
    line: joint.line,
    message: message(plan, joint, refusal),
    causes: causes.of_refusal(plan, joint, refusal),
  }
}

pub fn refuse_collision(plan: Plan, collision: Collision) -> Problem {
  names = "{panel_name(plan, collision.first)} and {panel_name(plan, collision.second)}"
  Problem {
    line: causes.line_of_collision(plan, collision),
    message: "{names} run into each other, within {place_text(plan, collision.shared)}",
    causes: causes.of_collision(plan, collision),
  }
}

fn message(plan: Plan, joint: Joint, refusal: Refusal) -> Text {
  (guest, host) = (panel_name(plan, joint.guest), panel_name(plan, joint.host))
  (tongue, socket) = ("the {joint.kind.tongue_name} on {guest}", socket_name(plan, joint))
  unit = plan.piece.unit
  match refusal {
    :gap(axis, size) => {
      "{guest} doesn't reach {host}: there's a gap of {unit.text(size)} along {axis.name}"
    }
    :overlap(axis, size) => {
      "{guest} runs into {host} by {unit.text(size)} along {axis.name}. Draw it without its tongue"
    }
    :only_at_corner => "{guest} only meets {host} at a corner"
    :face_against_host =>
      "{guest} has its face against {host}, but only an edge can go into a panel"

    // These two name no side, since the joint's line may be in an assembly that has been turned.
    :flush_with_edge => "`flush` has to name a face of {guest}, but names an edge"
    :notch_off_end(_) => "{tongue} can only have a `notch` at one of its two ends"

    :joined_twice(_) => "{guest} is already joined to {host}"
    :different_tongue(earlier) => {
      "the {earlier.edge.name} edge of {guest} already has a different tongue"
    }
    :different_shape(earlier, _) => {
      "the {earlier.edge.name} edge of {guest} already has a tongue of a different shape"
    }

    :tongue_too_thick | :bad_tenon(:too_thick, _) => "{tongue} is thicker than its panel"
    :notched_away(_) => "{tongue} has nothing left once its notches are cut"
    :notch_at_tongue(other) => {
      kind = plan.piece.joints[other.joint].kind.tongue_name
      "{tongue} can't have a notch at the {other.edge.name} edge, which has its own {kind}"
    }
    :bad_tenon(:too_thin | :too_narrow, _) => {
      "{tongue} has nothing left once its cheeks and shoulders are cut"
    }
    :bad_tenon(:no_shoulder, _) => "{tongue} has no shoulder to seat on. Use a dado"
    :misses_host(_) => "{tongue} misses {host}"

    :opens_on_tongue(other) => {
      "{socket} would open on the {other.edge.name} edge, which has a tongue"
    }
    :bad_socket(fit, :breaks_through(depth)) => {
      wood = fit.host.along(fit.face.axis).size()
      "{socket} would break through: it's {unit.text(depth)} deep, in {unit.text(wood)} of wood"
    }
    :bad_socket(fit, :breaks_out(edge)) => {
      "{socket} would break out at the {edge.name}{advice(fit.kind, edge.axis == fit.across)}"
    }
    :bad_socket(fit, :not_flush) => {
      ours = "{fit.across.name} {unit.span_text(fit.tongue.along(fit.across))}"
      theirs = unit.span_text(fit.host.along(fit.across))
      "{socket} has to lie along an edge, but {ours} isn't flush with either end of {theirs}"
    }

    :meets_socket(other) => {
      "{socket} would break through into {socket_name(plan, plan.piece.joints[other.joint])}"
    }
    :tenon_is_cut(other) => {
      "{socket_name(plan, plan.piece.joints[other.joint])} would cut into the tenon for {host}"
    }
    :no_bearing(side, _) => {
      "{socket} would be loose, since other cuts leave it nothing to bear on at the {side.name}"
    }
    :no_seat(_) => {
      "{socket} would be loose, since the cuts leave the tenon's shoulders nothing to seat on"
    }
    :in_pieces(panel, count, smallest) => {
      (name, place) = (panel_name(plan, panel), place_text(plan, smallest))
      "the cuts would leave {name} in {count} pieces, one of them within {place}"
    }
  }
}

// What to do about a socket that breaks out beside its tongue, or else at one of its ends.
table advice(kind: Kind, is_beside: Bool) -> Str {
  :dado            | true  => ". Use a rabbet along an edge"
  :dado or :rabbet | false => ". Add `through` if it may"
  :tenon           | false => ". Give the tenon a larger shoulder"
  _                | true  => ""
}

fn panel_name(plan: Plan, panel: Size) -> Text { "`{plan.piece.panels[panel].name}`" }

// Names a joint's socket, as in "the dado for `shelf` in `left`".
fn socket_name(plan: Plan, joint: Joint) -> Text {
  (guest, host) = (panel_name(plan, joint.guest), panel_name(plan, joint.host))
  "the {joint.kind.socket_name} for {guest} in {host}"
}

fn place_text(plan: Plan, block: Block) -> Text {
  Axis.all.map(axis => "{axis.name} {plan.piece.unit.span_text(block.along(axis))}").join(" ")
}
