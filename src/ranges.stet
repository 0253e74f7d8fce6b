// Works out where a range lies, and checks the bare names in it.
import ./expression { Expression }
import ./geometry { Axis, Block, Side, Span }
import ./piece { Extent, Length, Position }
import ./scope { Scope }
import ./syntax { Range }

// One end of a range, and the side that a bare name stands for there.
type End { expression: read Expression, bare_side: Side }

// Returns the ends that a range gives, in order. A bare name stands for its high side in a range's
// start and for its low side in the end, so that `a..b` is the space between them.
fn ends(range: Range, axis: Axis) -> List<End> {
  var ends = List<End>()
  if range is :between(start, _) | :from(start) {
    ends.push(End { expression: start, bare_side: axis.side(true) })
  }

  if range is :between(_, end) | :up_to(end) {
    ends.push(End { expression: end, bare_side: axis.side(false) })
  }

  ends
}

// A range that's open at an end is given the length `size`.
pub fn position(scope: Scope, axis: Axis, range: Range, size: Length) -> Position {
  claim if succeeds and range is not :between(_, _) {
    result.span.high - result.span.low == size.steps
  }

  given = ends(range, axis).map(end => scope.length(end.expression, end.bare_side))
  at = given[0].steps
  (span, other) = match range {
    :between(_, _) => (Span { low: at, high: given[1].steps }, given[1].sources)
    :from(_) => (Span { low: at, high: at + size.steps }, size.sources)
    :up_to(_) => (Span { low: at - size.steps, high: at }, size.sources)
  }

  (sources, unit) = (given[0].sources.union(other), scope.unit)
  if not unit.is_in_range(span.low) or not unit.is_in_range(span.high) {
    fail scope.out_of_range(sources)
  }

  if span.size() <= 0 {
    fail scope.problem("the range `{axis.name} {unit.span_text(span)}` is empty", sources)
  }

  Position { span, sources }
}

// Refuses the first bare name whose side faces away from the whole of its range.
pub fn check_bare_names(scope: Scope, ranges: Map<Axis, Range>, drawn: Extent) {
  claim succeeds == avoids_far_sides(scope, ranges, drawn.block)

  for axis, range in ranges {
    for end in ends(range, axis) { check_end(scope, end, drawn) }
  }
}

fn check_end(scope: Scope, end: End, drawn: Extent) {
  claim succeeds == looks_toward(scope, end.expression, end.bare_side, drawn.block)

  side = end.bare_side
  span = drawn.block.along(side.axis)
  for term in end.expression {
    :name(name) = term else continue
    named = (scope.block_of(name) else continue).along(side.axis)
    is_behind = if side.is_high { span.high <= named.low } else { span.low >= named.high }
    if not is_behind { continue }

    range = "{side.axis.name} {scope.unit.span_text(span)}"
    message = "a bare `{name}` is its side that faces away from the range `{range}`. Name the side, as in `{side.opposite().name}({name})`"
    fail scope.problem(message, drawn.lines_along(side.axis))
  }
}

// No bare name stands for the far side of something that its range lies wholly outside of.
pub spec fn avoids_far_sides(scope: Scope, ranges: Map<Axis, Range>, drawn: Block) -> Bool {
  every axis, range in ranges {
    match range {
      :between(start, end) => {
        looks_toward(scope, start, axis.side(true), drawn)
          and looks_toward(scope, end, axis.side(false), drawn)
      }
      :from(start) => looks_toward(scope, start, axis.side(true), drawn)
      :up_to(end) => looks_toward(scope, end, axis.side(false), drawn)
    }
  }
}

// From behind each thing that an expression names, some of `drawn` lies the way that `side` looks.
spec fn looks_toward(scope: Scope, expression: Expression, side: Side, drawn: Block) -> Bool {
  every term in expression {
    if term is :name(name) and scope.block_of(name) is some(named) {
      if side.is_high {
        drawn.at(side) > named.at(side.opposite())
      } else {
        drawn.at(side) < named.at(side.opposite())
      }
    }
  }
}
