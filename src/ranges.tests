// Checks which side of a panel or a placed assembly a bare name stands for.
import ./drawing
import ./geometry { Axis, Span }
import ./test_support/helpers { complaints, piece_of }
import ./problem

// Lines 1 to 4.
const lidded = """
  material ply 18.2
  clearance 0.2
  panel side ply x 0.. y 0..300 z 0..700
  panel lid ply x side..600 y 0..300 z ..700
  """

test "a rail isn't measured from the top of the lid that it's under" {
  expect complaints("""
    {lidded}
    panel rail ply x side..600 y 20.. z lid - 100..lid
    dado rail into side depth 6
    """)
    == "5 (1 4): a bare `lid` is its side that faces away from the range `z 600..681.8`. Name the side, as in `bottom(lid)`"
}

test "a fence isn't measured from the bottom of the base that it's on" {
  expect complaints("""
    material ply 18.2
    clearance 0.2
    panel base ply x 0..600 y 0..300 z 0..
    panel fence ply x 0..600 y 0.. z base..base + 200
    """)
    == "4 (1 3): a bare `base` is its side that faces away from the range `z 18.2..200`. Name the side, as in `top(base)`"
}

test "a shelf isn't centered on the tops of two panels" {
  expect complaints("""
    material ply 18.2
    panel lo ply x 0..600 y 0..300 z 0..
    panel hi ply x 0..600 y 0..300 z ..700
    panel shelf ply x 0..600 y 0..300 z (lo + hi) / 2 - ply / 2..
    """)
    == "4 (1 2 3): a bare `hi` is its side that faces away from the range `z 350..368.2`. Name the side, as in `bottom(hi)`"
}

test "an empty range is called empty, whatever its line's names stand for" {
  expect complaints("{lidded}\npanel p ply x {each("0", "side - 100")}.. y 0..9 z lid..lid + 10")
    == "5 (1 4): the range `z 700..691.8` is empty"
}

test "a named side, or a range that overlaps the panel's own, gets its sheets" {
  sheets = drawing.to_sheets(
    """
      material ply 18.2
      clearance 0.2
      panel left ply x 0.. y 0..300 z 0..700
      panel right ply x ..600 y 0..300 z 0..700
      panel lid ply x left..right y 0..300 z ..700
      panel rail ply x left..right y 20.. z bottom(lid) - 100..lid
      panel shelf ply x left..right y 0..300 z left - 400..
      panel door ply x left - 6..right + 6 y ..left z 0..700
      dado rail, shelf into left, right depth 6
      """.lines()
  )
  expect sheets.cut_text("\n\n").1 == """
    == left ==
    Blank: 700 long (grain) x 300 wide x 18.2 thick, ply
    In the piece: X runs up, Y runs forward, face A looks right
    Cut  Kind  Face  X             Y             Z           Length  Width  Depth  For
      1  dado  A     581.7..681.9  261.7..280.1  12.2..18.2   100.2   18.4      6  rail, line 9
      2  dado  A     299.9..318.3  0..300        12.2..18.2     300   18.4      6  shelf, line 9

    == right ==
    Blank: 700 long (grain) x 300 wide x 18.2 thick, ply
    In the piece: X runs up, Y runs backward, face A looks left
    Cut  Kind  Face  X             Y           Z           Length  Width  Depth  For
      1  dado  A     581.7..681.9  19.9..38.3  12.2..18.2   100.2   18.4      6  rail, line 9
      2  dado  A     299.9..318.3  0..300      12.2..18.2     300   18.4      6  shelf, line 9

    == lid ==
    Blank: 563.6 long (grain) x 300 wide x 18.2 thick, ply
    In the piece: X runs right, Y runs backward, face A looks up
    No cuts.

    == rail ==
    Blank: 575.6 long (grain) x 100 wide x 18.2 thick, ply
    In the piece: X runs right, Y runs down, face A looks backward
    Tongue: left end, 6 long x 100 wide x 18.2 thick, into cut 1 of left, clearance 0.2
    Tongue: right end, 6 long x 100 wide x 18.2 thick, into cut 1 of right, clearance 0.2
    No cuts.

    == shelf ==
    Blank: 575.6 long (grain) x 300 wide x 18.2 thick, ply
    In the piece: X runs right, Y runs backward, face A looks up
    Tongue: left end, 6 long x 300 wide x 18.2 thick, into cut 2 of left, clearance 0.2
    Tongue: right end, 6 long x 300 wide x 18.2 thick, into cut 2 of right, clearance 0.2
    No cuts.

    == door ==
    Blank: 700 long (grain) x 575.6 wide x 18.2 thick, ply
    In the piece: X runs up, Y runs right, face A looks backward
    No cuts.

    """
}

// There are so few places that a range often just touches what it's measured from.
type Place = Int where 0 <= it <= 8

// Each is 2 long on every axis, apart from `pair`, which holds the last two.
const things: List<(Text, Span)> = [
  ("block", Span { low: 2, high: 4 }),
  ("pair", Span { low: 3, high: 7 }),
  ("pair.near", Span { low: 3, high: 5 }),
  ("pair.far.p", Span { low: 5, high: 7 }),
]

// Lines 1 to 10.
const measurable = """
  material ply 2
  assembly cube \{
    panel p ply x 0.. y 0..2 z 0..2
  }
  assembly cubes \{
    place near = cube
    place far = cube x 2.. y 2.. z 2..
  }
  panel block ply x 2.. y 2..4 z 2..4
  place pair = cubes x 3.. y 3.. z 3..
  """

// One end of a range is the sum of some sides, and of the number that takes it to its place.
type Thing = Int where 0 <= it <= 3
data Mention { thing: Thing, is_bare: Bool }
type Mentions = List<Mention> where it.size <= 2
data Drawn { one: Place, other: Place, start: Mentions, end: Mentions, is_open_above: Bool }

// A range's text, where it lies, and the sides that have to be named in it.
data Spelled { text: Text, span: Span, to_name: List<Text> = [] }

fn Spelled.add_end(edit self, axis: Axis, is_start: Bool, mentions: [Mention]) {
  var rest = if is_start { @span.low } else { @span.high }
  for mention in mentions {
    (name, whole) = things[mention.thing]
    (at, other) = if is_start { (whole.high, whole.low) } else { (whole.low, whole.high) }
    @text.add(if mention.is_bare { "{name} + " } else { "{axis.side(is_start).name}({name}) + " })
    rest -= at

    is_outside = (@span.high <= whole.low) or (whole.high <= @span.low)
    is_far = (at - @span.low).abs() > (other - @span.low).abs()
    if mention.is_bare and is_outside and is_far {
      @to_name.push("{axis.side(not is_start).name}({name})")
    }
  }

  @text.add("{rest}")
}

fn spelled(range: Drawn, axis: Axis, is_open: Bool) -> Spelled {
  low = min(range.one, range.other)
  high = if is_open { low + 2 } else { max(range.one, range.other) + 1 }
  var result = Spelled { text: "{axis.name} ", span: Span { low, high } }
  if not is_open or range.is_open_above { result.add_end(axis, true, range.start) }
  result.text.add("..")
  if not is_open or not range.is_open_above { result.add_end(axis, false, range.end) }
  result
}

test "a line is refused for its first name that's a far side, or else lies where it says" (
  ranges: [Drawn; 3],
  first: Axis,
  thin: Axis,
) {
  is_placed = each(false, true)
  axes = [0, 1, 2].map(at => Axis.all[(Int(first) + at) % 3])
  written = axes.map(axis => spelled(ranges[Int(axis)], axis, is_placed or axis == thin))
  statement = if is_placed { "place new = cube" } else { "panel new ply" }
  text = "{measurable}\n{statement} {written.map(range => range.text).join(" ")}"
  offer = written.flat_map(range => range.to_name).first()

  piece = piece_of(text) catch problem.Problem(refusal) {
    expect offer is some(side) and refusal.message.ends_with("Name the side, as in `{side}`")
    expect refusal.line == 11
    return
  }

  expect (text, offer) == (text, none)
  for at, axis in axes {
    span = written[at].span
    expect piece.panels[3].drawn.block.along(axis)
      == Span { low: 1000 * span.low, high: 1000 * span.high }
  }
}

test "an assembly isn't measured from the far side of another" {
  expect complaints("""
    material ply 18
    assembly tray \{
      panel base ply x 0..200 y 0..300 z 0..
    }
    place one = tray
    place two = tray x one - 450..
    """)
    == "6 (3 5): a bare `one` is its side that faces away from the range `x -250..-50`. Name the side, as in `left(one)`"
}

test "each position is rounded before the next is measured from it" {
  expect complaints("""
    material ply 18
    assembly bay(w) \{
      panel board ply x 0..w y 0..300 z 0..
    }
    panel wall ply x 2000.. y 0..300 z 0..700
    place a = bay(2000/3)
    place b = bay(2000/3) x a..
    place c = bay(2000/3) x b..
    """)
    == "8 (1 3 5 6 7): `wall` and `c.board` run into each other, within x 2000..2000.001 y 0..300 z 0..18"
}
