// Checks which side of a panel or a placed assembly a bare name stands for.
import ./drawing
import ./helpers { complaints }

// Lines 1 to 4.
const lidded = """
  material ply 18.2
  clearance 0.2
  panel side ply x 0.. y 0..300 z 0..700
  panel lid ply x side..600 y 0..300 z ..700
  """

test "a rail isn't measured from the top of the lid that it's under" {
  expect complaints("""
    {lidded}
    panel rail ply x side..600 y 20.. z lid - 100..lid
    dado rail into side depth 6
    """)
    == "5 (1 4): a bare `lid` is its side that faces away from the range `z 600..681.8`. Name the side, as in `bottom(lid)`"
}

test "a fence isn't measured from the bottom of the base that it's on" {
  expect complaints("""
    material ply 18.2
    clearance 0.2
    panel base ply x 0..600 y 0..300 z 0..
    panel fence ply x 0..600 y 0.. z base..base + 200
    """)
    == "4 (1 3): a bare `base` is its side that faces away from the range `z 18.2..200`. Name the side, as in `top(base)`"
}

test "a shelf isn't centered on the tops of two panels" {
  expect complaints("""
    material ply 18.2
    panel lo ply x 0..600 y 0..300 z 0..
    panel hi ply x 0..600 y 0..300 z ..700
    panel shelf ply x 0..600 y 0..300 z (lo + hi) / 2 - ply / 2..
    """)
    == "4 (1 2 3): a bare `hi` is its side that faces away from the range `z 350..368.2`. Name the side, as in `bottom(hi)`"
}

test "an empty range is called empty, whatever its line's names stand for" {
  expect complaints("{lidded}\npanel p ply x {each("0", "side - 100")}.. y 0..9 z lid..lid + 10")
    == "5 (1 4): the range `z 700..691.8` is empty"
}

test "a named side, or a range that overlaps the panel's own, gets its sheets" {
  sheets = drawing.to_sheets(
    """
      material ply 18.2
      clearance 0.2
      panel left ply x 0.. y 0..300 z 0..700
      panel right ply x ..600 y 0..300 z 0..700
      panel lid ply x left..right y 0..300 z ..700
      panel rail ply x left..right y 20.. z bottom(lid) - 100..lid
      panel shelf ply x left..right y 0..300 z left - 400..
      panel door ply x left - 6..right + 6 y ..left z 0..700
      dado rail, shelf into left, right depth 6
      """.lines()
  )
  expect sheets.cut_text("\n\n").1 == """
    == left ==
    Blank: 700 long (grain) x 300 wide x 18.2 thick, ply
    In the piece: X runs up, Y runs forward, face A looks right
    Cut  Kind  Face  X             Y             Z           Length  Width  Depth  For
      1  dado  A     581.7..681.9  261.7..280.1  12.2..18.2   100.2   18.4      6  rail, line 9
      2  dado  A     299.9..318.3  0..300        12.2..18.2     300   18.4      6  shelf, line 9

    == right ==
    Blank: 700 long (grain) x 300 wide x 18.2 thick, ply
    In the piece: X runs up, Y runs backward, face A looks left
    Cut  Kind  Face  X             Y           Z           Length  Width  Depth  For
      1  dado  A     581.7..681.9  19.9..38.3  12.2..18.2   100.2   18.4      6  rail, line 9
      2  dado  A     299.9..318.3  0..300      12.2..18.2     300   18.4      6  shelf, line 9

    == lid ==
    Blank: 563.6 long (grain) x 300 wide x 18.2 thick, ply
    In the piece: X runs right, Y runs backward, face A looks up
    No cuts.

    == rail ==
    Blank: 575.6 long (grain) x 100 wide x 18.2 thick, ply
    In the piece: X runs right, Y runs down, face A looks backward
    Tongue: left end, 6 long x 100 wide x 18.2 thick, into cut 1 of left, clearance 0.2
    Tongue: right end, 6 long x 100 wide x 18.2 thick, into cut 1 of right, clearance 0.2
    No cuts.

    == shelf ==
    Blank: 575.6 long (grain) x 300 wide x 18.2 thick, ply
    In the piece: X runs right, Y runs backward, face A looks up
    Tongue: left end, 6 long x 300 wide x 18.2 thick, into cut 2 of left, clearance 0.2
    Tongue: right end, 6 long x 300 wide x 18.2 thick, into cut 2 of right, clearance 0.2
    No cuts.

    == door ==
    Blank: 700 long (grain) x 575.6 wide x 18.2 thick, ply
    In the piece: X runs up, Y runs right, face A looks backward
    No cuts.

    """
}
