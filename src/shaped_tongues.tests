// The owner's drawings with thinner and notched tongues, and their whole sheets.
import ./test_support/helpers { all_sheets, complaints }

const drawer = """
  material ply 12
  material thin 5.8
  clearance 0.2
  panel left ply x 0.. y 0..400 z 0..100
  panel right ply x ..300 y 0..400 z 0..100
  panel front ply x left..right y 0.. z 0..100
  panel back ply x left..right y ..400 z 0..100
  panel bottom thin x left..right y front..back z 10..
  dado front into left, right depth 6 thickness 6 flush back
  dado back into left, right depth 6 flush front thickness ply / 2
  dado bottom into left, right, front, back depth 6
  """

test "a drawer has locking corners, and its groove runs across their tongues" {
  expect all_sheets(drawer) == """
    Machining sheets for 5 panels. Unit: mm.

    == left ==
    Blank: 400 long (grain) x 100 wide x 12 thick, ply
    In the piece: X runs backward, Y runs up, face A looks right
    Cut  Kind  Face  X             Y          Z      Length  Width  Depth  For
      1  dado  A     5.9..12.1     0..100     6..12     100    6.2      6  front, line 9
      2  dado  A     387.9..394.1  0..100     6..12     100    6.2      6  back, line 10
      3  dado  A     5.9..394.1    9.9..15.9  6..12   388.2      6      6  bottom, line 11

    == right ==
    Blank: 400 long (grain) x 100 wide x 12 thick, ply
    In the piece: X runs backward, Y runs down, face A looks left
    Cut  Kind  Face  X             Y           Z      Length  Width  Depth  For
      1  dado  A     5.9..12.1     0..100      6..12     100    6.2      6  front, line 9
      2  dado  A     387.9..394.1  0..100      6..12     100    6.2      6  back, line 10
      3  dado  A     5.9..394.1    84.1..90.1  6..12   388.2      6      6  bottom, line 11

    == front ==
    Blank: 288 long (grain) x 100 wide x 12 thick, ply
    In the piece: X runs right, Y runs up, face A looks forward
    Tongue: left end, 6 long x 100 wide x 6 thick, into cut 1 of left, clearance 0.2
    Tongue: right end, 6 long x 100 wide x 6 thick, into cut 1 of right, clearance 0.2
    Cut  Kind   Face  X         Y          Z      Length  Width  Depth  For
      1  dado   B     0..288    9.9..15.9  0..6      288      6      6  bottom, line 11
      2  cheek  A     0..6      0..100     6..12     100      6      6  left, line 9
      3  cheek  A     282..288  0..100     6..12     100      6      6  right, line 9

    == back ==
    Blank: 288 long (grain) x 100 wide x 12 thick, ply
    In the piece: X runs right, Y runs down, face A looks backward
    Tongue: left end, 6 long x 100 wide x 6 thick, into cut 2 of left, clearance 0.2
    Tongue: right end, 6 long x 100 wide x 6 thick, into cut 2 of right, clearance 0.2
    Cut  Kind   Face  X         Y           Z      Length  Width  Depth  For
      1  dado   B     0..288    84.1..90.1  0..6      288      6      6  bottom, line 11
      2  cheek  A     0..6      0..100      6..12     100      6      6  left, line 10
      3  cheek  A     282..288  0..100      6..12     100      6      6  right, line 10

    == bottom ==
    Blank: 388 long (grain) x 288 wide x 5.8 thick, thin
    In the piece: X runs backward, Y runs left, face A looks up
    Tongue: far edge, 6 long x 388 wide x 5.8 thick, into cut 3 of left, clearance 0.2
    Tongue: near edge, 6 long x 388 wide x 5.8 thick, into cut 3 of right, clearance 0.2
    Tongue: left end, 6 long x 288 wide x 5.8 thick, into cut 1 of front, clearance 0.2
    Tongue: right end, 6 long x 288 wide x 5.8 thick, into cut 1 of back, clearance 0.2
    No cuts.
    """
}

const door = """
  material oak 20
  material ply 12
  clearance 0.2
  assembly door(w, h) \{
    panel hinge oak x 0..60 y 0..h z 0..
    panel latch oak x w - 60..w y 0..h z 0..
    panel low oak x hinge..latch y 0..60 z 0..
    panel high oak x hinge..latch y h - 60..h z 0..
    panel field ply x hinge..latch y low..high z ..13
    dado low, high into hinge, latch depth 10 thickness 6
    dado field into hinge, latch, low, high depth 10 thickness 6 flush top through
  }
  place d = door(400, 600) turn x 90
  """

test "a turned door has stub tenons and a field that's flush with one face" {
  expect all_sheets(door) == """
    Machining sheets for 5 panels. Unit: mm.

    == d.hinge ==
    Blank: 600 long (grain) x 60 wide x 20 thick, oak
    In the piece: X runs up, Y runs right, face A looks backward
    Cut  Kind  Face      X           Y       Z          Length  Width  Depth  For
      1  dado  far edge  0..60.2     50..60  6.9..13.1    60.2    6.2     10  d.low, line 10
      2  dado  far edge  539.8..600  50..60  6.9..13.1    60.2    6.2     10  d.high, line 10
      3  dado  far edge  0..600      50..60  6.9..13.1     600    6.2     10  d.field, line 11

    == d.latch ==
    Blank: 600 long (grain) x 60 wide x 20 thick, oak
    In the piece: X runs up, Y runs right, face A looks backward
    Cut  Kind  Face       X           Y      Z          Length  Width  Depth  For
      1  dado  near edge  0..60.2     0..10  6.9..13.1    60.2    6.2     10  d.low, line 10
      2  dado  near edge  539.8..600  0..10  6.9..13.1    60.2    6.2     10  d.high, line 10
      3  dado  near edge  0..600      0..10  6.9..13.1     600    6.2     10  d.field, line 11

    == d.low ==
    Blank: 300 long (grain) x 60 wide x 20 thick, oak
    In the piece: X runs right, Y runs down, face A looks backward
    Tongue: left end, 10 long x 60 wide x 6 thick, into cut 1 of d.hinge, clearance 0.2
    Tongue: right end, 10 long x 60 wide x 6 thick, into cut 1 of d.latch, clearance 0.2
    Cut  Kind   Face       X         Y      Z          Length  Width  Depth  For
      1  dado   near edge  0..300    0..10  6.9..13.1     300    6.2     10  d.field, line 11
      2  cheek  B          0..10     0..60  0..7           60     10      7  d.hinge, line 10
      3  cheek  A          0..10     0..60  13..20         60     10      7  d.hinge, line 10
      4  cheek  B          290..300  0..60  0..7           60     10      7  d.latch, line 10
      5  cheek  A          290..300  0..60  13..20         60     10      7  d.latch, line 10

    == d.high ==
    Blank: 300 long (grain) x 60 wide x 20 thick, oak
    In the piece: X runs right, Y runs down, face A looks backward
    Tongue: left end, 10 long x 60 wide x 6 thick, into cut 2 of d.hinge, clearance 0.2
    Tongue: right end, 10 long x 60 wide x 6 thick, into cut 2 of d.latch, clearance 0.2
    Cut  Kind   Face      X         Y       Z          Length  Width  Depth  For
      1  dado   far edge  0..300    50..60  6.9..13.1     300    6.2     10  d.field, line 11
      2  cheek  B         0..10     0..60   0..7           60     10      7  d.hinge, line 10
      3  cheek  A         0..10     0..60   13..20         60     10      7  d.hinge, line 10
      4  cheek  B         290..300  0..60   0..7           60     10      7  d.latch, line 10
      5  cheek  A         290..300  0..60   13..20         60     10      7  d.latch, line 10

    == d.field ==
    Blank: 500 long (grain) x 300 wide x 12 thick, ply
    In the piece: X runs up, Y runs right, face A looks backward
    Tongue: near edge, 10 long x 500 wide x 6 thick, into cut 3 of d.hinge, clearance 0.2
    Tongue: far edge, 10 long x 500 wide x 6 thick, into cut 3 of d.latch, clearance 0.2
    Tongue: left end, 10 long x 300 wide x 6 thick, into cut 1 of d.low, clearance 0.2
    Tongue: right end, 10 long x 300 wide x 6 thick, into cut 1 of d.high, clearance 0.2
    Cut  Kind   Face  X         Y         Z      Length  Width  Depth  For
      1  cheek  A     0..500    0..10     6..12     500     10      6  d.hinge, line 11
      2  cheek  A     0..500    290..300  6..12     500     10      6  d.latch, line 11
      3  cheek  A     0..10     0..300    6..12     300     10      6  d.low, line 11
      4  cheek  A     490..500  0..300    6..12     300     10      6  d.high, line 11
    """
}

const boards = """
  units inch
  material oak 3/4
  clearance 0.006
  panel a oak x 0..4 y 0.. z 0..30
  panel b oak x a..8 y 0.. z 0..30
  panel c oak x b..12 y 0.. z 0..30
  panel rail oak x 9.. y c..12 z 10..13
  dado b into a depth 3/8 thickness 1/4
  rabbet c into b depth 1/2 thickness 3/8 flush front
  tenon rail into c depth 1/2 flush left
  """

test "boards are joined by tongue and groove, shiplap and a flush tenon" {
  expect all_sheets(boards) == """
    Machining sheets for 4 panels. Unit: inch.

    == a ==
    Blank: 30 long (grain) x 4 wide x 0.75 thick, oak
    In the piece: X runs up, Y runs right, face A looks backward
    Cut  Kind  Face      X      Y         Z             Length  Width  Depth  For
      1  dado  far edge  0..30  3.625..4  0.247..0.503      30  0.256  0.375  b, line 8

    == b ==
    Blank: 30 long (grain) x 4.375 wide x 0.75 thick, oak
    In the piece: X runs up, Y runs right, face A looks backward
    Tongue: near edge, 0.375 long x 30 wide x 0.25 thick, into cut 1 of a, clearance 0.006
    Cut  Kind    Face      X      Y             Z          Length  Width  Depth  For
      1  rabbet  far edge  0..30  3.875..4.375  0..0.381       30  0.381    0.5  c, line 9
      2  cheek   B         0..30  0..0.375      0..0.25        30  0.375   0.25  a, line 8
      3  cheek   A         0..30  0..0.375      0.5..0.75      30  0.375   0.25  a, line 8

    == c ==
    Blank: 30 long (grain) x 4.5 wide x 0.75 thick, oak
    In the piece: X runs up, Y runs right, face A looks backward
    Tongue: near edge, 0.5 long x 30 wide x 0.375 thick, into cut 1 of b, clearance 0.006
    Cut  Kind     Face  X               Y             Z            Length  Width  Depth  For
      1  mortise  A     10.247..12.753  1.497..1.753  0.244..0.75   2.506  0.256  0.506  rail, line 10
      2  cheek    A     0..30           0..0.5        0.375..0.75      30    0.5  0.375  b, line 9

    == rail ==
    Blank: 11.75 long (grain) x 3 wide x 0.75 thick, oak
    In the piece: X runs backward, Y runs up, face A looks right
    Tenon: left end, 0.5 long x 2.5 wide x 0.25 thick, into cut 1 of c, clearance 0.006
    Cut  Kind      Face       X       Y        Z           Length  Width  Depth  For
      1  cheek     A          0..0.5  0..3     0.25..0.75       3    0.5    0.5  c, line 10
      2  shoulder  near edge  0..0.5  0..0.25  0..0.75       0.75    0.5   0.25  c, line 10
      3  shoulder  far edge   0..0.5  2.75..3  0..0.75       0.75    0.5   0.25  c, line 10
    """
}

const shelves = """
  material ply 18.2
  clearance 0.2
  let notch = 10
  panel left ply x 0.. y 0..300 z 0..700
  panel right ply x ..600 y 0..300 z 0..700
  panel shelf ply x left..right y 0..300 z 300..
  panel ledge ply x left..right y -20..300 z 500..
  dado shelf into left, right depth 6 notch front notch
  dado ledge into left, right depth 6 notch back 15 notch front 20 through
  """

test "notched shelves hide their dados, unless those are `through`" {
  expect all_sheets(shelves) == """
    Machining sheets for 4 panels. Unit: mm.

    == left ==
    Blank: 700 long (grain) x 300 wide x 18.2 thick, ply
    In the piece: X runs up, Y runs forward, face A looks right
    Cut  Kind  Face  X             Y         Z           Length  Width  Depth  For
      1  dado  A     299.9..318.3  0..290.2  12.2..18.2   290.2   18.4      6  shelf, line 8
      2  dado  A     499.9..518.3  0..300    12.2..18.2     300   18.4      6  ledge, line 9

    == right ==
    Blank: 700 long (grain) x 300 wide x 18.2 thick, ply
    In the piece: X runs up, Y runs backward, face A looks left
    Cut  Kind  Face  X             Y         Z           Length  Width  Depth  For
      1  dado  A     299.9..318.3  9.8..300  12.2..18.2   290.2   18.4      6  shelf, line 8
      2  dado  A     499.9..518.3  0..300    12.2..18.2     300   18.4      6  ledge, line 9

    == shelf ==
    Blank: 575.6 long (grain) x 300 wide x 18.2 thick, ply
    In the piece: X runs right, Y runs backward, face A looks up
    Tongue: left end, 6 long x 290 wide x 18.2 thick, into cut 1 of left, clearance 0.2
    Tongue: right end, 6 long x 290 wide x 18.2 thick, into cut 1 of right, clearance 0.2
    Cut  Kind   Face       X             Y      Z        Length  Width  Depth  For
      1  notch  near edge  0..6          0..10  0..18.2    18.2      6     10  left, line 8
      2  notch  near edge  569.6..575.6  0..10  0..18.2    18.2      6     10  right, line 8

    == ledge ==
    Blank: 575.6 long (grain) x 320 wide x 18.2 thick, ply
    In the piece: X runs right, Y runs backward, face A looks up
    Tongue: left end, 6 long x 285 wide x 18.2 thick, into cut 2 of left, clearance 0.2
    Tongue: right end, 6 long x 285 wide x 18.2 thick, into cut 2 of right, clearance 0.2
    Cut  Kind   Face       X             Y         Z        Length  Width  Depth  For
      1  notch  near edge  0..6          0..20     0..18.2    18.2      6     20  left, line 9
      2  notch  far edge   0..6          305..320  0..18.2    18.2      6     15  left, line 9
      3  notch  near edge  569.6..575.6  0..20     0..18.2    18.2      6     20  right, line 9
      4  notch  far edge   569.6..575.6  305..320  0..18.2    18.2      6     15  right, line 9
    """
}

const bay = """
  material ply 18
  clearance 0.2
  assembly bay \{
    panel near ply x 0.. y 0..100 z 0..500
    panel far ply x 0.. y 200..300 z 0..500
    panel shelf ply x near..400 y 0..300 z 200..
    dado shelf into near, far depth 8 thickness 10 flush top notch front 12 notch back 20
  }
  place b = bay turn z 90 turn y 180
  panel end ply x 0..300 y b.. z 0..500
  dado b.shelf into end depth 6 thickness 9 flush top notch left 5 notch right 30
  """

test "a side turns with its assembly, and one that's named outside it doesn't" {
  expect all_sheets(bay) == """
    Machining sheets for 4 panels. Unit: mm.

    == b.near ==
    Blank: 500 long (grain) x 100 wide x 18 thick, ply
    In the piece: X runs up, Y runs right, face A looks backward
    Cut  Kind  Face  X             Y          Z       Length  Width  Depth  For
      1  dado  A     281.9..292.1  11.8..100  10..18    88.2   10.2      8  b.shelf, line 7

    == b.far ==
    Blank: 500 long (grain) x 100 wide x 18 thick, ply
    In the piece: X runs up, Y runs right, face A looks backward
    Cut  Kind  Face  X             Y        Z       Length  Width  Depth  For
      1  dado  A     281.9..292.1  0..80.2  10..18    80.2   10.2      8  b.shelf, line 7

    == b.shelf ==
    Blank: 396 long (grain) x 300 wide x 18 thick, ply
    In the piece: X runs backward, Y runs left, face A looks up
    Tongue: left end, 8 long x 268 wide x 10 thick, into cut 1 of b.near, clearance 0.2
    Tongue: left end, 8 long x 268 wide x 10 thick, into cut 1 of b.far, clearance 0.2
    Tongue: right end, 6 long x 265 wide x 9 thick, into cut 1 of end, clearance 0.2
    Cut  Kind   Face       X         Y         Z       Length  Width  Depth  For
      1  cheek  A          0..8      0..300    10..18     300      8      8  b.near, line 7
      2  notch  far edge   0..8      288..300  0..18       18      8     12  b.near, line 7
      3  notch  near edge  0..8      0..20     0..18       18      8     20  b.near, line 7
      4  cheek  B          390..396  0..300    0..9       300      6      9  end, line 11
      5  notch  far edge   390..396  295..300  0..18       18      6      5  end, line 11
      6  notch  near edge  390..396  0..30     0..18       18      6     30  end, line 11

    == end ==
    Blank: 500 long (grain) x 300 wide x 18 thick, ply
    In the piece: X runs up, Y runs left, face A looks forward
    Cut  Kind  Face  X             Y            Z       Length  Width  Depth  For
      1  dado  A     290.9..300.1  29.9..295.1  12..18   265.2    9.2      6  b.shelf, line 11
    """
}

test "a liner's dado can't cut off a flush tongue" {
  expect complaints("""
    material ply 18
    clearance 0.2
    panel side ply x 0.. y 0..300 z 0..700
    panel shelf ply x side..500 y 0..300 z 300..
    panel liner ply x side.. y 0..300 z shelf..600
    dado shelf into side depth 8 thickness 6 flush top
    dado liner into shelf depth 6 clearance 0
    """)
    == "7 (1 2 3 4 5 6): the cuts would leave `shelf` in 2 pieces, one of them within x 10..18 y 0..300 z 312..318"
}
