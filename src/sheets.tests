import ./test_support/helpers { all_sheets, sheet_of }

fn cabinet(right_grain: Str) -> Text {
  """
    material ply 18.2
    clearance 0.2
    panel left  ply x 0..         y 0..300  z 0..700
    panel right ply x ..600       y 0..300  z 0..700 grain {right_grain}
    panel shelf ply x left..right y 20..300 z 100..
    dado shelf into left, right depth 6
    """
}

test "a guest's sheet includes its tongues, and names their sockets" {
  expect sheet_of("shelf", cabinet("z")) == """
    Blank: 575.6 long (grain) x 280 wide x 18.2 thick, ply
    In the piece: X runs right, Y runs backward, face A looks up
    Tongue: left end, 6 long x 280 wide x 18.2 thick, into cut 1 of left, clearance 0.2
    Tongue: right end, 6 long x 280 wide x 18.2 thick, into cut 1 of right, clearance 0.2
    No cuts.
    """
}

test "a left side and a right side are a handed pair" {
  expect sheet_of("left", cabinet("z")) == """
    Blank: 700 long (grain) x 300 wide x 18.2 thick, ply
    In the piece: X runs up, Y runs forward, face A looks right
    Cut  Kind  Face  X            Y         Z           Length  Width  Depth  For
      1  dado  A     99.9..118.3  0..280.2  12.2..18.2   280.2   18.4      6  shelf, line 6
    """
  expect sheet_of("right", cabinet("z")) == """
    Blank: 700 long (grain) x 300 wide x 18.2 thick, ply
    In the piece: X runs up, Y runs backward, face A looks left
    Cut  Kind  Face  X            Y          Z           Length  Width  Depth  For
      1  dado  A     99.9..118.3  19.8..300  12.2..18.2   280.2   18.4      6  shelf, line 6
    """
}

test "turning a panel for its grain turns its cuts with it" {
  expect sheet_of("right", cabinet("y")) == """
    Blank: 300 long (grain) x 700 wide x 18.2 thick, ply
    In the piece: X runs backward, Y runs down, face A looks left
    Cut  Kind  Face  X          Y             Z           Length  Width  Depth  For
      1  dado  A     19.8..300  581.7..600.1  12.2..18.2   280.2   18.4      6  shelf, line 6
    """
}

test "a tenon's cheeks and shoulders, and its mortise in an edge" {
  frame = """
    material oak 21
    panel stile oak x 0..60 y 0.. z 0..500
    panel rail oak x stile..300 y 0.. z 0..50
    tenon rail into stile depth 30 shoulder 10 clearance 0.2
    """
  expect sheet_of("rail", frame) == """
    Blank: 270 long (grain) x 50 wide x 21 thick, oak
    In the piece: X runs right, Y runs down, face A looks backward
    Tenon: left end, 30 long x 30 wide x 7 thick, into cut 1 of stile, clearance 0.2
    Cut  Kind      Face       X      Y       Z       Length  Width  Depth  For
      1  cheek     B          0..30  0..50   0..7        50     30      7  stile, line 4
      2  cheek     A          0..30  0..50   14..21      50     30      7  stile, line 4
      3  shoulder  far edge   0..30  40..50  0..21       21     30     10  stile, line 4
      4  shoulder  near edge  0..30  0..10   0..21       21     30     10  stile, line 4
    """
  expect sheet_of("stile", frame) == """
    Blank: 500 long (grain) x 60 wide x 21 thick, oak
    In the piece: X runs up, Y runs right, face A looks backward
    Cut  Kind     Face      X          Y         Z          Length  Width  Depth  For
      1  mortise  far edge  9.9..40.1  29.8..60  6.9..14.1    30.2    7.2   30.2  rail, line 4
    """
}

test "a through tenon and its mortise, in nested assemblies that are both turned" {
  text = """
    material oak 24
    material pine 21
    clearance 0.3
    assembly trestle(stock, span) \{
      panel post oak x 0.. y 0..90 z 0..400
      panel rail stock x post..span y (90 - stock) / 2.. z 200..280
      tenon rail into post through shoulder 10 clearance 0.1
    }
    assembly bench \{
      place end = trestle(pine, 500) turn z 90
    }
    place b = bench turn x 90 z ..0
    """
  expect all_sheets(text) == """
    Machining sheets for 2 panels. Unit: mm.

    == b.end.post ==
    Blank: 400 long (grain) x 90 wide x 24 thick, oak
    In the piece: X runs backward, Y runs left, face A looks up
    Cut  Kind             Face  X               Y             Z      Length  Width  Depth  For
      1  through mortise  A     129.95..190.05  41.45..48.55  0..24    60.1    7.1     24  b.end.rail, line 7

    == b.end.rail ==
    Blank: 500 long (grain) x 80 wide x 21 thick, pine
    In the piece: X runs up, Y runs forward, face A looks right
    Tenon: left end, 24 long x 60 wide x 7 thick, into cut 1 of b.end.post, clearance 0.1
    Cut  Kind      Face       X      Y       Z       Length  Width  Depth  For
      1  cheek     B          0..24  0..80   0..7        80     24      7  b.end.post, line 7
      2  cheek     A          0..24  0..80   14..21      80     24      7  b.end.post, line 7
      3  shoulder  far edge   0..24  70..80  0..21       21     24     10  b.end.post, line 7
      4  shoulder  near edge  0..24  0..10   0..21       21     24     10  b.end.post, line 7
    """
}
