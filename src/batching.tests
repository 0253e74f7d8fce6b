import ./test_support/helpers { all_sheets, plan_of }
import ./test_support/samples { drawers }

const stock = "material ply 18\nclearance 0"

// Returns "a b, c d" if those pairs share sheets, and no other panels do.
fn shared(text: Str) -> Text {
  plan = plan_of(text)
  like_panels(plan)
    .filter(batch => batch.size > 1)
    .map(batch => batch.map(panel => copy plan.piece.panels[panel].name).join(" "))
    .join(", ")
}

const shelves = """
  material ply 18.2
  clearance 0.2
  panel left ply x 0.. y 0..250 z 0..700
  panel right ply x ..600 y 0..250 z 0..700
  panel low ply x left..right y 0..250 z 50..
  panel top ply x left..right y 0..250 z ..700
  panel high ply x left..right y 0..250 z 380..
  rabbet top into left, right depth 9
  dado low, high into left, right depth 6
  """

test "like panels share the first one's sheet" {
  expect all_sheets(shelves, is_batched: true) == """
    Machining sheets for 5 panels. Unit: mm.

    == left, right ==
    Make 2, as described for left.
    Blank: 700 long (grain) x 250 wide x 18.2 thick, ply
    In the piece: X runs up, Y runs forward, face A looks right
    Cut  Kind    Face  X             Y       Z           Length  Width  Depth  For
      1  rabbet  A     681.6..700    0..250  9.2..18.2      250   18.4      9  top, line 8
      2  dado    A     49.9..68.3    0..250  12.2..18.2     250   18.4      6  low, line 9
      3  dado    A     379.9..398.3  0..250  12.2..18.2     250   18.4      6  high, line 9

    == low, high ==
    Make 2, as described for low.
    Blank: 575.6 long (grain) x 250 wide x 18.2 thick, ply
    In the piece: X runs right, Y runs backward, face A looks up
    Tongue: left end, 6 long x 250 wide x 18.2 thick, into cut 2 of left, clearance 0.2
    Tongue: right end, 6 long x 250 wide x 18.2 thick, into right, clearance 0.2
    No cuts.

    == top ==
    Blank: 581.6 long (grain) x 250 wide x 18.2 thick, ply
    In the piece: X runs right, Y runs backward, face A looks up
    Tongue: left end, 9 long x 250 wide x 18.2 thick, into cut 1 of left, clearance 0.2
    Tongue: right end, 9 long x 250 wide x 18.2 thick, into right, clearance 0.2
    No cuts.
    """
}

test "without --batch, they have a sheet each" {
  expect all_sheets(shelves) == """
    Machining sheets for 5 panels. Unit: mm.

    == left ==
    Blank: 700 long (grain) x 250 wide x 18.2 thick, ply
    In the piece: X runs up, Y runs forward, face A looks right
    Cut  Kind    Face  X             Y       Z           Length  Width  Depth  For
      1  rabbet  A     681.6..700    0..250  9.2..18.2      250   18.4      9  top, line 8
      2  dado    A     49.9..68.3    0..250  12.2..18.2     250   18.4      6  low, line 9
      3  dado    A     379.9..398.3  0..250  12.2..18.2     250   18.4      6  high, line 9

    == right ==
    Blank: 700 long (grain) x 250 wide x 18.2 thick, ply
    In the piece: X runs up, Y runs backward, face A looks left
    Cut  Kind    Face  X             Y       Z           Length  Width  Depth  For
      1  rabbet  A     681.6..700    0..250  9.2..18.2      250   18.4      9  top, line 8
      2  dado    A     49.9..68.3    0..250  12.2..18.2     250   18.4      6  low, line 9
      3  dado    A     379.9..398.3  0..250  12.2..18.2     250   18.4      6  high, line 9

    == low ==
    Blank: 575.6 long (grain) x 250 wide x 18.2 thick, ply
    In the piece: X runs right, Y runs backward, face A looks up
    Tongue: left end, 6 long x 250 wide x 18.2 thick, into cut 2 of left, clearance 0.2
    Tongue: right end, 6 long x 250 wide x 18.2 thick, into cut 2 of right, clearance 0.2
    No cuts.

    == top ==
    Blank: 581.6 long (grain) x 250 wide x 18.2 thick, ply
    In the piece: X runs right, Y runs backward, face A looks up
    Tongue: left end, 9 long x 250 wide x 18.2 thick, into cut 1 of left, clearance 0.2
    Tongue: right end, 9 long x 250 wide x 18.2 thick, into cut 1 of right, clearance 0.2
    No cuts.

    == high ==
    Blank: 575.6 long (grain) x 250 wide x 18.2 thick, ply
    In the piece: X runs right, Y runs backward, face A looks up
    Tongue: left end, 6 long x 250 wide x 18.2 thick, into cut 3 of left, clearance 0.2
    Tongue: right end, 6 long x 250 wide x 18.2 thick, into cut 3 of right, clearance 0.2
    No cuts.
    """
}

test "like blanks have the same material, grain and size, with their tongues" {
  panels = """
    material ply 18
    material oak 18
    clearance 0.2
    panel side ply x 0.. y 0..200 z 0..900
    panel fixed ply x side..312 y 0..200 z 100..
    panel across ply x 400..700 y 0..200 z 200.. grain y
    panel solid oak x 400..700 y 0..200 z 300..
    panel longer ply x 400..700.001 y 0..200 z 400..
    panel loose ply x 800.. y 0..200 z 0..300
    dado fixed into side depth 6
    """
  expect shared(panels.replace("clearance 0.2", "clearance 0")) == "fixed loose"
  expect all_sheets(panels, is_batched: true) == """
    Machining sheets for 6 panels. Unit: mm.

    == side ==
    Blank: 900 long (grain) x 200 wide x 18 thick, ply
    In the piece: X runs up, Y runs forward, face A looks right
    Cut  Kind  Face  X            Y       Z       Length  Width  Depth  For
      1  dado  A     99.9..118.1  0..200  12..18     200   18.2      6  fixed, line 10

    == fixed, loose ==
    Make 2, as described for fixed.
    Blank: 300 long (grain) x 200 wide x 18 thick, ply
    In the piece: X runs right, Y runs backward, face A looks up
    Tongue: left end, 6 long x 200 wide x 18 thick, into cut 1 of side, clearance 0.2
    No cuts.

    == across ==
    Blank: 200 long (grain) x 300 wide x 18 thick, ply
    In the piece: X runs backward, Y runs left, face A looks up
    No cuts.

    == solid ==
    Blank: 300 long (grain) x 200 wide x 18 thick, oak
    In the piece: X runs right, Y runs backward, face A looks up
    No cuts.

    == longer ==
    Blank: 300.001 long (grain) x 200 wide x 18 thick, ply
    In the piece: X runs right, Y runs backward, face A looks up
    No cuts.
    """
}

test "two materials of one name are alike if they're equally thick" {
  (thickness, expected) = each((18, "a b.p"), (19, ""))
  panels = """
    {stock}
    assembly other \{
      material ply {thickness}
      panel p ply x 0.. y 0..200 z 0..300
    }
    panel a ply x ..0 y 0..200 z 0..300
    place b = other
    """
  expect shared(panels) == expected
}

const rack = """
  assembly rack(first, second) \{
    panel post ply x 0..       y 0..200 z 0..600
    panel one  ply x post..300 y 0..200 z first..
    panel two  ply x post..300 y 0..200 z second..
    dado one, two into post depth 6
  }
  """

test "cuts match in any order and from any corner, but only to the last step" {
  (first, second, expected) = each(
    ("200", "100", true),
    ("382", "482", true),
    ("100", "382", false),
    ("100", "200.001", false),
  )
  racks = """
    {stock}
    {rack}
    place a = rack(100, 200)
    place b = rack({first}, {second}) turn {each("x", "y", "z")} {90 * each(0..4)} x a + 10..
    """
  expect shared(racks) == "{if expected { "a.post b.post, " } else { "" }}a.one a.two b.one b.two"
}

test "a post that matches from its other end shares a sheet, and those that don't keep their own" {
  racks = """
    material ply 18
    clearance 0.2
    {rack}
    place a = rack(100, 200)
    place b = rack(100, 382) x a + 10..
    place c = rack(382, 482) x b + 10..
    place d = rack(100, 200.001) x c + 10..
    """
  expect all_sheets(racks, is_batched: true) == """
    Machining sheets for 12 panels. Unit: mm.

    == a.post, c.post ==
    Make 2, as described for a.post.
    Blank: 600 long (grain) x 200 wide x 18 thick, ply
    In the piece: X runs up, Y runs forward, face A looks right
    Cut  Kind  Face  X             Y       Z       Length  Width  Depth  For
      1  dado  A     99.9..118.1   0..200  12..18     200   18.2      6  a.one, line 7
      2  dado  A     199.9..218.1  0..200  12..18     200   18.2      6  a.two, line 7

    == a.one, a.two, b.one, b.two, c.one, c.two, d.one, d.two ==
    Make 8, as described for a.one.
    Blank: 288 long (grain) x 200 wide x 18 thick, ply
    In the piece: X runs right, Y runs backward, face A looks up
    Tongue: left end, 6 long x 200 wide x 18 thick, into cut 1 of a.post, clearance 0.2
    No cuts.

    == b.post ==
    Blank: 600 long (grain) x 200 wide x 18 thick, ply
    In the piece: X runs up, Y runs forward, face A looks right
    Cut  Kind  Face  X             Y       Z       Length  Width  Depth  For
      1  dado  A     99.9..118.1   0..200  12..18     200   18.2      6  b.one, line 7
      2  dado  A     381.9..400.1  0..200  12..18     200   18.2      6  b.two, line 7

    == d.post ==
    Blank: 600 long (grain) x 200 wide x 18 thick, ply
    In the piece: X runs up, Y runs forward, face A looks right
    Cut  Kind  Face  X                 Y       Z       Length  Width  Depth  For
      1  dado  A     99.9..118.1       0..200  12..18     200   18.2      6  d.one, line 7
      2  dado  A     199.901..218.101  0..200  12..18     200   18.2      6  d.two, line 7
    """
}

test "like panels are found in turned assemblies" {
  expect all_sheets(drawers, is_batched: true) == """
    Machining sheets for 10 panels. Unit: mm.

    == a.left, a.right, b.left, b.right ==
    Make 4, as described for a.left.
    Blank: 400 long (grain) x 100 wide x 12 thick, ply
    In the piece: X runs backward, Y runs up, face A looks right
    Cut  Kind  Face  X             Y          Z      Length  Width  Depth  For
      1  dado  A     5.9..12.1     0..100     6..12     100    6.2      6  a.front, line 10
      2  dado  A     387.9..394.1  0..100     6..12     100    6.2      6  a.back, line 11
      3  dado  A     6.9..393.1    9.9..15.9  7..12   386.2      6      5  a.bottom, line 12

    == a.front, a.back, b.front, b.back ==
    Make 4, as described for a.front.
    Blank: 288 long (grain) x 100 wide x 12 thick, ply
    In the piece: X runs right, Y runs up, face A looks forward
    Tongue: left end, 6 long x 100 wide x 6 thick, into cut 1 of a.left, clearance 0.2
    Tongue: right end, 6 long x 100 wide x 6 thick, into a.right, clearance 0.2
    Cut  Kind   Face  X           Y          Z      Length  Width  Depth  For
      1  dado   B     0.9..287.1  9.9..15.9  0..5    286.2      6      5  a.bottom, line 12
      2  cheek  A     0..6        0..100     6..12     100      6      6  a.left, line 10
      3  cheek  A     282..288    0..100     6..12     100      6      6  a.right, line 10

    == a.bottom, b.bottom ==
    Make 2, as described for a.bottom.
    Blank: 386 long (grain) x 286 wide x 5.8 thick, thin
    In the piece: X runs backward, Y runs left, face A looks up
    Tongue: far edge, 5 long x 386 wide x 5.8 thick, into cut 3 of a.left, clearance 0.2
    Tongue: near edge, 5 long x 386 wide x 5.8 thick, into a.right, clearance 0.2
    Tongue: left end, 5 long x 286 wide x 5.8 thick, into cut 1 of a.front, clearance 0.2
    Tongue: right end, 5 long x 286 wide x 5.8 thick, into a.back, clearance 0.2
    No cuts.
    """
}

test "mortises and tenons match too" {
  frame = """
    units inch
    material oak 3/4
    clearance 0.006
    panel hinge oak x 0..2 y 0.. z 0..24
    panel latch oak x 14..16 y 0.. z 0..24
    panel low oak x hinge..latch y 0.. z 0..3
    panel high oak x hinge..latch y 0.. z 22..24
    panel mid oak x hinge..latch y 0.. z 14..16
    tenon low, high into hinge, latch depth 1 shoulder 3/8
    tenon mid into latch, hinge depth 1 shoulder 3/8
    """
  expect all_sheets(frame, is_batched: true) == """
    Machining sheets for 5 panels. Unit: inch.

    == hinge, latch ==
    Make 2, as described for hinge.
    Blank: 24 long (grain) x 2 wide x 0.75 thick, oak
    In the piece: X runs up, Y runs right, face A looks backward
    Cut  Kind     Face      X               Y         Z             Length  Width  Depth  For
      1  mortise  far edge  0.372..2.628    0.994..2  0.247..0.503   2.256  0.256  1.006  low, line 9
      2  mortise  far edge  22.372..23.628  0.994..2  0.247..0.503   1.256  0.256  1.006  high, line 9
      3  mortise  far edge  14.372..15.628  0.994..2  0.247..0.503   1.256  0.256  1.006  mid, line 10

    == low ==
    Blank: 14 long (grain) x 3 wide x 0.75 thick, oak
    In the piece: X runs right, Y runs down, face A looks backward
    Tenon: left end, 1 long x 2.25 wide x 0.25 thick, into cut 1 of hinge, clearance 0.006
    Tenon: right end, 1 long x 2.25 wide x 0.25 thick, into latch, clearance 0.006
    Cut  Kind      Face       X       Y         Z          Length  Width  Depth  For
      1  cheek     B          0..1    0..3      0..0.25         3      1   0.25  hinge, line 9
      2  cheek     A          0..1    0..3      0.5..0.75       3      1   0.25  hinge, line 9
      3  shoulder  far edge   0..1    2.625..3  0..0.75      0.75      1  0.375  hinge, line 9
      4  shoulder  near edge  0..1    0..0.375  0..0.75      0.75      1  0.375  hinge, line 9
      5  cheek     B          13..14  0..3      0..0.25         3      1   0.25  latch, line 9
      6  cheek     A          13..14  0..3      0.5..0.75       3      1   0.25  latch, line 9
      7  shoulder  far edge   13..14  2.625..3  0..0.75      0.75      1  0.375  latch, line 9
      8  shoulder  near edge  13..14  0..0.375  0..0.75      0.75      1  0.375  latch, line 9

    == high, mid ==
    Make 2, as described for high.
    Blank: 14 long (grain) x 2 wide x 0.75 thick, oak
    In the piece: X runs right, Y runs down, face A looks backward
    Tenon: left end, 1 long x 1.25 wide x 0.25 thick, into cut 2 of hinge, clearance 0.006
    Tenon: right end, 1 long x 1.25 wide x 0.25 thick, into latch, clearance 0.006
    Cut  Kind      Face       X       Y         Z          Length  Width  Depth  For
      1  cheek     B          0..1    0..2      0..0.25         2      1   0.25  hinge, line 9
      2  cheek     A          0..1    0..2      0.5..0.75       2      1   0.25  hinge, line 9
      3  shoulder  far edge   0..1    1.625..2  0..0.75      0.75      1  0.375  hinge, line 9
      4  shoulder  near edge  0..1    0..0.375  0..0.75      0.75      1  0.375  hinge, line 9
      5  cheek     B          13..14  0..2      0..0.25         2      1   0.25  latch, line 9
      6  cheek     A          13..14  0..2      0.5..0.75       2      1   0.25  latch, line 9
      7  shoulder  far edge   13..14  1.625..2  0..0.75      0.75      1  0.375  latch, line 9
      8  shoulder  near edge  13..14  0..0.375  0..0.75      0.75      1  0.375  latch, line 9
    """
}

// Two cases, whose sides have stopped dados.
fn two_cases(turn: Str) -> Text {
  """
    assembly case \{
      panel left  ply x 0..         y 0..300  z 0..700
      panel right ply x ..600       y 0..300  z 0..700
      panel shelf ply x left..right y 20..300 z 100..
      dado shelf into left, right depth 6
    }
    place a = case
    place b = case turn {turn} x a + 10..
    """
}

test "each hand of a handed pair has its own sheet" {
  turn = "{each("x", "y", "z")} {90 * each(0..4)}"
  expect shared("{stock}\n{two_cases(turn)}") == "a.left b.left, a.right b.right, a.shelf b.shelf"
}

test "a hand's sheet describes the first of that hand" {
  text = "material ply 18\nclearance 0.2\n{two_cases("y 180")}"
  expect all_sheets(text, is_batched: true) == """
    Machining sheets for 6 panels. Unit: mm.

    == a.left, b.left ==
    Make 2, as described for a.left.
    Blank: 700 long (grain) x 300 wide x 18 thick, ply
    In the piece: X runs up, Y runs forward, face A looks right
    Cut  Kind  Face  X            Y         Z       Length  Width  Depth  For
      1  dado  A     99.9..118.1  0..280.2  12..18   280.2   18.2      6  a.shelf, line 7

    == a.right, b.right ==
    Make 2, as described for a.right.
    Blank: 700 long (grain) x 300 wide x 18 thick, ply
    In the piece: X runs up, Y runs backward, face A looks left
    Cut  Kind  Face  X            Y          Z       Length  Width  Depth  For
      1  dado  A     99.9..118.1  19.8..300  12..18   280.2   18.2      6  a.shelf, line 7

    == a.shelf, b.shelf ==
    Make 2, as described for a.shelf.
    Blank: 576 long (grain) x 280 wide x 18 thick, ply
    In the piece: X runs right, Y runs backward, face A looks up
    Tongue: left end, 6 long x 280 wide x 18 thick, into cut 1 of a.left, clearance 0.2
    Tongue: right end, 6 long x 280 wide x 18 thick, into cut 1 of a.right, clearance 0.2
    No cuts.
    """
}

test "cuts of different kinds don't match, though they leave the same wood" {
  shiplap = """
    {stock}
    panel a ply x 0..100 y 0.. z 0..700
    panel b ply x a..191 y 0.. z 0..700
    rabbet b into a depth 9 thickness 9 flush front
    """
  expect can_swap(plan_of(shiplap), 0, 1)
  expect shared(shiplap) == ""
}

test "nor do cuts whose width and depth have changed places" {
  steps = """
    {stock}
    panel a ply x 0..100  y 0..    z 0..700
    panel b ply x 0..100  y 500..  z 0..700
    panel c ply x ..100   y a..200 z 0..700
    panel d ply x b..300  y 500..  z 0..700
    rabbet c into a depth 9
    rabbet d into b depth 18 thickness 9 flush back
    """
  expect can_swap(plan_of(steps), 0, 1)
  expect shared(steps) == ""
}

test "cuts that only match in a mirror share a sheet if the wood has no hand" {
  // One end has a rabbet and the other a cheek of the same size, and the groove is off center.
  boards = """
    {stock}
    panel a     ply x 0..300   y 0..  z 0..100
    panel b     ply x 0..300   y ..90 z 0..100
    panel floor ply x 50..241  y a..b z 10..
    panel c     ply x -50..a   y 0..  z 0..100
    panel d     ply x -60..b   y ..90 z 0..100
    panel e     ply x a..370   y 0..  z 0..100
    panel f     ply x b..380   y ..90 z 0..100
    rabbet a into c depth 9 thickness 9 flush front
    rabbet e into a depth 9 thickness 9 flush back
    rabbet b into d depth 9 thickness 9 flush back
    rabbet f into b depth 9 thickness 9 flush front
    dado floor into a, b depth 5
    """
  expect shared(boards) == "a b"
  expect shared(boards.replace("50..241", "50..240")) == ""
}

const table_frame = """
  material oak 45
  material apron 18
  clearance 0.2
  panel fl oak x 0.. y 0..45 z 0..720
  panel fr oak x ..900 y 0..45 z 0..720
  panel bl oak x 0.. y 555..600 z 0..720
  panel br oak x ..900 y 555..600 z 0..720
  panel front apron x fl..fr y 6.. z 620..720
  panel back apron x bl..br y ..594 z 620..720
  panel left apron x 6.. y fl..bl z 620..720
  panel right apron x ..894 y fr..br z 620..720
  tenon front into fl, fr depth 20
  tenon back into bl, br depth 20
  tenon left into fl, bl depth 20
  tenon right into fr, br depth 20
  """

test "a table's four legs share a sheet" {
  expect all_sheets(table_frame, is_batched: true) == """
    Machining sheets for 8 panels. Unit: mm.

    == fl, fr, bl, br ==
    Make 4, as described for fl.
    Blank: 720 long (grain) x 45 wide x 45 thick, oak
    In the piece: X runs up, Y runs forward, face A looks right
    Cut  Kind     Face       X             Y           Z           Length  Width  Depth  For
      1  mortise  A          625.9..714.1  26.9..33.1  24.8..45      88.2    6.2   20.2  front, line 12
      2  mortise  near edge  625.9..714.1  0..20.2     11.9..18.1    88.2    6.2   20.2  left, line 14

    == front, back ==
    Make 2, as described for front.
    Blank: 850 long (grain) x 100 wide x 18 thick, apron
    In the piece: X runs right, Y runs down, face A looks backward
    Tenon: left end, 20 long x 88 wide x 6 thick, into cut 1 of fl, clearance 0.2
    Tenon: right end, 20 long x 88 wide x 6 thick, into fr, clearance 0.2
    Cut  Kind      Face       X         Y        Z       Length  Width  Depth  For
      1  cheek     B          0..20     0..100   0..6       100     20      6  fl, line 12
      2  cheek     A          0..20     0..100   12..18     100     20      6  fl, line 12
      3  shoulder  far edge   0..20     94..100  0..18       18     20      6  fl, line 12
      4  shoulder  near edge  0..20     0..6     0..18       18     20      6  fl, line 12
      5  cheek     B          830..850  0..100   0..6       100     20      6  fr, line 12
      6  cheek     A          830..850  0..100   12..18     100     20      6  fr, line 12
      7  shoulder  far edge   830..850  94..100  0..18       18     20      6  fr, line 12
      8  shoulder  near edge  830..850  0..6     0..18       18     20      6  fr, line 12

    == left, right ==
    Make 2, as described for left.
    Blank: 550 long (grain) x 100 wide x 18 thick, apron
    In the piece: X runs backward, Y runs up, face A looks right
    Tenon: left end, 20 long x 88 wide x 6 thick, into cut 2 of fl, clearance 0.2
    Tenon: right end, 20 long x 88 wide x 6 thick, into bl, clearance 0.2
    Cut  Kind      Face       X         Y        Z       Length  Width  Depth  For
      1  cheek     B          0..20     0..100   0..6       100     20      6  fl, line 14
      2  cheek     A          0..20     0..100   12..18     100     20      6  fl, line 14
      3  shoulder  near edge  0..20     0..6     0..18       18     20      6  fl, line 14
      4  shoulder  far edge   0..20     94..100  0..18       18     20      6  fl, line 14
      5  cheek     B          530..550  0..100   0..6       100     20      6  bl, line 14
      6  cheek     A          530..550  0..100   12..18     100     20      6  bl, line 14
      7  shoulder  near edge  530..550  0..6     0..18       18     20      6  bl, line 14
      8  shoulder  far edge   530..550  94..100  0..18       18     20      6  bl, line 14
    """
}

test "the odd step of a default tenon gives each leg its own" {
  sheets = all_sheets(table_frame.replace("apron 18", "apron 19"), is_batched: true)
  expect sheets.lines().filter(line => line.starts_with("==")).join(" ")
    == "== fl == == fr == == bl == == br == == front, back == == left, right =="
}
