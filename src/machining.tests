import ./test_support/helpers { block, complaints, plan_of }

// Lines 1 to 3.
const side = "material ply 18\nclearance 0.2\npanel side ply x 0.. y 0..300 z 0..700"
const shelf = "panel shelf ply x side..400 y 0..300 z 100.."

test "a dado lengthens its guest, and only its host is cut" {
  plan = plan_of("{side}\n{shelf}\ndado shelf into side depth 6")
  expect plan.parts[1].blank == block((12_000, 400_000), (0, 300_000), (100_000, 118_000))
  expect plan.parts[1].cuts.is_empty()
  expect plan.parts[0].cuts.map(cut => (cut.face, cut.block))
    == [(:right, block((12_000, 18_000), (0, 300_000), (99_900, 118_100)))]
}

test "a socket makes room for the corner where two tongues meet, whichever comes first" {
  joints: List<Text> = ["rabbet back into side depth 9", "rabbet back into top depth 5"]
  plan = plan_of("""
    {side}
    panel top ply x side..400 y 0..300 z ..700
    panel back ply x side..400 y ..300 z 0..top
    {(if each(true, false) { joints } else { joints.reversed() }).join("\n")}
    """)
  expect plan.parts[0].cuts[0].block == block((9000, 18_000), (281_800, 300_000), (0, 687_200))
}

test "a guest has to be drawn with an edge against its host" {
  expect complaints("""
    {side}
    panel short ply x 18.2..400 y 0..300 z 100..
    panel long ply x 12..400 y 0..300 z 200..
    panel above ply x side..400 y 0..300 z side..
    panel flat ply x ..side y 0..300 z 0..700
    dado short, long, above, flat into side depth 6
    """)
    == """
      8 (1 3 4): `short` doesn't reach `side`: there's a gap of 0.2 along x
      8 (1 3 5): `long` runs into `side` by 6 along x. Draw it without its tongue
      8 (1 3 6): `above` only meets `side` at a corner
      8 (1 3 7): `flat` has its face against `side`, but only an edge can go into a panel
      """
}

test "a dado as deep as its host breaks through" {
  expect complaints("{side}\n{shelf}\nlet housing = 18\ndado shelf into side depth housing")
    == "6 (1 3 4 5): the dado for `shelf` in `side` would break through: it's 18 deep, in 18 of wood"
  expect complaints("{side}\n{shelf}\ndado shelf into side depth 17.999") == ""
}

test "a socket has to suit its place on the host" {
  expect complaints(
    "{side}\npanel top ply x side..400 y 0..300 z ..700\ndado top into side depth 6"
  )
    == "5 (1 2 3 4): the dado for `top` in `side` would break out at the top. Use a rabbet along an edge"
  expect complaints(
    "{side}\npanel low ply x side..400 y 0.1..300 z 50..\ndado low into side depth 6"
  )
    == "5 (2 3 4): the dado for `low` in `side` would break out at the front. Add `through` if it may"
  expect complaints("{side}\n{shelf}\nrabbet shelf into side depth 6")
    == "5 (1 3 4): the rabbet for `shelf` in `side` has to lie along an edge, but z 100..118 isn't flush with either end of 0..700"
}

test "an edge has one tongue" {
  expect complaints("{side}\n{shelf}\ndado shelf into side depth 6\ndado shelf into side depth 6")
    == "6 (3 4 5): `shelf` is already joined to `side`"

  two_hosts = """
    panel post ply x 0.. y 350..400 z 0..700
    panel shelf ply x side..400 y 0..400 z 100..
    dado shelf into side depth 6
    """
  expect complaints("{side}\n{two_hosts}\ndado shelf into post depth 6") == ""
  expect complaints("{side}\n{two_hosts}\ndado shelf into post depth 7")
    == "7 (1 3 4 5 6): the left edge of `shelf` already has a different tongue"
}

test "two panels can't each go into the other" {
  expect complaints("""
    {side}
    panel upper ply x 0.. y 0..300 z side..900
    dado upper into side depth 6
    dado side into upper depth 6
    """)
    == """
      5 (3 4 6): the dado for `upper` in `side` would open on the top edge, which has a tongue
      6 (3 4 5): the dado for `side` in `upper` would open on the bottom edge, which has a tongue
      """
}

const rail = "panel rail ply x side..400 y 100.. z 100..160"

test "a through tenon ends flush, and its mortise goes through on purpose" {
  plan = plan_of("{side}\n{rail}\ntenon rail into side through")
  expect plan.parts[1].blank.x.low == 0
  expect plan.parts[0].cuts[0].name == "through mortise"
  expect plan.parts[0].cuts[0].block == block((0, 18_000), (105_900, 112_100), (105_900, 154_100))
}

test "a tenon that can't be cut or doesn't fit is refused" {
  expect complaints("{side}\n{rail}\ntenon rail into side depth 17.8")
    == "5 (1 2 3 4): the mortise for `rail` in `side` would break through: it's 18 deep, in 18 of wood"
  expect complaints("{side}\n{rail}\nlet t = 19\ntenon rail into side depth 9 thickness t")
    == "6 (1 3 4 5): the tenon on `rail` is thicker than its panel"
  expect complaints(
    "{side}\npanel rail ply x side..400 y 295.. z 0..60\ntenon rail into side depth 9"
  ) == "5 (1 3 4): the tenon on `rail` misses `side`"
  expect complaints(
    "{side}\npanel rail ply x side..400 y 9.. z 0..60\ntenon rail into side depth 9 shoulder 0"
  )
    == "5 (2 3 4): the mortise for `rail` in `side` would break out at the bottom. Give the tenon a larger shoulder"
}

// Lines 4 to 8.
fn stacked(plinth: Int) -> Text {
  """
    let plinth = {plinth}
    panel bottom ply x side..500 y 0..300 z plinth..
    panel lower ply x side..500 y 0..300 z bottom + 200..
    panel upper ply x side..500 y 0..300 z top(lower) + 200..
    dado bottom, lower, upper into side depth 6
    """
}

test "a shelf that's too high points to each shelf below it" {
  expect complaints("{side}\n{stacked(400)}")
    == "8 (1 3 4 5 6 7): `upper` doesn't reach `side`: there's a gap of 136 along z"
  expect plan_of("{side}\n{stacked(60)}").parts[0].cuts.map(cut => cut.block.z.low)
    == [59_900, 277_900, 495_900]
}

test "a panel in an assembly points to the assembly's outer size, and to its turns" {
  expect complaints("""
    material ply 18
    clearance 0.2
    let span = 310
    assembly pair \{
      panel near ply x 0.. y 0..300 z 0..700
      panel far ply x ..span y 0..300 z 0..700
    }
    place unit = pair x ..800
    panel shelf ply x 100..500 y 0..300 z 300..
    dado shelf into unit.near depth 6
    """)
    == "10 (1 3 5 6 8 9): `shelf` runs into `unit.near` by 10 along x. Draw it without its tongue"
  expect complaints("""
    material ply 18
    clearance 0.2
    let swing = 180
    assembly wall \{
      panel side ply x 0..300 y 0.. z 0..700
    }
    place end = wall turn z swing
    panel shelf ply x 18..500 y 0..300 z 300..
    dado shelf into end.side depth 6
    """)
    == "9 (1 3 5 7 8): `shelf` runs into `end.side` by 18 along y. Draw it without its tongue"
}

test "a panel that's drawn with its tongue is told how far it runs in, and not its thickness" {
  expect complaints("""
    {side}
    material thin 5.8
    panel back thin x 8.5..500 y ..300 z 0..700
    rabbet back into side depth 9
    """)
    == "6 (1 3 4 5): `back` runs into `side` by 9.5 along x. Draw it without its tongue"
}

test "the least overlap is named, then the earliest axis, even for a panel that's buried" {
  (ranges, distance) = each(
    ("x 8..400 y 295..400 z 100..", "5 along y"),
    ("x 8..400 y 290..400 z 690..", "10 along x"),
    ("x 0.. y 290..400 z 690..800", "10 along y"),
    ("x 0.. y 100..110 z 100..110", "10 along y"),
  )
  expect complaints("{side}\npanel p ply {ranges}\ndado p into side depth 6")
    == "5 (1 3 4): `p` runs into `side` by {distance}. Draw it without its tongue"
}

// Lines 4 to 10. The rail is thin along y, and its tenon's shoulders are along z.
fn tenon_complaints(y: Int, z: Int, thickness: Int, shoulder: Int) -> Text {
  complaints("""
    {side}
    material oak 21
    let near = {y}
    let low = {z}
    let t = {thickness}
    let s = {shoulder}
    panel rail oak x side..400 y near.. z low..60
    tenon rail into side depth 9 thickness t shoulder s
    """)
}

test "an error about a tenon's thickness leaves out its width and its shoulders" {
  expect tenon_complaints(100, 0, 22, 5)
    == "10 (3 4 5 7 9): the tenon on `rail` is thicker than its panel"
  expect tenon_complaints(295, 0, 7, 5) == "10 (3 4 5 7 9): the tenon on `rail` misses `side`"
  expect tenon_complaints(290, 0, 7, 5)
    == "10 (2 3 4 5 7 9): the mortise for `rail` in `side` would break out at the back"
}

test "an error about a tenon's width leaves out its thickness" {
  expect tenon_complaints(100, 50, 7, 5)
    == "10 (3 6 8 9): the tenon on `rail` has nothing left once its cheeks and shoulders are cut"
  expect tenon_complaints(100, -200, 7, 70) == "10 (3 6 8 9): the tenon on `rail` misses `side`"
  expect tenon_complaints(100, -5, 7, 5)
    == "10 (2 3 6 8 9): the mortise for `rail` in `side` would break out at the bottom. Give the tenon a larger shoulder"
}

test "a shoulder that isn't given points to the material that it's a third of" {
  expect complaints(
    "{side}\nmaterial oak 2.1\npanel rail oak x side..400 y 100.. z -5..60\ntenon rail into side depth 9"
  )
    == "6 (2 3 4 5): the mortise for `rail` in `side` would break out at the bottom. Give the tenon a larger shoulder"
}

// Lines 4 to 7. With `end` at 400 the post is at the shelf's right edge, and at 0 it's at its left.
fn shelf_and_post(end: Int) -> Text {
  """
    let end = {end}
    panel post ply x end.. y 300..350 z 0..700
    panel shelf ply x 18..400 y 0..350 z 100..
    dado shelf into post depth 6
    """
}

test "a joint that has moved to another edge points to the lines that moved it" {
  other_joint = "dado shelf into side depth 7"
  expect complaints("{side}\n{shelf_and_post(400)}\n{other_joint}") == ""
  expect complaints("{side}\n{shelf_and_post(0)}\n{other_joint}")
    == "8 (1 3 4 5 6 7): the left edge of `shelf` already has a different tongue"
}

test "a socket that needed a tongue's wood points to the lines that took the tongue away" {
  lip = "panel lip ply x ..400 y 0..200 z shelf..200\ndado lip into shelf depth 5"
  expect complaints("{side}\n{shelf_and_post(400)}\n{lip}") == ""
  expect complaints("{side}\n{shelf_and_post(0)}\n{lip}")
    == "9 (1 2 4 5 6 7 8): the dado for `lip` in `shelf` would break out at the right. Use a rabbet along an edge"
}

// Lines 4 to 8. The post is at the rail's back edge, so the rail has no tongue to hold the lip.
fn rail_and_lip(rail_range: Str) -> Text {
  complaints("""
    {side}
    panel post ply x 40.. y 0..100 z 0..700
    panel rail ply x 30..100 y {rail_range} z 100..
    panel lip ply x ..100 y -60..0 z rail..200
    dado rail into post depth 6
    dado lip into rail depth 5
    """)
}

test "a host's own line is only shown for another axis if one of its ranges decides both" {
  complaint =
    "the dado for `lip` in `rail` would break out at the right. Use a rabbet along an edge"
  expect rail_and_lip("-60..post") == "8 (1 2 5 6): {complaint}"
  expect rail_and_lip("-60..left(post) - 40") == "8 (1 2 4 5 6): {complaint}"
}
