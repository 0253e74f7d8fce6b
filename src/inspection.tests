import sim
import ./test_support/helpers { complaints }
import ./test_support/samples { cabinet }

// Lines 1 and 2.
const stock = "material ply 18\nclearance 0.2"

test "panels may touch, but not overlap" {
  side = "panel side ply x 0.. y 0..300 z 0..700"
  expect complaints("{stock}\n{side}\npanel shelf ply x 18..400 y 0..300 z 100..") == ""
  expect complaints("{stock}\n{side}\npanel shelf ply x 17.999..400 y 0..300 z 100..")
    == "4 (1 3): `side` and `shelf` run into each other, within x 17.999..18 y 0..300 z 100..118"
}

test "a tongue can't run into a panel that has no socket for it" {
  drawing = """
    panel side ply x 0.. y 0..300 z 0..700
    panel post ply x 0.. y 300..350 z 0..700
    panel shelf ply x side..400 y 0..350 z 100..
    dado shelf into side
    """
  expect complaints("{stock}\n{drawing}, post depth 6") == ""
  expect complaints("{stock}\n{drawing} depth 6")
    == "6 (1 3 4 5): `post` and `shelf` run into each other, within x 12..18 y 300..350 z 100..118"
}

test "a back can share its corners with the joints of a case" {
  expect complaints("""
    {stock}
    panel side ply x 0.. y 0..300 z 0..700
    panel top ply x side..400 y 0..300 z ..700
    panel back ply x side..400 y ..300 z 0..top
    rabbet top into side depth {each(6, 9, 12)}
    rabbet back into side, top depth 9 {each("", "through")}
    """)
    == ""
}

// Lines 3 to 7: a shelf on each side of a divider.
fn divider(right_height: Str, right_depth: Str) -> Text {
  complaints("""
    {stock}
    panel divider ply x 300.. y 0..300 z 0..700
    panel a ply x 0..divider y 0..300 z 100..
    panel b ply x divider..600 y 0..300 z {right_height}..
    dado a into divider depth 9
    dado b into divider depth {right_depth}
    """)
}

test "dados from opposite faces can't meet" {
  expect divider(each("100", "118.2"), "9")
    == "7 (1 2 3 4 5 6): the dado for `b` in `divider` would break through into the dado for `a` in `divider`"
  expect divider("100", "8.999") == ""
  expect divider("118.201", "12") == ""
}

test "two mortises can't meet inside a leg" {
  corner = """
    material post 40
    panel leg post x 0..40 y 0.. z 0..700
    panel a ply x leg..500 y 11.. z 600..690
    panel b ply x 11.. y leg..500 z 600..690
    tenon a, b into leg depth
    """
  expect complaints("{stock}\n{corner} 16.6") == ""
  expect complaints("{stock}\n{corner} 16.7")
    == "7 (1 2 3 4 5 6): the mortise for `b` in `leg` would break through into the mortise for `a` in `leg`"
}

test "through mortises can't cut the middle out of a panel" {
  ring = """
    panel top ply x 0..300 y 0..300 z 400..
    panel a ply x 100..200 y ..100 z 0..top
    panel b ply x 100..200 y 200.. z 0..top
    panel c ply x ..100 y 100..200 z 0..top
    panel d ply x 200.. y 100..200 z 0..top
    tenon a, b, c, d into top thickness 18
    """
  expect complaints("{stock}\n{ring} through shoulder {each("0.1", "0.2")}") == """
    8 (1 2 3 4 6): the mortise for `c` in `top` would break through into the mortise for `a` in `top`
    8 (1 2 3 4 7): the mortise for `d` in `top` would break through into the mortise for `a` in `top`
    """
  expect complaints("{stock}\n{ring} through shoulder 0.201") == ""
  expect complaints("{stock}\n{ring} depth 9 shoulder {each("0.101", "0.2")}") == ""
  expect complaints("{stock}\n{ring} depth 9 shoulder 0.1").count("nothing to seat on") == 4
}

test "a groove may run out beside a tenon, but not through it" {
  door = """
    material thin 6
    panel stile ply x 0..60 y 0.. z 0..500
    panel rail ply x stile..300 y 0.. z 0..60
    panel field thin x stile..300 y 6.. z rail..400
    dado field into stile, rail depth 10
    tenon rail into stile depth 30 shoulder
    """
  expect complaints("{stock}\n{door} 10") == ""
  expect complaints("{stock}\n{door} 9.9")
    == "8 (1 2 3 4 5 6 7): the dado for `field` in `rail` would cut into the tenon for `stile`"
}

test "two dados need a wall between them" {
  shelves = """
    panel side ply x 0.. y 0..300 z 0..700
    panel a ply x side..400 y 0..300 z 100..
    panel b ply x side..400 y 0..300 z a + GAP..
    dado a, b into side depth 6
    """
  expect complaints("{stock}\n{shelves.replace("GAP", "0.201")}") == ""
  expect complaints("{stock}\n{shelves.replace("GAP", "0.2")}") == """
    6 (1 2 3 4 5): the dado for `a` in `side` would be loose, since other cuts leave it nothing to bear on at the top
    6 (1 2 3 4 5): the dado for `b` in `side` would be loose, since other cuts leave it nothing to bear on at the bottom
    """
}

test "a tongue that another cut thins all the way along is loose" {
  expect complaints("""
    {stock}
    panel post ply x 0.. y 0..10 z 0..700
    panel shelf ply x post..400 y 0..300 z 100..
    panel lip ply x post + 1..400 y 0.. z shelf..200
    dado shelf into post depth 6
    rabbet lip into shelf depth 5 through
    """)
    == "6 (1 2 3 4 5 7): the dado for `shelf` in `post` would be loose, since other cuts leave it nothing to bear on at the top"
}

// Lines 3 and 4.
const side_and_rail =
  "panel side ply x 0.. y 0..300 z 0..700\npanel rail ply x side..400 y 100.. z 100..160"

const unseated = "the mortise for `rail` in `side` would be loose, since the cuts leave the tenon's shoulders nothing to seat on"

test "a tenon's shoulders can't be lost in its mortise's clearance" {
  drawing = "{side_and_rail}\ntenon rail into side {each("through", "depth 9")}"
  expect complaints("{stock}\n{drawing} thickness 17.8 shoulder 0.1") == "5 (1 2 3 4): {unseated}"
  expect complaints("{stock}\n{drawing} thickness 17.799 shoulder 0.1") == ""
  expect complaints("{stock}\n{drawing} thickness 17.8 shoulder 0.101") == ""
}

test "a groove can't take away all that a tenon's shoulders seat on" {
  drawing = """
    {side_and_rail}
    panel wall ply x side..400 y 100.. z 300..600
    tenon rail into side through
    dado wall into side depth 9
    """
  expect complaints("{stock}\n{drawing}") == ""
  expect complaints("{stock}\n{drawing} through") == "6 (1 2 3 4 5 7): {unseated}"
}

test "two assemblies in one place are blamed on the line that placed the second" {
  expect complaints(
    "{stock}\nassembly one \{\npanel p ply x 0.. y 0..9 z 0..90\n}\nplace a = one\nplace b = one y 8.."
  ) == "7 (1 4 6): `a.p` and `b.p` run into each other, within x 0..18 y 8..9 z 0..90"
}

test "panels that run into each other point to the lines for all three axes" {
  expect complaints("""
    {stock}
    let rise = 60
    panel low ply x 0.. y 0..300 z 0..100
    panel high ply x 0.. y 0..300 z rise..400
    """)
    == "5 (1 3 4): `low` and `high` run into each other, within x 0..18 y 0..300 z 60..100"
}

test "drawers that run into each other point to the shelf that's too high" {
  drawing = cabinet.utf8_lossy().replace("z ..19 ", "z ..20 ")
  shelf = drawing.lines().find_where(line => line.contains("z ..20 ")) else panic("it's replaced")
  first = complaints(drawing).cut(':').0
  expect first.contains(" {shelf + 1} ")
}

test "a panel that runs into a side doesn't point to the shelves that the side holds elsewhere" {
  expect complaints("""
    {stock}
    panel side ply x 0.. y 0..300 z 0..700
    panel shelf ply x side..400 y 0..300 z 100..
    dado shelf into side depth 6
    panel rail ply x 12..400 y 0..300 z 500..
    """)
    == "6 (1 2 3): `side` and `rail` run into each other, within x 12..18 y 0..300 z 500..518"
}

test "those shelves are shown if two of their clearances could have made room" {
  drawing = """
    panel side ply x 0.. y 0..300 z 0..700
    panel shelf ply x side..400 y 0..300 z 100..
    dado shelf into side depth 6
    panel rail ply x START..400 y 0..300 z 500..
    """
  expect complaints("{stock}\n{drawing.replace("START", "17.6")}").starts_with("6 (1 2 3 4 5): ")
  expect complaints("{stock}\n{drawing.replace("START", "17.599")}").starts_with("6 (1 2 3): ")
}

// Lines 3 to 7. The shelf's cheeks are 6 deep, and end at x 18.
fn lined(start: Str, depth: Str) -> Text {
  complaints("""
    {stock}
    panel side ply x 0.. y 0..300 z 0..700
    panel shelf ply x side..500 y 0..300 z 300..
    panel liner ply x {start}.. y 0..300 z shelf..600
    dado shelf into side depth 8 thickness 6
    dado liner into shelf depth {depth} clearance 0
    """)
}

test "a socket and a cheek can't cut a tongue off, or leave it on by a line" {
  expect lined("18", each("12", "13"))
    == "7 (1 2 3 4 5 6): the cuts would leave `shelf` in 2 pieces, one of them within x 10..18 y 0..300 z 306..312"
  expect lined("18", "11.999") == ""
  expect lined("18.001", "13") == ""
}

test "a socket's wall can't be wood that a cheek has taken" {
  expect lined("18", "6.001") == ""
  expect lined("18", "6")
    == "7 (1 2 3 4 5 6): the dado for `liner` in `shelf` would be loose, since other cuts leave it nothing to bear on at the left"
}

// Each face has `count` dados, which reach past those of the other, and stop in different places.
fn crowded_divider(count: Int, step: Int) -> Text {
  var text = "panel mid ply x 0.. y 0..250 z 0..{60 * count + 100}"
  for n in 0..count {
    text.add("\npanel s{n} ply x mid..300 y {10 + n * step % 101}..250 z {40 + 60 * n}..")
    text.add("\npanel t{n} ply x -200..mid y 0..{240 - n * step % 97} z {70 + 60 * n}..")
    text.add("\ndado s{n}, t{n} into mid depth 12")
  }

  text
}

// These give the divider two thin tongues, and cut both of them off.
const severing = """
  panel base ply x -50..600 y 0..250 z ..mid
  panel lid ply x -50..600 y 0..250 z mid..
  panel low ply x mid..300 y 0..250 z base..
  panel high ply x mid..300 y 0..250 z ..lid
  dado mid into base, lid depth 8 thickness 6 flush right
  dado low, high into mid depth 6
  """

// Wood that's carved into more blocks takes more memory, and that's steadier to measure than time.
test "four times the dados take about four times the memory, however they lie" {
  set_time_limit(120s)
  (step, turn) = (each(1, 37), each("", "turn x 90", "turn y 90", "turn z 90 turn x 90"))
  is_severed = each(false, true)
  [few, many] = [25, 100].map(count => {
    body = "{crowded_divider(count, step)}\n{if is_severed { severing } else { "" }}"
    sim.bytes_allocated(() => {
      said = complaints("{stock}\nassembly a \{\n{body}\n}\nplace p = a {turn}")
      expect if is_severed { said.contains("`p.mid` in 3 pieces") } else { said == "" }
    })
  }) else panic("there are two counts")

  expect many < 6 * few
}

test "of two loose tongues that are as small, the error is about the lower" {
  body = "{crowded_divider(each(1, 2, 20), 1)}\n{severing}"
  expect complaints("{stock}\nassembly a \{\n{body}\n}\nplace p = a {each("", "turn x 180")}")
    .ends_with("in 3 pieces, one of them within x 212..218 y 0..250 z 10..17.9")
}

test "one of two tied pieces is named, and the last joint to touch it is marked" {
  expect complaints("""
    material ply 18
    clearance 0.2
    panel mid ply x 0.. y 0..250 z 0..500
    panel base ply x -50..600 y 0..250 z ..mid
    panel lid ply x -50..600 y 0..250 z mid..
    panel low ply x mid..300 y 0..250 z base..
    panel high ply x mid..300 y 0..250 z ..lid
    dado mid into base, lid depth 8 thickness 6 flush right
    dado low, high into mid depth 6
    """)
    == "9 (1 2 3 4 5 6 7 8): the cuts would leave `mid` in 3 pieces, one of them within x 12..18 y 0..250 z -8..-0.1"
}

test "thick wood in the way counts as thin if the cuts, made in order, slice it thin" {
  drawing = """
    material liner 16
    panel side ply x 0.. y 0..30 z 0..700
    panel a ply x side..400 y 20..30 z 100..
    panel b ply x side..400 y 10..30 z 150..
    panel c ply x side..400 y 0..30 z 200..
    panel d ply x side..400 y 0..30 z 250..
    panel e ply x side..400 y 0..30 z 300..
    dado ORDER, c, d, e into side depth 16 clearance 0
    panel far ply x side..400 y 0..30 z 600..
    dado far into side depth 6 clearance 5
    panel inside liner x 2.. y 0..30 z 100..318
    """
  overlap = "`side` and `inside` run into each other, within x 2..18 y 0..30 z 100..318"
  expect complaints("{stock}\n{drawing.replace("ORDER", "a, b")}")
    == "13 (1 3 4 5 6 7 8 9 10 11 12): {overlap}"
  expect complaints("{stock}\n{drawing.replace("ORDER, c", "c, a, b")}")
    == "13 (1 3 4 5 6 7 8 9 10 12): {overlap}"
}
