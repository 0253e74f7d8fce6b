import sim
import ./geometry { Span }
import ./test_support/helpers { block, complaints, piece_of }

test "panels are placed by their measured thickness, and against each other" {
  piece = piece_of("""
    material ply 18.2
    let width = 600, half = width / 2
    panel left  ply x 0..         y 0..half          z 0..700
    panel right ply x ..width     y 0..back(left)    z 0..700 grain y
    panel shelf ply x left..right y ply..half        z ..top(left) - 100
    """)
  expect piece.panels.map(panel => panel.drawn.block) == [
    block((0, 18_200), (0, 300_000), (0, 700_000)),
    block((581_800, 600_000), (0, 300_000), (0, 700_000)),
    block((18_200, 581_800), (18_200, 300_000), (581_800, 600_000)),
  ]
  expect piece.panels.map(panel => (panel.thin_axis, panel.grain)) == [(:x, :z), (:x, :y), (:z, :x)]
}

test "a mistake points to the lines that its numbers came from, and to no others" {
  expect complaints("""
    material ply 18
    let height = 30
    let depth = 300
    let inside = height - 2 * ply
    panel side ply x 0.. y 0..depth z 0..inside
    """)
    == "5 (1 2 4): the range `z 0..-6` is empty"
}

test "names are checked" {
  expect complaints("let a = b") == "1: `b` isn't defined above this line"
  expect complaints("let a = 1\nmaterial a 2") == "2 (1): `a` is already defined"
  expect complaints("let a = 1\npanel p a x 0.. y 0..1 z 0..1")
    == "2 (1): `a` is a dimension, but a material is needed here"
  expect complaints("material m 1\nlet a = top(m)")
    == "2 (1): `m` is a material, but a panel is needed here"
  expect complaints("material m 1\npanel p m x 0.. y 0..1 z 0..1\nlet a = p")
    == "3 (2): `p` is a panel, but a number such as `top(p)` is needed here"
}

test "numbers are checked" {
  expect complaints("let a = 0\nlet b = 1 / a") == "2 (1): this divides by zero"
  expect complaints("material m 0.0004") == "1: a thickness has to be more than 0, but is 0"
  expect complaints("material m 1000001") == "1: lengths and positions can't go beyond 1,000,000"
  expect complaints("material m 1\npanel p m x 1000000.. y 0..1 z 0..1")
    == "2 (1): lengths and positions can't go beyond 1,000,000"
}

test "a panel has one thickness, and its grain lies in its face" {
  expect complaints("material m 1\npanel p m z 0..1 {each("x 0..1 y 0..1", "x 0.. y ..1")}")
    == "2: exactly one range has to be open, as in `x 0..`, for the thickness"
  expect complaints("material m 1\npanel p m x 0.. y 0..1 z 0..1 grain x")
    == "2: the grain can't run along x, through the panel's thickness"
}

const three_panels = """
  material ply 18
  panel a ply x 0.. y 0..9 z 0..9
  panel b ply x a.. y 0..9 z 0..9
  panel c ply x b.. y 0..9 z 0..9
  """

test "a joint takes its own clearance, or else the nearest one above it" {
  piece = piece_of("""
    {three_panels}
    clearance 0.2
    dado a, b into c depth ply / 3
    rabbet a into b, c depth 9 clearance 0.05
    clearance 0
    dado c into a depth 1
    """)
  expect piece.joints.map(
    joint => (joint.guest, joint.host, joint.depth?.steps, joint.clearance.steps)
  ) == [(0, 2, 6000, 200), (1, 2, 6000, 200), (0, 1, 9000, 50), (0, 2, 9000, 50), (2, 0, 1000, 0)]
}

test "a joint's names and numbers are checked" {
  expect complaints("{three_panels}\ndado a into b depth 6")
    == "5: this joint needs a `clearance`, on its line or above it"
  expect complaints("clearance -0.1") == "1: a clearance can't be negative, but is -0.1"
  expect complaints("{three_panels}\ndado a into b depth 0 clearance 0")
    == "5: a depth has to be more than 0, but is 0"
  expect complaints("{three_panels}\ndado a into a depth 6 clearance 0")
    == "5: `a` can't be joined to itself"
  expect complaints("{three_panels}\ndado a into ply depth 6 clearance 0")
    == "5 (1): `ply` is a material, but a panel is needed here"
}

// Lines 1 to 8.
const corner = """
  material ply 18
  clearance 0.2
  let depth = 300, width = 1
  assembly corner(width, stock) \{
    panel side stock x -50.. y 0..depth z 0..100
    panel base ply x side..left(side) + width y 0..depth z 10..
    dado base into side depth stock / 3
  }
  """

test "each use of an assembly has its own sizes, stock and joints" {
  piece = piece_of("""
    {corner}
    material thin 12
    clearance 0.5
    place a = corner(200, ply)
    place b = corner(400 * width, thin) x a + 5.. y ..1000 z a.base..
    """)
  expect piece.panels.map(panel => (panel.name, panel.material, panel.drawn.block)) == [
    ("a.side", "ply", block((0, 18_000), (0, 300_000), (0, 100_000))),
    ("a.base", "ply", block((18_000, 200_000), (0, 300_000), (10_000, 28_000))),
    ("b.side", "thin", block((205_000, 217_000), (700_000, 1_000_000), (28_000, 128_000))),
    ("b.base", "ply", block((217_000, 605_000), (700_000, 1_000_000), (38_000, 56_000))),
  ]
  expect piece.joints.map(
    joint => (joint.guest, joint.host, joint.depth?.steps, joint.clearance.steps)
  ) == [(1, 0, 6000, 200), (3, 2, 4000, 200)]
}

test "assemblies nest, and their panels can be joined from outside" {
  piece = piece_of("""
    {corner}
    assembly pair \{
      place low = corner(200, ply)
      place high = corner(200, ply) z low..
    }
    place all = pair z 1000..
    panel end ply x all.. y 0..depth z bottom(all.high)..top(all)
    dado all.high.base into end depth 6
    """)
  expect piece.panels[4].drawn.block
    == block((200_000, 218_000), (0, 300_000), (1_100_000, 1_200_000))
  expect piece.joints.map(joint => (joint.guest, joint.host)) == [(1, 0), (3, 2), (3, 4)]
}

test "a mistake within an assembly also points to the line that placed it" {
  expect complaints(
    "{corner}\nlet tiny = 9\nplace a = corner(200, ply)\nplace b = corner(tiny, ply)"
  ) == "6 (1 5 9 11): the range `x -32..-41` is empty"
  expect complaints("{corner}\nplace a = corner(200)")
    == "9 (4): `corner` takes 2 arguments, but is given 1"
  expect complaints("{corner}\nplace a = corner(200, 18)")
    == "5 (4 9): `stock` is a dimension, but a material is needed here"
  expect complaints("assembly none \{\n}\nplace a = none") == "3: `none` has no panels"
}

test "an assembly sees neither itself nor the panels outside it" {
  expect complaints("assembly a \{\nplace b = a\n}\nplace c = a")
    == "2 (4): `a` isn't defined above this line"
  expect complaints("{three_panels}\nassembly d \{\nlet h = top(a)\n}\nplace e = d")
    == "6 (8): `a` isn't defined above this line"
}

test "an assembly sees no name from below it or from what places it, and keeps its own" {
  inner = "assembly a \{\nlet h = w\n}"
  expect complaints("{inner}\nlet w = 1\nplace b = a") == "2 (5): `w` isn't defined above this line"
  expect complaints("{inner}\nassembly b(w) \{\nplace c = a\n}\nplace d = b(1)")
    == "2 (5 7): `w` isn't defined above this line"
  expect complaints("{corner}\nplace a = corner(200, ply)\nclearance -width")
    == "10 (3): a clearance can't be negative, but is -1"
}

test "an assembly's body can't replace an argument" {
  expect complaints("""
    material ply 18
    assembly shelf(w) \{
      let w = 500
      panel board ply x 0..w y 0..250 z 0..
    }
    place one = shelf(800)
    """)
    == "3 (2 6): `w` is already defined"
}

const definitions: List<Text> = [
  "let w = 500",
  "material w 12",
  "panel w ply x 0.. y 0..9 z 0..9",
  "place w = corner(200, ply)",
]

// The heading is on line 10.
fn complaints_of_assembly(above: Str, parameters: Str, body: Str) -> Text {
  arguments = parameters.replace("w", "800")
  complaints(
    """
      {corner}
      {above}
      assembly a({parameters}) \{
        {body}
        panel p ply x 0.. y 0..9 z 0..9
      }
      place b = a({arguments})
      """,
    :building,
  )
}

test "a name is defined only once in an assembly, as a parameter or by any statement" {
  (above, first) = (each("", "let w = 1"), each(definitions))
  expect complaints_of_assembly(above, "w", "") == ""
  expect complaints_of_assembly(above, "", first) == ""

  expect complaints_of_assembly(above, "w, w", "") == "10: `w` is already defined"
  expect complaints_of_assembly(above, "w", first) == "11 (10 14): `w` is already defined"
  for second in definitions {
    expect complaints_of_assembly(above, "", "{first}\n{second}")
      == "12 (11 15): `w` is already defined"
  }
}

test "a joint in an assembly can't use a clearance from below its definition" {
  expect complaints("""
    material ply 18
    assembly tee \{
      panel side ply x 0.. y 0..300 z 0..700
      panel shelf ply x side..500 y 0..300 z 300..
      dado shelf into side depth 6
    }
    clearance 2
    place one = tee
    """)
    == "5 (8): this joint needs a `clearance`, on its line or above it"
}

fn clearance_text(gap: Int?) -> Text {
  if gap is some(mm) { "clearance {mm}" } else { "" }
}

test "an assembly's joint takes the nearest clearance above it, wherever it's placed" {
  (above, inside) = (each(none, some(1)), each(none, some(2)))
  (below, in_placer) = (each(none, some(3)), each(none, some(4)))
  text = """
    {clearance_text(above)}
    assembly tee \{
      {three_panels}
      {clearance_text(inside)}
      dado a into b depth 6
    }
    {clearance_text(below)}
    assembly placer \{
      {clearance_text(in_placer)}
      place one = tee
    }
    place all = {each("tee", "placer")}
    """
  if (inside else above) is some(mm) {
    expect piece_of(text).joints.map(joint => joint.clearance.steps) == [mm * 1000]
  } else {
    expect complaints(text).ends_with("this joint needs a `clearance`, on its line or above it")
  }
}

test "assemblies that nest without end are refused" {
  var text = "assembly a0 \{\n}"
  for level in 1..300 {
    text.add("\nassembly a{level} \{\nplace p = a{level - 1}\n}")
  }

  expect complaints("{text}\nplace p = a299").ends_with("assemblies are nested too deeply")
}

test "an assembly that's placed without a range has to stay within the limit too" {
  expect complaints("""
    material ply 18
    assembly long \{
      panel p ply x 0.. y -1..1000000 z 0..9
    }
    place a = long
    """)
    == "5 (3): lengths and positions can't go beyond 1,000,000"
}

// A tenth of the limit on lengths.
type Tenths = Int where 1 <= it <= 10

test "a range that's left out is `0..`" (below: Tenths, above: Tenths, turn: Axis) {
  left_out = """
    material ply 18
    assembly long \{
      panel p ply x 5.. y -{below}00000..{above}00000 z -9..9
    }
    place a = long turn {turn.name} 90
    """
  given = "{left_out} x 0.. y 0.. z 0.."
  expect complaints(left_out) == complaints(given)
  if below + above <= 10 { expect piece_of(left_out).panels == piece_of(given).panels }
}

test "a turned assembly takes its thicknesses and its grain with it" {
  piece =
    piece_of("{corner}\nplace a = corner(200, ply) turn z {each("90", "-270", "5 * 90")} x ..0")
  expect piece.panels.map(panel => (panel.drawn.block, panel.thin_axis, panel.grain)) == [
    (block((-300_000, 0), (0, 18_000), (0, 100_000)), :y, :x),
    (block((-300_000, 0), (18_000, 200_000), (10_000, 28_000)), :z, :x),
  ]
}

test "turns are made in the order that they're written" {
  piece = piece_of("{corner}\nplace a = corner(200, ply) turn z 90 turn x 90")
  expect piece.panels[0].drawn.block == block((0, 300_000), (0, 100_000), (0, 18_000))
  expect complaints("{corner}\nplace a = corner(200, ply) turn z {each("45", "90.5")}")
    == "9: a turn has to be a multiple of 90 degrees"
}

test "an assembly within a turned one can still be measured" {
  piece = piece_of("""
    {corner}
    assembly pair \{
      place near = corner(200, ply)
      place far = corner(200, ply) y near..
    }
    place all = pair turn z 90
    panel lid ply x left(all.near)..right(all.near) y 0..10 z all..
    """)
  expect piece.panels[4].drawn.block.x == Span { low: 300_000, high: 600_000 }
}

test "a number that's measured from a panel points to the lines that put the panel there" {
  expect complaints("""
    material ply 18.2
    clearance 0.2
    let W = 30
    let H = 400, D = 250
    panel left ply x 0.. y 0..D z 0..H
    panel right ply x ..W y 0..D z 0..H
    panel top ply x left..right y 0..D z ..H
    """)
    == "7 (1 3 5 6): the range `x 18.2..11.8` is empty"
}

test "the trail goes back through an assembly's arguments" {
  expect complaints("""
    material ply 12
    clearance 0.1
    let W = 20
    let inside = W - 2
    assembly tray(w) \{
      panel left ply x 0.. y 0..300 z 0..80
      panel right ply x ..w y 0..300 z 0..80
      panel front ply x left..right y 0.. z 0..80
      rabbet front into left, right depth 6
    }
    place one = tray(inside) turn z 90
    """)
    == "8 (1 3 4 6 7 11): the range `x 12..6` is empty"
}

// Returns the memory that it takes to build `count` copies of some statements, with each copy's
// number in place of N.
fn bytes_to_build(statements: Str, count: Int) -> Int {
  var text = "{corner}\n"
  for number in 0..count { text.add("{statements.replace("N", "{number}")}\n") }
  drawing = syntax.parse(text.lines())
  sim.bytes_allocated(() => { _ = build(drawing) })
}

test "four times the assemblies take about four times the memory" {
  assembly = "assembly aN \{\npanel p ply x 0.. y 0..9 z 0..9\n}"
  expect bytes_to_build(assembly, 400) < 6 * bytes_to_build(assembly, 100)
}

test "no statement costs more for the names that are above it" {
  statement = each(
    "material mN 18",
    "panel pN ply x N.. y 0..9 z 0..9",
    "assembly aN(w) \{\n}",
    "place cN = corner(200, ply) turn z 90",
    "place cN = corner(200, ply)\ndado cN.base into c0.side depth 6",
    "assembly aN \{\nplace c = corner(200 + dN, ply)\n}\nplace bN = aN",
  )
  statements = "let dN = N\n{statement}"
  expect bytes_to_build(statements, 400) < 6 * bytes_to_build(statements, 100)
}
