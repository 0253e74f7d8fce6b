import ./helpers { block, summary }

fn built(text: Str) -> Piece { build(syntax.parse(text.lines())) }

fn complaint(text: Str) -> Text {
  _ = built(text) catch problem.Problem(problem) { return summary(problem) }
  "no complaint"
}

test "panels are placed by their measured thickness, and against each other" {
  piece = built("""
    material ply 18.2
    let width = 600, half = width / 2
    panel left  ply x 0..         y 0..half          z 0..700
    panel right ply x ..width     y 0..back(left)    z 0..700 grain y
    panel shelf ply x left..right y ply..half        z ..top(left) - 100
    """)
  expect piece.panels.map(panel => panel.drawn) == [
    block((0, 18_200), (0, 300_000), (0, 700_000)),
    block((581_800, 600_000), (0, 300_000), (0, 700_000)),
    block((18_200, 581_800), (18_200, 300_000), (581_800, 600_000)),
  ]
  expect piece.panels.map(panel => (panel.thin_axis, panel.grain)) == [(:x, :z), (:x, :y), (:z, :x)]
}

test "a mistake points to the lines that its numbers came from, and to no others" {
  expect complaint("""
    material ply 18
    let height = 30
    let depth = 300
    let inside = height - 2 * ply
    panel side ply x 0.. y 0..depth z 0..inside
    """)
    == "5 (1 2 4): the range `z 0..-6` is empty"
}

test "names are checked" {
  expect complaint("let a = b") == "1: `b` isn't defined above this line"
  expect complaint("let a = 1\nmaterial a 2") == "2 (1): `a` is already defined"
  expect complaint("let a = 1\npanel p a x 0.. y 0..1 z 0..1")
    == "2 (1): `a` is a dimension, but a material is needed here"
  expect complaint("material m 1\nlet a = top(m)")
    == "2 (1): `m` is a material, but a panel is needed here"
  expect complaint("material m 1\npanel p m x 0.. y 0..1 z 0..1\nlet a = p")
    == "3 (2): `p` is a panel, but a number such as `top(p)` is needed here"
}

test "numbers are checked" {
  expect complaint("let a = 0\nlet b = 1 / a") == "2 (1): this divides by zero"
  expect complaint("material m 0.0004") == "1: a thickness has to be more than 0, but is 0"
  expect complaint("material m 1000001") == "1: lengths and positions can't go beyond 1,000,000"
  expect complaint("material m 1\npanel p m x 1000000.. y 0..1 z 0..1")
    == "2 (1): lengths and positions can't go beyond 1,000,000"
}

test "a panel has one thickness, and its grain lies in its face" {
  expect complaint("material m 1\npanel p m z 0..1 {each("x 0..1 y 0..1", "x 0.. y ..1")}")
    == "2: exactly one range has to be open, as in `x 0..`, for the thickness"
  expect complaint("material m 1\npanel p m x 0.. y 0..1 z 0..1 grain x")
    == "2: the grain can't run along x, through the panel's thickness"
}

const three_panels = """
  material ply 18
  panel a ply x 0.. y 0..9 z 0..9
  panel b ply x a.. y 0..9 z 0..9
  panel c ply x b.. y 0..9 z 0..9
  """

test "a joint takes its own clearance, or else the nearest one above it" {
  piece = built("""
    {three_panels}
    clearance 0.2
    dado a, b into c depth ply / 3
    rabbet a into b, c depth 9 clearance 0.05
    clearance 0
    dado c into a depth 1
    """)
  expect piece.joints.map(
    joint => (joint.guest, joint.host, joint.depth?.steps, joint.clearance.steps)
  ) == [(0, 2, 6000, 200), (1, 2, 6000, 200), (0, 1, 9000, 50), (0, 2, 9000, 50), (2, 0, 1000, 0)]
}

test "a joint's names and numbers are checked" {
  expect complaint("{three_panels}\ndado a into b depth 6")
    == "5: this joint needs a `clearance`, on its line or above it"
  expect complaint("clearance -0.1") == "1: a clearance can't be negative, but is -0.1"
  expect complaint("{three_panels}\ndado a into b depth 0 clearance 0")
    == "5: a depth has to be more than 0, but is 0"
  expect complaint("{three_panels}\ndado a into a depth 6 clearance 0")
    == "5: `a` can't be joined to itself"
  expect complaint("{three_panels}\ndado a into ply depth 6 clearance 0")
    == "5 (1): `ply` is a material, but a panel is needed here"
}
