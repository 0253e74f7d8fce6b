// Builds pieces from their printed sheets, and checks that they go together.
import ./test_support/helpers { complaints, sheet_of }
import ./test_support/workshop { Sheet, Vector, cubes, machine, play }

const axis_names: List<Text> = ["x", "y", "z"]

// The host fills this box. Guests stand against its left and right, and are 4 thick and 3 long.
const host_size: Vector = [8, 12, 14]

type AxisNumber = Int where 0 <= it <= 2
type Start = Int where -1 <= it <= 9
type Width = Int where 4 <= it <= 15
type Depth = Int where 1 <= it <= 8
type Joint = dado | rabbet | tenon

// A guest is thin along z.
data Guest {
  joint: Joint,
  is_through: Bool,
  depth: Depth,
  has_clearance: Bool,
  y: Start,
  width: Width,
  z: Start,
  has_long_grain: Bool,
}

data Scene {
  host_thin_axis: AxisNumber,
  has_other_grain: Bool,
  left: Guest,
  right: Guest?,
  turns: [AxisNumber?; 4],
}

fn Guest.clearance(self) -> Int {
  if @has_clearance { 2 } else { 0 }
}

fn Guest.grain(self) -> Int {
  if @has_long_grain { 0 } else { 1 }
}

fn Guest.comes_out(self) -> Bool { @joint == :tenon and @is_through }

fn Guest.reach(self) -> Int {
  if @comes_out() { host_size[0] } else { @depth }
}

fn Scene.host_grain(self) -> Int {
  (@host_thin_axis + if @has_other_grain { 1 } else { 2 }) % 3
}

fn Guest.text(self, name: Str, x: Str) -> Text {
  var text =
    "panel {name} stock x {x} y {@y}..{@y + @width} z {@z}.. grain {axis_names[@grain()]}\n"
  text.add("{@joint.name} {name} into host clearance {@clearance()}")
  if @is_through { text.add(" through") }
  if not @comes_out() { text.add(" depth {@depth}") }

  // The shoulders have to reach past the clearance, or they'd have nothing to seat on.
  if @joint == :tenon { text.add(" thickness 2 shoulder {1 + @clearance() / 2}") }
  "{text}\n"
}

fn Scene.text(self) -> Text {
  var text = "material stock 4\nmaterial slab {host_size[@host_thin_axis]}\nclearance 1\n"
  text.add("assembly scene \{\npanel host slab")
  for axis, name in axis_names {
    text.add(if axis == @host_thin_axis { " {name} 0.." } else { " {name} 0..{host_size[axis]}" })
  }

  text.add(" grain {axis_names[@host_grain()]}\n{@left.text("left", "-3..host")}")
  if @right is some(right) { text.add(right.text("right", "host..host_end")) }
  text.add("}\nplace it = scene")
  for turn in @turns {
    if turn is some(axis) { text.add(" turn {axis_names[axis]} 90") }
  }

  "let host_end = {host_size[0] + 3}\n{text}"
}

// Machines a panel and puts it back where it was drawn.
fn Scene.make(self, name: Str, grain: Int, thin_axis: Int, corner: Vector) -> Set<Vector> {
  var sheet = machine(sheet_of("it.{name}", @text()))
  for turn in reverse @turns {
    if turn is some(axis) { sheet.turn_back(axis) }
  }

  expect sheet.axes[0][grain] != 0 and sheet.axes[2][thin_axis] != 0
  sheet.stand(corner)
}

fn is_in_host(cube: Vector) -> Bool { [0, 1, 2].all(axis => 0 <= cube[axis] < host_size[axis]) }

// `inward` is the direction along x in which the guest enters the host.
fn check_joint(guest: Guest, wood: Set<Vector>, host: Set<Vector>, inward: Int) {
  expect not wood.has_any(host)

  // The part that shows is whole, and the tongue goes in as far as it was asked to.
  x = if inward == 1 { -3 } else { host_size[0] }
  shown = cubes([x, guest.y, guest.z], [x + 3, guest.y + guest.width, guest.z + 4])
  expect shown.all(cube => wood.has(cube))
  tongue = wood.keys().filter(is_in_host)
  expect Set.of(tongue.map(cube => cube[0])).size == guest.reach()

  floor = if guest.comes_out() {
    none
  } else {
    some(if guest.joint == :tenon { guest.clearance() } else { 0 })
  }

  expect play(tongue, host, 0, inward) == floor

  across = [play(tongue, host, 2, -1), play(tongue, host, 2, 1)].filter_map(gap => gap)
  expect across.size == if guest.joint == :rabbet { 1 } else { 2 }
  expect across.sum() == guest.clearance()

  along = [play(tongue, host, 1, -1), play(tongue, host, 1, 1)].filter_map(gap => gap)
  if guest.joint == :tenon { expect along.size == 2 }
  if guest.joint != :tenon and guest.is_through { expect along.is_empty() }
  if not along.is_empty() { expect along.sum() == guest.clearance() }
}

fn check_goes_together(scene: Scene) {
  host = scene.make("host", scene.host_grain(), scene.host_thin_axis, [0, 0, 0])
  left = scene.make("left", scene.left.grain(), 2, [-3, scene.left.y, scene.left.z])
  check_joint(scene.left, left, host, 1)
  if scene.right is some(guest) {
    right = scene.make("right", guest.grain(), 2, [host_size[0] - guest.reach(), guest.y, guest.z])
    check_joint(guest, right, host, -1)
    expect not right.has_any(left)
  }

  // No daylight shows through the host, unless a through tenon was asked for.
  if not scene.left.comes_out() and not (scene.right?.comes_out() else false) {
    expect Set.of(host.keys().map(cube => (cube[1], cube[2]))).size == host_size[1] * host_size[2]
  }
}

test "whatever gets its sheets goes together" (scene: Scene) {
  if complaints(scene.text()) == "" { check_goes_together(scene) }
}

test "each joint goes together in each of the 24 orientations, with either grain" {
  set_time_limit(120s)
  joint = each(Joint.all)
  left = Guest {
    joint,
    is_through: false,
    depth: 2,
    has_clearance: true,
    y: 3,
    width: 6,
    z: if joint == :rabbet { 0 } else { 3 },
    has_long_grain: each(true, false),
  }

  right = Guest { ..left, depth: 3, y: 2, width: 7, z: 9, joint: :tenon, is_through: true }

  var seen = Set<[Vector; 3]>()
  choices: [AxisNumber?; 4] = [none, 0, 1, 2]
  for code in 0..256 {
    turns = [choices[code % 4], choices[code / 4 % 4], choices[code / 16 % 4], choices[code / 64]]
    var probe = Sheet { size: [0, 0, 0], axes: [[1, 0, 0], [0, 1, 0], [0, 0, 1]], wood: [] }
    for axis in turns.filter_map(turn => turn).reversed() { probe.turn_back(axis) }
    if not seen.add(probe.axes) { continue }

    host_thin_axis = seen.size % 3
    check_goes_together(Scene {
      host_thin_axis,
      has_other_grain: left.has_long_grain,
      left,
      right,
      turns,
    })
  }

  expect seen.size == 24
}

test "panels whose tenons lock each other get their sheets, since every joint fits" {
  text = """
    material ply 18
    clearance 0.2
    panel a ply x 18..200 y 0..250 z 0..
    panel b ply x 0.. y 0..200 z 0..200
    panel c ply x 0..200 y 200.. z 18..200
    tenon a into b depth 9 shoulder 60
    tenon b into c depth 9 shoulder 60
    tenon c into a depth 9 shoulder 60
    """
  expect sheet_of("a", text) == """
    Blank: 250 long (grain) x 191 wide x 18 thick, ply
    In the piece: X runs backward, Y runs left, face A looks up
    Tenon: far edge, 9 long x 130 wide x 6 thick, into cut 1 of b, clearance 0.2
    Cut  Kind      Face       X             Y            Z        Length  Width  Depth  For
      1  mortise   A          205.9..212.1  59.9..140.1  8.8..18    80.2    6.2    9.2  c, line 8
      2  cheek     B          0..250        182..191     0..6        250      9      6  b, line 6
      3  cheek     A          0..250        182..191     12..18      250      9      6  b, line 6
      4  shoulder  left end   0..60         182..191     0..18        18      9     60  b, line 6
      5  shoulder  right end  190..250      182..191     0..18        18      9     60  b, line 6
    """
  expect sheet_of("b", text) == """
    Blank: 209 long (grain) x 200 wide x 18 thick, ply
    In the piece: X runs backward, Y runs up, face A looks right
    Tenon: right end, 9 long x 80 wide x 6 thick, into cut 1 of c, clearance 0.2
    Cut  Kind      Face       X            Y          Z        Length  Width  Depth  For
      1  mortise   A          59.9..190.1  5.9..12.1  8.8..18   130.2    6.2    9.2  a, line 6
      2  cheek     B          200..209     0..200     0..6        200      9      6  c, line 7
      3  cheek     A          200..209     0..200     12..18      200      9      6  c, line 7
      4  shoulder  near edge  200..209     0..60      0..18        18      9     60  c, line 7
      5  shoulder  far edge   200..209     140..200   0..18        18      9     60  c, line 7
    """
  expect sheet_of("c", text) == """
    Blank: 200 long (grain) x 191 wide x 18 thick, ply
    In the piece: X runs right, Y runs up, face A looks forward
    Tenon: near edge, 9 long x 80 wide x 6 thick, into cut 1 of a, clearance 0.2
    Cut  Kind      Face       X          Y            Z        Length  Width  Depth  For
      1  mortise   A          5.9..12.1  50.9..131.1  8.8..18    80.2    6.2    9.2  b, line 7
      2  cheek     A          0..200     0..9         12..18      200      9      6  a, line 8
      3  cheek     B          0..200     0..9         0..6        200      9      6  a, line 8
      4  shoulder  left end   0..60      0..9         0..18        18      9     60  a, line 8
      5  shoulder  right end  140..200   0..9         0..18        18      9     60  a, line 8
    """
}
