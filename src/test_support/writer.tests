// Writes a sketch in one of the many ways that draw the same piece: with some of its boards in
// nested assemblies that are turned into place, and with positions measured from other boards.
import random { Rng }
import ./sketch { Board, Box, Joint, Sketch, Way, pick, ways }

// With `steps`, each unit is the program's smallest, so that halves have to round. The others are
// in mm. `tagged` follows a number with its axis, as typos.tests expects, and `tangled` lets one
// number move things along several axes.
pub type Style = steps | tagged | tangled

// `sketch` has its joints in the order that they were written.
pub data Written { text: Text, names: List<Text>, sketch: Sketch }

pub fn write(sketch: Sketch, style: Style, seed: Int) -> Written {
  var writer = Writer { rng: random.new(seed), style, sketch }
  if style == :tangled { writer.heading.add("let slide = 0\n") }
  for index, board in sketch.boards {
    gives_shoulder = sketch.joints.any(joint => {
      joint.guest == index and joint.kind == :tenon and joint.shoulder is none
    })

    axis = if gives_shoulder { none } else { some(board.thin) }
    thickness = writer.number(board.box.size(board.thin), axis)
    writer.heading.add("material stock_{letter(index)} {thickness}\n")
  }

  level = writer.level(sketch.boards, [0, 1, 2], [1, 1, 1], ["outer", "inner"])
  Written {
    text: "{writer.heading}{level.text}",
    names: level.names,
    sketch: Sketch { boards: sketch.boards, joints: writer.joints },
  }
}

type Writer { rng: Rng, style: Style, sketch: Sketch, heading: Text = "", joints: List<Joint> = [] }

// The drawing or one of its assemblies. `axes` are the axes of the piece that its own end up along,
// and `steps` are -1 for those that end up reversed.
type Level {
  boards: List<Board>,
  axes: [Int; 3],
  steps: [Int; 3],
  names: List<Text> = [],
  text: Text = "",
}

const axis_names: List<Text> = ["x", "y", "z"]
const side_names: List<Text> = ["left", "right", "front", "back", "bottom", "top"]

// Names a side of the piece as it's seen in this level.
fn Level.side_name(self, way: Way) -> Text {
  axis = @axes.find(way.axis) else panic("a level has every axis")
  side_names[2 * axis + max(way.step * @steps[axis], 0)]
}

pub fn letter(board: Int) -> Text { "{Char(u8(board + 97))}" }

fn Writer.number(self, number: Int, axis: Int?) -> Text {
  if @style == :steps { return "{number}/1000" }
  if @style == :tagged and axis is some(known) { "{number}{axis_names[known]}" } else { "{number}" }
}

fn Writer.level(
  edit self,
  boards: [Board],
  axes: [Int; 3],
  steps: [Int; 3],
  assemblies: [Text],
) -> Level {
  var level = Level { boards, axes, steps }
  if not assemblies.is_empty() and @rng.chance(0.6) {
    count = 1 + @rng.below(boards.size)
    @place(edit level, count, assemblies)
  }

  placed = level.names.size
  for index in placed..boards.size { @panel(edit level, index) }
  for joint in copy @sketch.joints {
    if placed <= max(joint.guest, joint.host) < boards.size { @joint(edit level, joint) }
  }

  level
}

// Undoes a quarter turn, counterclockwise as seen from the axis's high side.
fn turned_back(board: Board, axis: Int) -> Board {
  (a, b) = ((axis + 1) % 3, (axis + 2) % 3)
  var box = copy board.box
  (box.low[a], box.high[a]) = (board.box.low[b], board.box.high[b])
  (box.low[b], box.high[b]) = (-board.box.high[a], -board.box.low[a])

  var renamed = [0, 1, 2]
  renamed.swap(a, b)
  Board { box, thin: renamed[board.thin], grain: renamed[board.grain] }
}

// Puts the first `count` boards in an assembly of their own.
fn Writer.place(edit self, edit level: Level, count: Int, assemblies: [Text]) {
  var boards = copy level.boards[..count]
  var axes = copy level.axes
  var steps = copy level.steps
  var turns = ""
  for _ in 0..@rng.below(4) {
    (axis, quarters) = (@rng.below(3), @rng.below(9) - 3)
    turns = " turn {axis_names[axis]} {90 * quarters}{turns}"
    for _ in 0..quarters.floor_mod(4) {
      boards = boards.map(board => turned_back(board, axis))
      (a, b) = ((axis + 1) % 3, (axis + 2) % 3)
      axes.swap(a, b)
      (steps[a], steps[b]) = (steps[b], -steps[a])
    }
  }

  (name, inner) = (assemblies[0], @level(boards, axes, steps, assemblies[1..]))
  @heading.add("assembly {name}_parts \{\n{inner.text}}\n")
  var line = "place {name} = {name}_parts{turns}"
  for axis in 0..3 {
    low = level.boards[..count].map(board => board.box.low[axis]).min() else 0
    high = level.boards[..count].map(board => board.box.high[axis]).max() else 0
    if @rng.chance(0.5) {
      line.add(" {axis_names[axis]} ..{@position(level, Way { axis, step: 1 }, high, low)}")
    } else if low != 0 {
      line.add(" {axis_names[axis]} {@position(level, Way { axis, step: -1 }, low, high)}..")
    }
  }

  level.text.add("{line}\n")
  level.names = inner.names.map(part => "{name}.{part}")
}

fn Writer.panel(edit self, edit level: Level, index: Int) {
  board = copy level.boards[index]
  var line = "panel {letter(index)} stock_{letter(index)}"
  for axis in 0..3 {
    var ends = [Way { axis, step: -1 }, Way { axis, step: 1 }].map(end => {
      @position(level, end, board.box.at(end), board.box.at(end.back()))
    })

    if axis == board.thin { ends[@rng.below(2)] = "" }
    line.add(" {axis_names[axis]} {ends.join("..")}")
  }

  is_longer = board.box.size(board.grain) > board.box.size(3 - board.grain - board.thin)
  if not is_longer or @rng.chance(0.5) { line.add(" grain {axis_names[board.grain]}") }
  level.text.add("{line}\n")
  level.names.push(letter(index))
}

// Spells the position of one end of a range, whose other end is at `other`.
fn Writer.position(edit self, level: Level, end: Way, at: Int, other: Int) -> Text {
  is_tangled = @style == :tangled
  axis = if is_tangled and @rng.chance(0.2) { @rng.below(3) } else { end.axis }
  slide = if is_tangled and @rng.chance(0.1) { " + {@rng.below(17) - 8} * slide" } else { "" }

  var marks = List<(Text, Int)>()
  for index, name in level.names {
    for side, way in ways() {
      if way.axis != axis { continue }
      box = level.boards[index].box
      may_be_bare = way == end.back() and (other - box.at(end)) * way.step > 0
      spelling = if may_be_bare { copy name } else { "{side_names[side]}({name})" }
      marks.push((spelling, at - box.at(way)))
    }
  }

  if marks.is_empty() or @rng.chance(0.3) { return "{@number(at, level.axes[axis])}{slide}" }

  exact = marks.filter(((_, offset)) => offset == 0)
  (mark, offset) = pick(edit @rng, if exact.is_empty() { marks } else { exact })
  if offset == 0 { "{mark}{slide}" } else { "{mark} + {@number(offset, level.axes[axis])}{slide}" }
}

fn Writer.joint(edit self, edit level: Level, joint: Joint) {
  guest = copy @sketch.boards[joint.guest]
  inward = guest.edge_against(@sketch.boards[joint.host])?.axis

  var line = "{joint.kind.name} {level.names[joint.guest]} into {level.names[joint.host]}"
  if joint.is_through { line.add(" through") }
  if not joint.comes_out() { line.add(" depth {@number(joint.depth, inward)}") }
  if joint.thickness is some(thickness) {
    axis = if joint.kind == :tenon and joint.shoulder is none { none } else { some(guest.thin) }
    line.add(" thickness {@number(thickness, axis)}")
  }

  if joint.flush is some(face) { line.add(" flush {level.side_name(face)}") }
  for (end, by) in joint.notches {
    line.add(" notch {level.side_name(end)} {@number(by, end.axis)}")
  }

  if joint.shoulder is some(shoulder) {
    line.add(" shoulder {@number(shoulder, inward.map(axis => 3 - axis - guest.thin))}")
  }

  // A joint's own clearance replaces any that's above it.
  clearance = "clearance {@number(joint.clearance, none)}"
  level.text.add(if @rng.chance(0.5) { "{clearance}\n{line}\n" } else { "{line} {clearance}\n" })
  @joints.push(joint)
}
