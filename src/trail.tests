// Draws panels and assemblies that are measured from each other, with each number on a line of its
// own, and checks the lines that an error shows against a plain model.
import ./geometry { Axis }
import ./test_support/helpers { complaints }

// The arguments give the outer size of `pair` along x, y and z. Its panels are on lines 3 and 4.
const heading = """
  material ply 18
  assembly pair(w, d, h) \{
    panel near ply x 0.. y 0..50 z 0..h
    panel far ply x ..w y 0..d z 0..50
  }
  """

// A range begins at a number, which may be added to a side of something that's `back` things ago.
data Start { back: u8?, is_bare_name: Bool }
type Kind = panel | assembly(turn: Axis?)
data Step { kind: Kind, starts: [Start; 3] }
type Steps = List<Step> where 1 <= it.size <= 8

// Something that can be measured, and the lines that decide where it lies along each axis.
data Thing { name: Text, lines: List<Set<Int>> }
type Draft { text: Text = heading, things: List<Thing> = [] }

fn Draft.next_line(self) -> Int { @text.lines().size + 1 }

fn Draft.add_number(edit self, number: Int, edit lines: Set<Int>) -> Text {
  name = "n{@next_line()}"
  lines.add(@next_line())
  @text.add("\nlet {name} = {number}")
  name
}

fn Draft.add_start(edit self, axis: Axis, start: Start, edit lines: Set<Int>) -> Text {
  number = @add_number(10, edit lines)
  if @things.is_empty() { return number }

  back = start.back else return number
  from = @things[@things.size - 1 - Int(back) % @things.size]
  lines.add_all(from.lines[Int(axis)])
  "{if start.is_bare_name { from.name } else { "{axis.side(false).name}({from.name})" }} + {number}"
}

fn Draft.add(edit self, step: Step) {
  name = "p{@things.size}"
  var lines = List.filled(3, Set<Int>()), names: List<Text> = [name]
  [x, y, z] = Axis.all.map(axis => @add_start(axis, step.starts[Int(axis)], edit lines[Int(axis)]))
    else panic("there are three axes")

  statement = match step.kind {
    :panel => {
      lines[0].add(1)
      end = 1000 * (@things.size + 1)  // This is past everything so far.
      "panel {name} ply x {x}.. y {y}..{end} z {z}..{end}"
    }
    :assembly(turn) => {
      names += ["{name}.near", "{name}.far"]
      "place {name} = {@add_pair(turn, edit lines)} x {x}.. y {y}.. z {z}.."
    }
  }

  for edit along in lines { along.add(@next_line()) }
  @text.add("\n{statement}")
  for each_name in names { @things.push(Thing { name: each_name, lines }) }
}

fn Draft.add_pair(edit self, turn: Axis?, edit lines: List<Set<Int>>) -> Text {
  var sizes: List<Set<Int>> = [Set.of([1, 3, 4]), Set.of([3, 4]), Set.of([3, 4])]
  var text = "pair({[0, 1, 2].map(axis => @add_number(100, edit sizes[axis])).join(", ")})"
  var angles = Set<Int>()
  if turn is some(axis) {
    text.add(" turn {axis.name} {@add_number(90, edit angles)}")
    sizes.swap((Int(axis) + 1) % 3, (Int(axis) + 2) % 3)
  }

  for axis, edit along in lines { along.add_all(sizes[axis].union(angles)) }
  text
}

test "an error shows every line behind a measured number, and no others" (steps: Steps) {
  var draft = Draft {}
  for step in steps { draft.add(step) }

  for thing in draft.things {
    for axis in Axis.all {
      causes = thing.lines[Int(axis)].keys().sorted().map(line => "{line}").join(" ")
      complaint = complaints("{draft.text}\nclearance -{axis.side(true).name}({thing.name})")
      expect complaint.cut_text(": a clearance can't be negative").0
        == "{draft.next_line()} ({causes})"
    }
  }
}
