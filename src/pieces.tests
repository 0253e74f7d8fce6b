// Grows random pieces, and compares what the program makes of each with the model.
import random
import ./drawing
import ./model { Fault, Made }
import ./sketch { Sketch, name_of }
import ./workshop { machine }

fn fault_in(message: Str) -> Fault? {
  wordings: List<(Fault, List<Text>)> = [
    (:meeting, ["doesn't reach", "runs into", "at a corner", "its face against", "already"]),
    (:breaking, ["through into", "cut into"]),
    (:fitting, ["would open", "the tenon on", "would break", "along an edge"]),
    (:looseness, ["loose"]),
    (:collision, ["run into each other"]),
  ]
  wordings.first_where(((_, phrases)) => phrases.any(phrase => message.contains(phrase)))?.0
}

// Each panel that's cut from its sheet is the model's, cube for cube, with its grain as drawn.
fn check_sheets(sketch: Sketch, made: Made, sheets: Str) {
  pages = sheets.split_text("\n== ").list()
  expect pages.size == sketch.boards.size + 1
  for index, board in sketch.boards {
    expect pages[index + 1].starts_with("{name_of(index)} ==")
    sheet = machine(pages[index + 1], 1000)
    expect sheet.axes[0][board.grain] != 0 and sheet.axes[2][board.thin] != 0
    expect sheet.size[0] == made.blanks[index].size(board.grain)
    expect sheet.size.sorted() == [0, 1, 2].map(axis => made.blanks[index].size(axis)).sorted()
    expect sheet.stand(made.blanks[index].low) == made.wood[index]
  }
}

// Returns the fault that both find in a sketch, if any.
fn compare(sketch: Sketch) -> Fault? {
  text = sketch.text()
  sheets = drawing.to_sheets(text.lines()) catch problems {
    fault = fault_in(problems.all[0].message) else panic("{problems.all[0].message}\n{text}")
    expect (text, model_fault(sketch)) == (text, fault)
    return fault
  }

  made = model.make(sketch) catch fault { panic("got sheets despite {fault.name}:\n{text}") }
  check_sheets(sketch, made, sheets)
  none
}

fn model_fault(sketch: Sketch) -> Fault? {
  _ = model.make(sketch) catch fault { return fault }
  none
}

// A board that's refused is taken away again, so each refusal is of a piece that was nearly right.
fn grow(seed: Int, edit faults: List<Fault>) -> Sketch {
  var rng = random.new(seed)
  var sketch = Sketch(edit rng)
  for _ in 0..80 {
    larger = sketch.with_another(edit rng)
    if compare(larger) is some(fault) { faults.push(fault) } else { sketch = larger }
    if sketch.boards.size == 8 { break }
  }

  sketch
}

test "a piece is refused for the model's reason, or else is cut just as the model is" (seed: Int) {
  var faults = List<Fault>()
  _ = grow(seed, edit faults)
}

test "the random pieces are refused for each reason, and have joints that crowd each other" {
  set_time_limit(120s)
  var faults = List<Fault>(), seen = Map<Text, Int>()
  for seed in 0..300 {
    made = model.make(grow(seed, edit faults))
    for at, one in made.matings {
      seen.increment("{one.joint.kind.name}{if one.joint.is_through { " through" } else { "" }}")
      if made.matings.any(other => other.joint.host == one.joint.guest) {
        seen.increment("guest and host")
      }

      for other in made.matings[..at] {
        if other.joint.guest == one.joint.guest and other.edge.axis != one.edge.axis {
          seen.increment("tongues at a corner")
        }

        if other.joint.host == one.joint.host and other.edge == one.edge {
          seen.increment(if other.socket.overlaps(one.socket) { "crossing" } else { "one face" })
        }
      }
    }
  }

  for fault in faults { seen.increment(fault.name) }
  expect seen.size == 15 and seen.all((_, count) => count >= 20)
}
