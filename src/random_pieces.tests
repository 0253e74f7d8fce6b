// Grows random pieces, and compares what the program makes of each with the model.
import random
import ./drawing
import ./test_support/model { Fault, Made, Mating }
import ./test_support/sketch { Sketch, pick }
import ./test_support/sorter
import ./test_support/workshop { Sheet, Vector, cut_rows, is_in_one_piece, machine, play }
import ./test_support/writer { Written, letter, write }

fn fault_in(message: Str) -> Fault? {
  wordings: List<(Fault, List<Text>)> = [
    (:meeting, ["doesn't reach", "runs into", "at a corner", "its face against", "already"]),
    (:meeting, ["name a face", "its two ends"]),
    (:breaking, ["through into", "cut into"]),
    (:fitting, ["would open", "the tenon on", "the tongue on", "would break", "along an edge"]),
    (:pieces, ["pieces"]),
    (:looseness, ["loose"]),
    (:collision, ["run into each other"]),
  ]
  wordings.first_where(((_, phrases)) => phrases.any(phrase => message.contains(phrase)))?.0
}

// Each panel that's cut from its sheet is the model's, cube for cube, with its grain as drawn.
fn check_sheets(written: Written, made: Made, sheets: Str) {
  sketch = written.sketch
  pages = sheets.split_text("\n== ").list()
  expect pages.size == sketch.boards.size + 1
  var wood = List<Set<Vector>>()
  for index, board in sketch.boards {
    expect pages[index + 1].starts_with("{written.names[index]} ==")
    sheet = machine(pages[index + 1], 1000)
    expect sheet.axes[0][board.grain] != 0 and sheet.axes[2][board.thin] != 0
    expect sheet.size[0] == made.blanks[index].size(board.grain)
    expect sheet.size.sorted() == [0, 1, 2].map(axis => made.blanks[index].size(axis)).sorted()
    wood.push(sheet.stand(made.blanks[index].low))
    expect wood[index] == made.wood[index]
    expect is_in_one_piece(wood[index])

    tongues = pages[index + 1].lines().filter(line => line.contains(", into cut "))
    own = made.matings.filter(mating => mating.joint.guest == index)
    expect tongues.join("\n")
      == own.map(mating => tongue_line(written, made, mating, sheet)).join("\n")
  }

  for mating in made.matings {
    check_socket_row(written, mating, cut_rows(pages[mating.joint.host + 1])[cut_of(made, mating)])
    check_play(sketch, wood, mating)
  }
}

// A host's sockets come first on its sheet, in the order of their joints.
fn cut_of(made: Made, mating: Mating) -> Int {
  made.matings.filter(other => other.joint.host == mating.joint.host).find(mating)
    else panic("it's one of them")
}

// The socket's width is the size that holds the tongue's thickness.
fn check_socket_row(written: Written, mating: Mating, cells: [Str]) {
  (joint, edge) = (mating.joint, mating.edge)
  kind = if joint.kind == :tenon { "mortise" } else { joint.kind.name }
  expect cells[1] == "{if joint.comes_out() { "through " } else { "" }}{kind}"

  thin = written.sketch.boards[joint.guest].thin
  size = [3 - edge.axis - thin, thin, edge.axis].map(axis => in_mm(mating.socket.size(axis)))
  expect cells[6..9].join(" ") == size.join(" ")

  (guest, some(line)) = cells[9].cut_text(", line ") else panic("the row names no line")
  statement = written.text.lines()[(line.to_int() else 0) - 1]
  expect guest == written.names[joint.guest]
  expect statement.starts_with(joint.kind.name) and statement.contains("{guest.last_bytes(1)} into")
}

fn tongue_line(written: Written, made: Made, mating: Mating, sheet: Sheet) -> Text {
  (joint, edge) = (mating.joint, mating.edge)
  edges: List<Text> = ["left end", "right end", "near edge", "far edge"]
  on_sheet = if sheet.axes[0][edge.axis] != 0 { 0 } else { 1 }
  place = edges[2 * on_sheet + max(sheet.axes[on_sheet][edge.axis] * edge.step, 0)]

  thin = sheet.axes[2].find_where(part => part != 0) else panic("face A looks some way")
  size = [edge.axis, 3 - edge.axis - thin, thin].map(axis => in_mm(mating.tongue.size(axis)))
  cut = cut_of(made, mating)
  name = if joint.kind == :tenon { "Tenon" } else { "Tongue" }
  "{name}: {place}, {size[0]} long x {size[1]} wide x {size[2]} thick, into cut {cut + 1} of {written.names[joint.host]}, clearance {in_mm(joint.clearance)}"
}

fn in_mm(cubes: Int) -> Text { "{F64(cubes) / 1000}" }

// Rattles a tongue in its host, without looking at where the model put the socket.
fn check_play(sketch: Sketch, wood: [Set<Vector>], mating: Mating) {
  (joint, edge) = (mating.joint, mating.edge)
  (host, thin) = (wood[joint.host], sketch.boards[joint.guest].thin)
  body = model.with_tongues(sketch, joint.host, false)
  tongue = mating.tongue.cubes().filter(cube => body.has(cube) and wood[joint.guest].has(cube))

  across = [-1, 1].filter_map(step => play(tongue, host, thin, step))
  expect across.sum() == joint.clearance
  expect across.size == if joint.kind == :rabbet { 1 } else { 2 }

  // Pushed home, the panel stops where it's drawn.
  expect play(wood[joint.guest].keys(), host, edge.axis, edge.step) == 0

  below = if joint.kind == :tenon { joint.clearance } else { 0 }
  expect play(tongue, host, edge.axis, edge.step)
    == if joint.comes_out() { none } else { some(below) }
  if joint.kind == :tenon {
    along = [-1, 1].filter_map(step => play(tongue, host, 3 - thin - edge.axis, step))
    expect along.size == 2 and along.sum() == joint.clearance
  }
}

// Returns the fault that both find in a sketch, if any.
fn compare(written: Written) -> Fault? {
  (text, sketch) = (written.text, written.sketch)
  sheets = drawing.to_sheets(text.lines()) catch problems {
    fault = fault_in(problems.all[0].message) else panic("{problems.all[0].message}\n{text}")
    expect (text, model_fault(sketch)) == (text, fault)
    return fault
  }

  made = model.make(sketch) catch fault { panic("got sheets despite {fault.name}:\n{text}") }
  check_sheets(written, made, sheets)
  none
}

fn model_fault(sketch: Sketch) -> Fault? {
  _ = model.make(sketch) catch fault { return fault }
  none
}

// A board that's refused is taken away again, so each refusal is of a piece that was nearly right.
fn grow(seed: Int, edit faults: List<Fault>) -> Sketch {
  var rng = random.new(seed)
  var sketch = Sketch(edit rng)
  for _ in 0..80 {
    larger = sketch.with_another(edit rng)
    written = write(larger, :steps, rng.below(1 << 30))
    if compare(written) is some(fault) { faults.push(fault) } else { sketch = larger }
    if sketch.boards.size == 8 { break }
  }

  sketch
}

test "a piece is refused for the model's reason, or else is cut just as the model is" (seed: Int) {
  var faults = List<Fault>()
  _ = grow(seed, edit faults)
}

test "the random pieces are refused for each reason, and have joints that crowd each other" {
  set_time_limit(120s)
  var faults = List<Fault>(), seen = Map<Text, Int>()
  for seed in 0..300 {
    made = model.make(grow(seed, edit faults))
    for at, one in made.matings {
      seen.increment("{one.joint.kind.name}{if one.joint.is_through { " through" } else { "" }}")
      if made.matings.any(other => other.joint.host == one.joint.guest) {
        seen.increment("guest and host")
      }

      if one.joint.is_thinned() { seen.increment("thinned") }
      if one.joint.flush is not none { seen.increment("flush {one.joint.kind.name}") }
      if not one.joint.notches.is_empty() { seen.increment("notched") }

      for other in made.matings[..at] {
        if other.joint.guest == one.joint.guest and other.edge.axis != one.edge.axis {
          seen.increment("tongues at a corner")
          if one.joint.is_thinned() or other.joint.is_thinned() {
            seen.increment("thinned at a corner")
          }
        }

        if other.joint.host == one.joint.host and other.edge == one.edge {
          seen.increment(if other.socket.overlaps(one.socket) { "crossing" } else { "one face" })
        }
      }
    }
  }

  for fault in faults { seen.increment(fault.name) }
  expect seen.size == 22 and seen.all((_, count) => count >= 20)
}

// The writer gives each board its own material. This gives equally thick ones the same.
fn with_common_stock(written: Written) -> Text {
  thicknesses = written.sketch.boards.map(board => board.box.size(board.thin))
  var text = copy written.text
  for board, thickness in thicknesses {
    first = thicknesses.find(thickness) else panic("it's one of them")
    text = text.replace("stock_{letter(board)} x", "stock_{letter(first)} x")
  }

  text
}

// Draws a piece beside a turned or mirrored copy, and sometimes adds a board to one of them.
fn compare_batches(seed: Int, edit seen: Map<Text, Int>) {
  var rng = random.new(seed), faults = List<Fault>()
  signs: Vector = [pick(edit rng, [-1, 1]), pick(edit rng, [-1, 1]), pick(edit rng, [-1, 1])]
  var sketch = grow(seed, edit faults).doubled(signs)
  if rng.chance(0.3) { sketch = sketch.with_another(edit rng) }

  text = with_common_stock(write(sketch, :steps, seed))
  sheets = drawing.to_sheets(text.lines()) catch problems {
    seen.increment("refused")
    _ = drawing.to_sheets(text.lines(), is_batched: true) catch others {
      expect others == problems
      return
    }

    panic("only --batch got sheets for:\n{text}")
  }

  expect drawing.to_sheets(text.lines(), is_batched: true) == sorter.batched(sheets, edit seen)
}

test "--batch gives the same errors, or the sheets that sorting them by eye would" (seed: Int) {
  var seen = Map<Text, Int>()
  compare_batches(seed, edit seen)
}

test "the doubled pieces have shared sheets, handed pairs and errors" {
  set_time_limit(120s)
  var seen = Map<Text, Int>()
  for seed in 0..100 { compare_batches(seed, edit seen) }
  expect seen.size == 3 and seen.all((_, count) => count >= 20)
}
