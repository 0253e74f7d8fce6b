// A model of the person who uses the sheets. It reads only the printed text, and carves each panel
// out of cubes. It shares no code with the program.

pub type Vector = [Int; 3]

// `axes` are the directions in the piece of the sheet's X, Y and Z.
pub data Sheet { size: Vector, axes: [Vector; 3], wood: List<Vector> }

pub fn number(text: Str, cubes_per_mm: Int) -> Int {
  (whole, decimals) = text.cut('.')
  microns =
    "{whole}{(decimals else "").pad_end(3, '0')}".to_int() else panic("`{text}` is no number")
  expect microns * cubes_per_mm % 1000 == 0
  microns * cubes_per_mm / 1000
}

fn word_after(label: Str, text: Str) -> Str {
  (_, some(rest)) = text.cut_text(label) else panic("the sheet has no `{label}`")
  (rest.words().first() else "").trim_suffix(",")
}

table direction(word: Str) -> Vector {
  "right"    => [1, 0, 0]
  "left"     => [-1, 0, 0]
  "backward" => [0, 1, 0]
  "forward"  => [0, -1, 0]
  "up"       => [0, 0, 1]
  "down"     => [0, 0, -1]
  else       => [0, 0, 0]
}

pub fn cubes(low: Vector, high: Vector) -> List<Vector> {
  var all = List<Vector>()
  for x in low[0]..high[0] {
    for y in low[1]..high[1] {
      for z in low[2]..high[2] { all.push([x, y, z]) }
    }
  }

  all
}

pub fn cut_rows(sheet: Str) -> List<List<Str>> {
  rows = sheet.lines().filter(line => line.contains(".."))
  rows.map(row => row.split_text("  ").map(cell => cell.trim()).filter(cell => not cell.is_empty()))
}

pub fn machine(sheet: Str, cubes_per_mm: Int = 1) -> Sheet {
  size: Vector = [
    number(word_after("Blank: ", sheet), cubes_per_mm),
    number(word_after("(grain) x ", sheet), cubes_per_mm),
    number(word_after(" wide x ", sheet), cubes_per_mm),
  ]
  axes = [
    direction(word_after("X runs ", sheet)),
    direction(word_after("Y runs ", sheet)),
    direction(word_after("face A looks ", sheet)),
  ]

  // Wood can't be mirrored, so Z has to be X times Y.
  [x, y, z] = axes
  expect z == [x[1] * y[2] - x[2] * y[1], x[2] * y[0] - x[0] * y[2], x[0] * y[1] - x[1] * y[0]]

  var wood = cubes([0, 0, 0], size)
  for cells in cut_rows(sheet) {
    var low = [0, 0, 0], high = [0, 0, 0]
    for axis in 0..3 {
      (from, to) = cells[3 + axis].cut_text("..")
      low[axis] = number(from, cubes_per_mm)
      high[axis] = number(to else "", cubes_per_mm)
      expect 0 <= low[axis] < high[axis] <= size[axis]
    }

    // The cut starts on the face that's named, and its sizes agree with its position.
    face = ["left end", "right end", "near edge", "far edge", "B", "A"].find(cells[2])
      else panic("no such face")
    expect if face % 2 == 0 { low[face / 2] == 0 } else { high[face / 2] == size[face / 2] }
    expect number(cells[8], cubes_per_mm) == high[face / 2] - low[face / 2]
    expect cells[6..9].map(cell => number(cell, cubes_per_mm)).sorted()
      == [0, 1, 2].map(axis => high[axis] - low[axis]).sorted()

    wood.retain(cube => not [0, 1, 2].all(axis => low[axis] <= cube[axis] < high[axis]))
  }

  Sheet { size, axes, wood }
}

// Undoes a quarter turn of the piece about an axis.
pub fn Sheet.turn_back(edit self, axis: Int) {
  (a, b) = ((axis + 1) % 3, (axis + 2) % 3)
  for edit vector in @axes { (vector[a], vector[b]) = (vector[b], -vector[a]) }
}

// Stands the panel up as its sheet says, with its blank's lowest corner at `corner`.
pub fn Sheet.stand(self, corner: Vector) -> Set<Vector> {
  Set.of(@wood.map(cube => {
    var place = copy corner
    for from in 0..3 {
      for to in 0..3 {
        if @axes[from][to] == 1 { place[to] += cube[from] }
        if @axes[from][to] == -1 { place[to] += @size[from] - 1 - cube[from] }
      }
    }

    place
  }))
}

// How far a tongue can slide before it meets the host's wood, or none if it slides out.
pub fn play(tongue: [Vector], host: Set<Vector>, axis: Int, step: Int) -> Int? {
  for distance in 0..20 {
    is_blocked = tongue.any(cube => {
      var next = copy cube
      next[axis] += step * (distance + 1)
      host.has(next)
    })

    if is_blocked { return distance }
  }

  none
}

pub fn is_in_one_piece(wood: Set<Vector>) -> Bool {
  var unreached = copy wood, next: List<Vector> = [wood.keys()[0]]
  _ = unreached.swap_remove(next[0])
  while next.pop() is some(cube) {
    for axis in 0..3 {
      for step in [-1, 1] {
        var neighbor = copy cube
        neighbor[axis] += step
        if unreached.has(neighbor) {
          _ = unreached.swap_remove(neighbor)
          next.push(neighbor)
        }
      }
    }
  }

  unreached.is_empty()
}
