// A model of the person who sorts the sheets by eye. It reads what's printed without `--batch`, and
// writes what should be printed with it. It shares no code with the program.
import ./workshop { Sheet, Vector, cubes, cut_rows, machine, number }

// `body` is all of a sheet below its heading.
type Page { name: Text, body: Text, sheet: Sheet }

// Lists a page's cuts as measured from a corner, which has a 1 for each axis that it reverses.
fn Page.cuts_from(self, corner: Vector) -> List<Text> {
  cuts = cut_rows(@body).map(cells => {
    spans = [0, 1, 2].map(axis => {
      ends = cells[3 + axis].split_text("..").map(end => number(end, 1000))
      ends.map(end => if corner[axis] == 1 { @sheet.size[axis] - end } else { end }).sorted()
    })

    "{cells[1]} {cells[6..9].join(" ")} {spans}"
  })

  cuts.sorted()
}

fn Page.is_like(self, other: Page) -> Bool {
  @body.lines()[0] == other.body.lines()[0]
    and cubes([0, 0, 0], [2, 2, 2]).any(corner => @cuts_from(corner) == other.cuts_from([0, 0, 0]))
}

// Rolls a panel about its grain, a quarter turn at a time, and then end for end and again.
fn Page.can_make(self, other: Page) -> Bool {
  var sheet = copy @sheet
  sheet.axes = [[1, 0, 0], [0, 1, 0], [0, 0, 1]]
  for roll in 0..8 {
    if sheet.stand([0, 0, 0]) == Set.of(other.sheet.wood) { return true }

    sheet.turn_back(0)
    if roll == 3 {
      for _ in 0..2 { sheet.turn_back(2) }
    }
  }

  false
}

// `seen` counts the panels with cuts that join a pile, and those that only their hand keeps apart.
pub fn batched(sheets: Str, edit seen: Map<Text, Int>) -> Text {
  parts = sheets.split_text("\n== ").list()
  var piles = List<List<Page>>()
  for part in parts[1..] {
    (name, some(body)) = part.cut_text(" ==\n") else panic("a sheet has a heading")
    page = Page { name, body, sheet: machine(body, 1000) }
    if piles.find_where(pile => pile[0].is_like(page) and pile[0].can_make(page)) is some(at) {
      if not cut_rows(body).is_empty() { seen.increment("shared") }
      piles[at].push(page)
    } else {
      if piles.any(pile => pile[0].is_like(page)) { seen.increment("handed") }
      piles.push([page])
    }
  }

  var text = "{parts[0]}"
  for pile in piles {
    text.add("\n== {pile.map(page => copy page.name).join(", ")} ==\n")
    if pile.size > 1 {
      text.add("Make {pile.size}, as described for {pile[0].name}.\n")
    }

    for line in pile[0].body.lines() { text.add("{renumbered(line, piles)}\n") }
  }

  text
}

// Strikes out the number of a cut in a host that isn't on top of its pile.
fn renumbered(line: Str, piles: [List<Page>]) -> Text {
  (start, some(socket)) = line.cut_text(" into cut ") else return line
  (_, some(rest)) = socket.cut_text(" of ") else panic("a socket has a host")
  if piles.any(pile => pile[0].name == rest.cut(',').0) { line } else { "{start} into {rest}" }
}
