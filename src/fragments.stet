// Finds the separate pieces that some blocks of wood make up, and the smallest of them.
import ./carving { corner, parts_around, remains_by_halves }
import ./geometry { Axis, Block, Side, Span }
import ./one_piece { hang_on, is_core, is_core_span, is_left_whole, is_one_piece, share_a_face }

pub fn leaves_one_piece(blank: Block, cuts: [Block]) -> Bool {
  proved require blank.is_solid()
  claim if result { is_left_whole(blank, cuts) }

  inner = core(blank, cuts)
  is_whole = fragments(remains_by_halves(inner, cuts)).size <= 1
  prove if is_whole { is_left_whole(blank, cuts) } by {
    one_piece.the_rest_stands_on_the_core(inner, blank, cuts)
  }

  is_whole
}

// Leaves out the layers of a blank that nothing undercuts, since they stand on the wood within. So
// a grid of dados in one face needn't be carved into all of its squares.
fn core(blank: Block, cuts: [Block]) -> Block {
  proved require blank.is_solid()
  claim is_core(result, blank, cuts)

  Block {
    x: core_span(blank, cuts, :x),
    y: core_span(blank, cuts, :y),
    z: core_span(blank, cuts, :z),
  }
}

fn core_span(blank: Block, cuts: [Block], axis: Axis) -> Span {
  proved require blank.is_solid()
  claim is_core_span(result, blank, cuts, axis)

  (whole, spans) = (blank.along(axis), cuts.map(cut => cut.along(axis)))
  var high = whole.low + 1
  for span in spans {
    if span.high < whole.high { high = max(high, span.high + 1) }
  }

  var low = high - 1
  for span in spans {
    if span.low > whole.low { low = min(low, span.low - 1) }
  }

  Span { low, high }
}

// Returns the blocks of each piece.
pub fn fragments(wood: [Block]) -> List<List<Block>> {
  proved require every block in wood { block.is_solid() }
  claim if result.size <= 1 { is_one_piece(wood) }

  planes = by_plane(wood)
  var found = List<List<Block>>(), is_taken = List.filled(wood.size, false)
  for start in 0..wood.size {
    // Until a second piece turns up, the first has every block so far.
    invariant is_taken.size == wood.size and (start == 0) == found.is_empty()
    invariant if found.is_empty() {
      every taken in is_taken { not taken }
    }

    invariant if found.size == 1 {
      hang_on(wood, found[0], corner(wood[0])) and every index, block in wood {
        if index < start or is_taken[index] { found[0].has(block) }
      }
    }

    if not is_taken[start] { found.push(gather(wood, planes, start, edit is_taken)) }
  }

  prove if found.size == 1 { is_one_piece(wood) } by {
    one_piece.what_hangs_on_one_speck_is_one_piece(wood, corner(wood[0]))
  }

  found
}

// The positions of the blocks that have a given side at a given place. It spares a panel with
// thousands of cuts from having each of its blocks compared with every other.
type Planes = Map<(Side, Int), List<Size>>

fn by_plane(wood: [Block]) -> Planes {
  var planes: Planes = Map()
  for index, block in wood {
    for side in Side.all { planes.get_or_insert((side, block.at(side)), []).push(index) }
  }

  planes
}

// Takes the block at `start` and all that hold on to it.
fn gather(wood: [Block], planes: Planes, start: Size, edit is_taken: List<Bool>) -> List<Block> {
  proved require is_taken.size == wood.size and every block in wood { block.is_solid() }
  claim hang_on(wood, result, corner(wood[start])) and result.has(wood[start])
  claim is_taken.size == wood.size and every index, block in wood {
    if is_taken[index] and not (old is_taken)[index] { result.has(block) }
  }

  is_taken[start] = true
  var gathered: List<Block> = [wood[start]], done = 0
  while done < gathered.size {
    block = gathered[done]
    for side in Side.all {
      facing = planes.get((side.opposite(), block.at(side))) else continue
      for index in facing {
        if is_taken[index] or not are_joined(block, wood[index]) { continue }
        proof one_piece.a_face_joins_blocks(wood, block, wood[index])
        is_taken[index] = true
        gathered.push(wood[index])
      }
    }

    done += 1
  }

  gathered
}

// Wood that meets only along a line or at a point isn't joined.
fn are_joined(one: Block, other: Block) -> Bool {
  claim result == share_a_face(one, other)

  one.touches(other) and Axis.all.count(axis => one.along(axis).overlaps(other.along(axis))) >= 2
}

// Returns the smallest of the pieces that some cuts leave of a blank.
pub fn smallest(pieces: [List<Block>], blank: Block, cuts: [Block]) -> List<Block> {
  least = pieces.map(girth).min() else panic("there are several pieces")
  break_tie(pieces.filter(piece => girth(piece) == least), blank, cuts)
}

// The cuts decide, in their order. Each one that enters the region still being searched narrows
// that to the first part around it that has some of a tied piece: left, right, in front, behind,
// below or above. So the winner doesn't depend on how the pieces were carved into blocks.
fn break_tie(tied: [List<Block>], blank: Block, cuts: [Block]) -> List<Block> {
  var region = blank
  for cut in cuts {
    if not region.overlaps(cut) { continue }
    region = parts_around(region, cut).first_where(part => tied.any(piece => reaches(piece, part)))
      else panic("the cuts leave the tied pieces")
  }

  // No cut is left in the region, so it's all part of one piece.
  tied.first_where(piece => reaches(piece, region)) else panic("the region has a tied piece")
}

fn reaches(piece: [Block], region: Block) -> Bool { piece.any(block => block.overlaps(region)) }

fn girth(piece: List<Block>) -> Int {
  hull = bounds(piece)
  Axis.all.sum(axis => hull.along(axis).size())
}

// Returns the smallest block that holds all of a piece.
pub fn bounds(piece: [Block]) -> Block {
  var hull = piece[0]
  for block in piece { hull = hull.hull(block) }
  hull
}
