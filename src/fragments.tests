import ./carving { first_remnant, remains, remains_by_halves }
import ./helpers { block }
import ./workshop { Vector, cubes, is_in_one_piece }

test "blocks are joined by a face, but not by a line or a point" {
  cube = block((0, 2), (0, 2), (0, 2))
  expect fragments([cube, block((2, 4), (1, 3), (1, 3))]).size == 1
  expect fragments([cube, block((2, 4), (2, 4), (0, 2))]).size == 2
  expect fragments([cube, block((2, 4), (2, 4), (2, 4))]).size == 2
  expect fragments([cube, block((3, 4), (0, 2), (0, 2))]).size == 2
  expect fragments([]).is_empty()
}

// Cuts in a cube of 3 by 3 by 3, so that they often part it.
type Mark = Int where 0 <= it <= 2
type Range = (Mark, Mark)

fn ends(range: Range) -> (Int, Int) { (min(range.0, range.1), max(range.0, range.1) + 1) }

fn cubes_in(blocks: [Block]) -> Set<Vector> {
  Set.of(blocks.flat_map(wood => {
    cubes([wood.x.low, wood.y.low, wood.z.low], [wood.x.high, wood.y.high, wood.z.high])
  }))
}

test "each fragment is one piece, and no two are" (cuts: [(Range, Range, Range); 6]) {
  blocks = cuts.map(((x, y, z)) => block(ends(x), ends(y), ends(z)))
  blank = block((0, 3), (0, 3), (0, 3))
  wood = remains(blank, blocks)
  found = fragments(wood)
  expect leaves_one_piece(blank, blocks) == (found.size <= 1)
  expect cubes_in(found.join([])) == cubes_in(wood)
  for at, fragment in found {
    expect is_in_one_piece(cubes_in(fragment))
    expect found[..at].all(other => not is_in_one_piece(cubes_in(fragment + other)))
  }
}

test "carving by halves leaves the same pieces, and the first of any can be found" (
  cuts: [(Range, Range, Range); 8],
) {
  blocks = cuts.map(((x, y, z)) => block(ends(x), ends(y), ends(z)))
  blank = block((0, 3), (0, 3), (0, 3))
  plain = fragments(remains(blank, blocks))
  halved = fragments(remains_by_halves(blank, blocks))
  expect halved.size == plain.size
  for at, piece in plain {
    expect halved.any(other => cubes_in(other) == cubes_in(piece))
    expect first_remnant(blank, blocks, plain[at..].join([])) == piece[0]
  }
}
