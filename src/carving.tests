import ./fragments { fragments }
import ./test_support/helpers { block }
import ./test_support/small_cuts { SmallCut, cubes_in, small_cube }

test "several cuts can clear what none of them does alone" {
  wood = block((0, 10), (0, 10), (0, 10))
  lower = block((-5, 15), (0, 10), (0, 4))
  front = block((0, 10), (0, 6), (3, 10))
  expect is_cut_away(wood, [lower, front, block((0, 10), (6, 10), (4, 10))])
  expect not is_cut_away(wood, [lower, front, block((0, 10), (6, 10), (4, 9))])
  expect not is_cut_away(wood, [])
}

// Cuts in a cube of 2 by 2 by 2, so that they often cover it.
type Range = first | second | both

table ends(range: Range) -> (Int, Int) {
  :first  => (0, 1)
  :second => (1, 2)
  :both   => (0, 2)
}

test "agrees with looking at each speck" (cuts: List<(Range, Range, Range)>) {
  var gone = Set<(Int, Int, Int)>()
  for (xs, ys, zs) in cuts {
    for x in ends(xs).0..ends(xs).1 {
      for y in ends(ys).0..ends(ys).1 {
        for z in ends(zs).0..ends(zs).1 { _ = gone.add((x, y, z)) }
      }
    }
  }

  blocks = cuts.map(((x, y, z)) => block(ends(x), ends(y), ends(z)))
  expect is_cut_away(block((0, 2), (0, 2), (0, 2)), blocks) == (gone.size == 8)
}

test "carving by halves leaves the same pieces" (cuts: [SmallCut; 8]) {
  blocks = cuts.map(cut => cut.block())
  plain = fragments(remains_cut_by_cut(small_cube, blocks))
  halved = fragments(remains_by_halves(small_cube, blocks))
  expect halved.size == plain.size
  for piece in plain {
    expect halved.any(other => cubes_in(other) == cubes_in(piece))
  }
}
