import ./carving { remains_cut_by_cut }
import ./test_support/helpers { block }
import ./test_support/small_cuts { SmallCut, cubes_in, small_cube }
import ./test_support/workshop { is_in_one_piece }

test "blocks are joined by a face, but not by a line or a point" {
  cube = block((0, 2), (0, 2), (0, 2))
  expect fragments([cube, block((2, 4), (1, 3), (1, 3))]).size == 1
  expect fragments([cube, block((2, 4), (2, 4), (0, 2))]).size == 2
  expect fragments([cube, block((2, 4), (2, 4), (2, 4))]).size == 2
  expect fragments([cube, block((3, 4), (0, 2), (0, 2))]).size == 2
  expect fragments([]).is_empty()
}

test "each fragment is one piece, and no two are" (cuts: [SmallCut; 6]) {
  (blank, blocks) = (small_cube, cuts.map(cut => cut.block()))
  wood = remains_cut_by_cut(blank, blocks)
  found = fragments(wood)
  expect leaves_one_piece(blank, blocks) == (found.size <= 1)
  expect cubes_in(found.join([])) == cubes_in(wood)
  for at, fragment in found {
    expect is_in_one_piece(cubes_in(fragment))
    expect found[..at].all(other => not is_in_one_piece(cubes_in(fragment + other)))
  }
}

test "a tie goes to the piece that making the cuts in order comes to first" (cuts: [SmallCut; 8]) {
  (blank, blocks) = (small_cube, cuts.map(cut => cut.block()))
  in_order = fragments(remains_cut_by_cut(blank, blocks))
  for at, piece in in_order {
    expect break_tie(in_order[at..], blank, blocks) == piece
    expect break_tie(in_order[at..].reversed(), blank, blocks) == piece
  }
}

test "the first cut to part two tied pieces decides between them" {
  // The cuts leave the front right and the back left of a square.
  square = block((0, 3), (0, 3), (0, 1))
  (front_right, back_left) = (block((2, 3), (0, 1), (0, 1)), block((0, 1), (2, 3), (0, 1)))
  (along_y, along_x) = (block((1, 2), (0, 3), (0, 1)), block((0, 3), (1, 2), (0, 1)))
  corners: List<Block> = [block((0, 1), (0, 1), (0, 1)), block((2, 3), (2, 3), (0, 1))]
  pieces: List<List<Block>> = [[front_right], [back_left]]
  expect smallest(pieces, square, [along_y, along_x, corners[0], corners[1]]) == [back_left]
  expect smallest(pieces, square, [along_x, along_y, corners[0], corners[1]]) == [front_right]
}
