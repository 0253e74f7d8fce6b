import ./test_support/helpers { block }

test "a rotation that leaves right and top alone changes nothing" {
  shelf = block((1, 2), (3, 5), (7, 11))
  expect Rotation(:right, :top).block(shelf) == shelf
}

test "laying a cabinet's side on its outer face, with its top to the right" {
  turn = Rotation(:top, :right)
  expect turn.y == :front
  expect turn.side(:left) == :bottom and turn.axis(:z) == :x
  expect turn.block(block((0, 18), (0, 300), (0, 700))) == block((0, 700), (-300, 0), (0, 18))
}

test "a quarter turn keeps its axis, and takes each other axis toward the next" {
  for (axis, from, to) in [(Axis.x, Side.back, Side.top), (:y, :top, :right), (:z, :right, :back)] {
    turn = Rotation.about(axis)
    expect turn.side(axis.side(true)) == axis.side(true)
    expect turn.side(from) == to and turn.side(to) == from.opposite()
  }
}

test "there are 24 different rotations" {
  expect Set.of(Rotation.all().map(turn => (turn.x, turn.y, turn.z))).size == 24
}
