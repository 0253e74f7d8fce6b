import ./test_support/helpers { block }

test "blocks that share a side touch, but don't overlap" {
  panel = block((0, 18), (0, 300), (0, 700))
  expect panel.beside(:right, 5) == block((18, 23), (0, 300), (0, 700))
  expect panel.extended(:front, 5) == block((0, 18), (-5, 300), (0, 700))

  for side in Side.all {
    neighbor = panel.beside(side, 5)
    expect neighbor.at(side.opposite()) == panel.at(side)
    expect panel.touches(neighbor) and not panel.overlaps(neighbor)
    expect not panel.touches(neighbor.beside(side, 1))
    expect panel.extended(side, 5).common(neighbor) == neighbor
  }
}
