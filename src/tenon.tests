import ./test_support/helpers { block }

fn on_rail(thickness: Int?, shoulder: Int?, flush: Side? = none) -> Block {
  shape(block((0, 30), (0, 18), (0, 60)), :left, :y, thickness, shoulder, flush)
}

test "a tenon is centered on its edge" {
  expect on_rail(none, none) == block((0, 30), (6, 12), (6, 54))
  expect on_rail(8, 0) == block((0, 30), (5, 13), (0, 60))
  expect on_rail(18, 29) == block((0, 30), (0, 18), (29, 31))
}

test "a flush tenon is level with one face, and keeps its size" {
  expect on_rail(none, none, :front) == block((0, 30), (0, 6), (6, 54))
  expect on_rail(8, 0, :back) == block((0, 30), (10, 18), (0, 60))
}

test "a tenon needs both some wood and some shoulder" {
  expect on_rail(19, 5) fails :too_thick
  expect on_rail(6, 30) fails :too_narrow
  expect on_rail(18, 0) fails :no_shoulder
}
