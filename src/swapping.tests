import ./test_support/helpers { plan_of }

// Tries a drawing's first two panels, which have to agree either way round.
fn first_two_swap(text: Str) -> Bool {
  plan = plan_of("material ply 18\nmaterial oak 40\nclearance 0.2\n{text}")
  expect can_swap(plan, 0, 1) == can_swap(plan, 1, 0)
  can_swap(plan, 0, 1)
}

test "plain panels need the same size and grain, however they lie" {
  flat = "panel a ply x 0..300 y 0..200 z ..0"
  expect first_two_swap("{flat}\npanel b ply x 0.. y 0..200 z 0..300")
  expect not first_two_swap("{flat}\npanel b ply x 0.. y 0..200 z 0..300 grain y")
  expect not first_two_swap("{flat}\npanel b ply x 0.. y 0..200 z 0..300.001")
}

fn sides(shelf: Str) -> Text {
  """
    panel left  ply x 0..   y 0..300 z 0..700
    panel right ply x ..600 y 0..300 z 0..700
    panel shelf ply x left..right {shelf}
    dado shelf into left, right depth 6
    """
}

test "two sides are handed if their dado is off center both ways" {
  expect not first_two_swap(sides("y 20..300 z 100.."))
  expect not first_two_swap(sides("y 20..300 z 341.001.."))
  expect first_two_swap(sides("y 20..300 z 341.."))
  expect first_two_swap(sides("y 20..280 z 100.."))
}

fn legs(side_depth: Int) -> Text {
  """
    panel left  oak x 0..         y 0..40     z 0..700
    panel right oak x ..600       y 0..40     z 0..700
    panel front ply x left..right y 11..      z 600..700
    panel one   ply x 11..        y left..400 z 600..700
    panel two   ply x ..589       y left..400 z 600..700
    tenon front into left, right depth 12
    tenon one into left depth {side_depth}
    tenon two into right depth {side_depth}
    """
}

test "a square leg can take a quarter turn, if its two mortises are the same" {
  expect first_two_swap(legs(12))
  expect not first_two_swap(legs(11))
}

test "it's the wood that counts, and not how the cuts divide up the waste" {
  posts = """
    panel a ply x 0.. y 0..300 z 0..700
    panel b ply x ..600 y 0..300 z 0..700
    panel whole ply x a..200 y 0..300 z 100..
    panel near  ply x 400..b y 0..100 z 100..
    panel far   ply x 400..b y 100..300 z 100..
    dado whole into a depth 6
    dado near into b depth 6
    """
  expect not first_two_swap(posts)
  expect first_two_swap("{posts}\ndado far into b depth 6")
}
