import ./test_support/helpers { block }

// A tongue that enters the right face of a cabinet's side, with a clearance of 4.
fn into_side(
  kind: Kind,
  depth: Int,
  y: (Int, Int),
  z: (Int, Int),
  is_through: Bool = false,
) -> Block {
  tongue = block((18 - depth, 18), y, z)
  host = block((0, 18), (0, 300), (0, 700))
  Fit { kind, is_through, clearance: 4, tongue, host, face: :right, across: :z }.socket()
}

test "a dado is centered on its tongue, and runs out where the tongue does" {
  expect into_side(:dado, 6, (-10, 300), (100, 118)) == block((12, 18), (0, 300), (98, 120))
  expect into_side(:dado, 6, (20, 300), (100, 118)) == block((12, 18), (16, 300), (98, 120))
  expect into_side(:dado, 6, (20, 280), (100, 118)) == block((12, 18), (18, 282), (98, 120))
  expect into_side(:dado, 6, (20, 280), (100, 118), true) == block((12, 18), (0, 300), (98, 120))
}

test "a rabbet has all of its clearance on the inside" {
  expect into_side(:rabbet, 9, (0, 300), (0, 18)) == block((9, 18), (0, 300), (0, 22))
  expect into_side(:rabbet, 9, (0, 300), (682, 700)) == block((9, 18), (0, 300), (678, 700))
  expect into_side(:rabbet, 9, (0, 300), (1, 19)) fails :not_flush
  expect into_side(:rabbet, 9, (0, 300), (0, 696)) fails :breaks_out(:top)
}

test "a mortise has its clearance in each direction" {
  expect into_side(:tenon, 10, (50, 90), (10, 16)) == block((4, 18), (48, 92), (8, 18))
  expect into_side(:tenon, 18, (50, 90), (10, 16), true) == block((0, 18), (48, 92), (8, 18))
}

test "the clearance alone can break a socket out" {
  expect into_side(:tenon, 14, (50, 90), (10, 16)) fails :breaks_through(18)
  expect into_side(:tenon, 10, (2, 90), (10, 16)) fails :breaks_out(:front)
  expect into_side(:dado, 6, (0, 300), (680, 698)) fails :breaks_out(:top)
  expect into_side(:dado, 6, (0, 296), (100, 118)) fails :breaks_out(:back)
}
