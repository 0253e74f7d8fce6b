import ./helpers { complaints }

// Lines 1 and 2 of each drawing here.
fn refusal(text: Str) -> Text { complaints("material ply 18\nclearance 0.2\n{text}") }

test "panels may touch, but not overlap" {
  side = "panel side ply x 0.. y 0..300 z 0..700"
  expect refusal("{side}\npanel shelf ply x 18..400 y 0..300 z 100..") == ""
  expect refusal("{side}\npanel shelf ply x 17.999..400 y 0..300 z 100..")
    == "4 (1 3): `side` and `shelf` run into each other, within x 17.999..18 y 0..300 z 100..118"
}

test "a tongue can't run into a panel that has no socket for it" {
  drawing = """
    panel side ply x 0.. y 0..300 z 0..700
    panel post ply x 0.. y 300..350 z 0..700
    panel shelf ply x side..400 y 0..350 z 100..
    dado shelf into side
    """
  expect refusal("{drawing}, post depth 6") == ""
  expect refusal("{drawing} depth 6")
    == "6 (1 3 4 5): `post` and `shelf` run into each other, within x 12..18 y 300..350 z 100..118"
}

test "a back can share its corners with the joints of a case" {
  expect refusal("""
    panel side ply x 0.. y 0..300 z 0..700
    panel top ply x side..400 y 0..300 z ..700
    panel back ply x side..400 y ..300 z 0..top
    rabbet top into side depth {each(6, 9, 12)}
    rabbet back into side, top depth 9 {each("", "through")}
    """)
    == ""
}
