import ./helpers { plan_of }

// Returns "a b, c d" if those pairs share sheets, and no other panels do.
fn shared(text: Str) -> Text {
  plan = plan_of("material ply 18\nmaterial oak 18\nclearance 0\n{text}")
  like_panels(plan)
    .filter(batch => batch.size > 1)
    .map(batch => batch.map(panel => copy plan.piece.panels[panel].name).join(" "))
    .join(", ")
}

test "like blanks have the same material, grain and size, with their tongues" {
  panels = """
    panel side   ply x 0..          y 0..200 z 0..900
    panel fixed  ply x side..312    y 0..200 z 100..
    panel across ply x 400..700     y 0..200 z 200.. grain y
    panel solid  oak x 400..700     y 0..200 z 300..
    panel longer ply x 400..700.001 y 0..200 z 400..
    panel loose  ply x 800..        y 0..200 z 0..300
    dado fixed into side depth 6
    """
  expect shared(panels) == "fixed loose"
}

test "two materials of one name are alike if they're equally thick" {
  (thickness, expected) = each((18, "a b.p"), (19, ""))
  panels = """
    assembly other \{
      material ply {thickness}
      panel p ply x 0.. y 0..200 z 0..300
    }
    panel a ply x ..0 y 0..200 z 0..300
    place b = other
    """
  expect shared(panels) == expected
}

test "cuts match in any order and from any corner, but only to the last step" {
  (first, second, expected) = each(
    ("200", "100", true),
    ("382", "482", true),
    ("100", "382", false),
    ("100", "200.001", false),
  )
  racks = """
    assembly rack(first, second) \{
      panel post ply x 0..       y 0..200 z 0..600
      panel one  ply x post..300 y 0..200 z first..
      panel two  ply x post..300 y 0..200 z second..
      dado one, two into post depth 6
    }
    place a = rack(100, 200)
    place b = rack({first}, {second}) turn {each("x", "y", "z")} {90 * each(0..4)} x a + 10..
    """
  expect shared(racks) == "{if expected { "a.post b.post, " } else { "" }}a.one a.two b.one b.two"
}

test "each hand of a handed pair has its own sheet" {
  cases = """
    assembly case \{
      panel left  ply x 0..         y 0..300  z 0..700
      panel right ply x ..600       y 0..300  z 0..700
      panel shelf ply x left..right y 20..300 z 100..
      dado shelf into left, right depth 6
    }
    place a = case
    place b = case turn {each("x", "y", "z")} {90 * each(0..4)} x a + 10..
    """
  expect shared(cases) == "a.left b.left, a.right b.right, a.shelf b.shelf"
}

test "cuts of different kinds don't match, though they leave the same wood" {
  shiplap = """
    panel a ply x 0..100 y 0.. z 0..700
    panel b ply x a..191 y 0.. z 0..700
    rabbet b into a depth 9 thickness 9 flush front
    """
  expect can_swap(plan_of("material ply 18\nclearance 0\n{shiplap}"), 0, 1)
  expect shared(shiplap) == ""
}

test "nor do cuts whose width and depth have changed places" {
  steps = """
    panel a ply x 0..100  y 0..    z 0..700
    panel b ply x 0..100  y 500..  z 0..700
    panel c ply x ..100   y a..200 z 0..700
    panel d ply x b..300  y 500..  z 0..700
    rabbet c into a depth 9
    rabbet d into b depth 18 thickness 9 flush back
    """
  expect can_swap(plan_of("material ply 18\nclearance 0\n{steps}"), 0, 1)
  expect shared(steps) == ""
}

test "cuts that only match in a mirror share a sheet if the wood has no hand" {
  // One end has a rabbet and the other a cheek of the same size, and the groove is off center.
  boards = """
    panel a     ply x 0..300   y 0..  z 0..100
    panel b     ply x 0..300   y ..90 z 0..100
    panel floor ply x 50..241  y a..b z 10..
    panel c     ply x -50..a   y 0..  z 0..100
    panel d     ply x -60..b   y ..90 z 0..100
    panel e     ply x a..370   y 0..  z 0..100
    panel f     ply x b..380   y ..90 z 0..100
    rabbet a into c depth 9 thickness 9 flush front
    rabbet e into a depth 9 thickness 9 flush back
    rabbet b into d depth 9 thickness 9 flush back
    rabbet f into b depth 9 thickness 9 flush front
    dado floor into a, b depth 5
    """
  expect shared(boards) == "a b"
  expect shared(boards.replace("50..241", "50..240")) == ""
}
