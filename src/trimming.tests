import ./drawing
import ./test_support/helpers { complaints, sheet_of }

// Lines 1 to 4.
const shelf = """
  material ply 18
  clearance 0.2
  panel side ply x 0.. y 0..300 z 0..700
  panel shelf ply x side..500 y 0..300 z 300..
  """

test "a thinner tongue is centered, and its socket follows it" {
  text = "{shelf}\ndado shelf into side depth 6 thickness 5.999"
  expect sheet_of("shelf", text) == """
    Blank: 488 long (grain) x 300 wide x 18 thick, ply
    In the piece: X runs right, Y runs backward, face A looks up
    Tongue: left end, 6 long x 300 wide x 5.999 thick, into cut 1 of side, clearance 0.2
    Cut  Kind   Face  X     Y       Z           Length  Width  Depth  For
      1  cheek  B     0..6  0..300  0..6           300      6      6  side, line 5
      2  cheek  A     0..6  0..300  11.999..18     300      6  6.001  side, line 5
    """
  expect sheet_of("side", text).contains(" 305.9..312.099 ")
}

test "a tongue is more than 0 thick, and no thicker than its panel" {
  joint = "dado shelf into side depth 6"
  expect complaints("{shelf}\n{joint} thickness 0")
    == "5: a thickness has to be more than 0, but is 0"
  expect complaints("{shelf}\nlet t = 18.001\n{joint} thickness t")
    == "6 (1 3 4 5): the tongue on `shelf` is thicker than its panel"
  expect drawing.to_sheets("{shelf}\n{joint} thickness ply".lines())
    == drawing.to_sheets("{shelf}\n{joint}".lines())
}

test "it's the tongue that has to meet its host, and be flush with it for a rabbet" {
  lid = "panel lid ply x side..500 y 0..300 z START..\nlet t = 6\nrabbet lid into side depth 6 thickness t"
  expect complaints("{shelf}\n{lid.replace("START", "688")}") == ""
  expect complaints("{shelf}\n{lid.replace("START", "682")}")
    == "7 (1 3 5 6): the rabbet for `lid` in `side` has to lie along an edge, but z 688..694 isn't flush with either end of 0..700"
  expect complaints("{shelf}\n{lid.replace("START", "694")}")
    == "7 (1 3 5 6): the tongue on `lid` misses `side`"
}

test "cheeks run along the whole blank, and leave the corner by a tenon to its shoulder" {
  sheet = sheet_of(
    "shelf",
    """
      {shelf}
      panel back ply x side..500 y 300.. z 0..700
      dado shelf into side depth 6 thickness 6
      tenon shelf into back depth 10
      """,
  )
  expect sheet.lines()[2..].join("\n") == """
    Tongue: left end, 6 long x 300 wide x 6 thick, into cut 1 of side, clearance 0.2
    Tenon: far edge, 10 long x 470 wide x 6 thick, into cut 1 of back, clearance 0.2
    Cut  Kind      Face       X         Y         Z       Length  Width  Depth  For
      1  cheek     B          0..6      0..310    0..6       310      6      6  side, line 6
      2  cheek     A          0..6      0..310    12..18     310      6      6  side, line 6
      3  cheek     B          0..488    300..310  0..6       488     10      6  back, line 7
      4  cheek     A          0..488    300..310  12..18     488     10      6  back, line 7
      5  shoulder  left end   0..12     300..310  0..18       18     10     12  back, line 7
      6  shoulder  right end  482..488  300..310  0..18       18     10      6  back, line 7
    """
}

// The joints are on lines 6 and 7.
fn two_hosts(near: Str, far: Str) -> Text {
  """
    material ply 18
    clearance 0.2
    panel near ply x 0.. y 0..100 z 0..500
    panel far ply x 0.. y 200..300 z 0..500
    panel shelf ply x near..400 y 0..300 z 200..
    dado shelf into near depth 8 {near}
    dado shelf into far depth 8 {far}
    """
}

const different = "the left edge of `shelf` already has a tongue of a different shape"

test "an edge with several hosts has one thickness, and lists its cheeks once" {
  sheet = sheet_of("shelf", two_hosts("thickness 9", "thickness ply / 2"))
  expect sheet.count("cheek") == 2 and sheet.count("near, line 6") == 2
  expect complaints(two_hosts("thickness 18", "")) == ""
  expect complaints(two_hosts("thickness 9", each("", "thickness 9.001")))
    == "7 (1 3 4 5 6): {different}"
}

test "an edge's joints have to be flush with the same face, unless that makes no difference" {
  expect complaints(two_hosts("thickness 10 flush top", "thickness 10 {each("flush bottom", "")}"))
    == "7 (1 3 4 5 6): {different}"
  expect complaints(two_hosts("thickness 18 flush top", "thickness 18 flush bottom")) == ""
}

test "a tongue or a tenon can only be flush with a face" {
  (kind, side) = (each("dado", "tenon"), each("front", "left"))
  expect complaints("{shelf}\n{kind} shelf into side depth 6 thickness 9 flush {side}")
    == "5 (1 3 4): `flush` has to name a face of `shelf`, but names an edge"
}

const housed = "dado shelf into side depth 6"

test "a notch is more than 0, and at an end of its tongue" {
  expect complaints("{shelf}\n{housed} notch front 0")
    == "5: a notch has to be more than 0, but is 0"
  expect complaints("{shelf}\n{housed} notch {each("left", "right", "bottom", "top")} 5")
    == "5 (3 4): the tongue on `shelf` can only have a `notch` at one of its two ends"
}

test "a side that has its own tongue or tenon can't be notched, whichever comes first" {
  (kind, name) = each(("dado", "tongue"), ("tenon", "tenon"))
  back = "panel back ply x side..500 y 300.. z 0..700\n{kind} shelf into back depth 6"
  complaint = "the tongue on `shelf` can't have a notch at the back edge, which has its own {name}"
  expect complaints("{shelf}\n{back}\n{housed} notch back 5") == "7 (1 3 4 5 6): {complaint}"
  expect complaints("{shelf}\n{housed} notch back 5\n{back}") == "5 (1 3 4 6 7): {complaint}"
  expect complaints("{shelf}\n{housed} notch front 5\n{back}") == ""
}

test "notches have to leave a tongue that meets each host" {
  expect complaints("{shelf}\nlet n = 200\n{housed} notch front 100 notch back n")
    == "6 (3 4 5): the tongue on `shelf` has nothing left once its notches are cut"
  expect complaints("{shelf}\n{housed} notch front 100 notch back 199.999") == ""
  expect complaints(two_hosts("notch front 100", "notch front 100"))
    == "6 (3 5): the tongue on `shelf` misses `near`"
  expect complaints(two_hosts("notch front 99.999", "notch front 99.999")) == ""
}

test "a notch that's lost in the clearance would break its socket out" {
  expect complaints("{shelf}\nlet n = 0.2\n{housed} notch front n")
    == "6 (2 3 4 5): the dado for `shelf` in `side` would break out at the front. Add `through` if it may"
  expect complaints("{shelf}\n{housed} notch front {each("0.201", "0.2 through")}") == ""
}

test "an edge's joints need the same notches, in any order" {
  both = "notch front 5 notch back 6"
  expect complaints(two_hosts(both, "notch back 6 notch front 5")) == ""
  expect complaints(two_hosts(both, each("", "notch back 6", "notch front 6 notch back 5")))
    == "7 (1 3 4 5 6): {different}"
}

test "joints that disagree show the numbers that they disagree about" {
  numbers = "let t = 9\nlet n = 5\n"
  expect complaints(numbers + two_hosts("thickness t notch front n", "thickness 8 notch front n"))
    == "9 (1 3 5 6 7 8): {different}"
  expect complaints(numbers + two_hosts("thickness t notch front n", "thickness t notch front 6"))
    == "9 (2 3 5 6 7 8): {different}"

  // Neither the depth nor the shelf's own length could have brought a host to this edge.
  text = two_hosts("thickness 9", "").replace("depth 8", "depth t").replace("400", "80 * n")
  expect complaints(numbers + text) == "9 (3 5 6 7 8): {different}"
}
