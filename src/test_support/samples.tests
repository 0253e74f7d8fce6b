// Drawings that the tests of several modules use.

pub const bookcase: [u8] = embed "../../examples/bookcase.joinery"
pub const cabinet: [u8] = embed "../../examples/cabinet.joinery"

// Two drawers with locking corners, one of them turned.
pub const drawers = """
  material ply 12
  material thin 5.8
  clearance 0.2
  assembly drawer \{
    panel left ply x 0.. y 0..400 z 0..100
    panel right ply x ..300 y 0..400 z 0..100
    panel front ply x left..right y 0.. z 0..100
    panel back ply x left..right y ..400 z 0..100
    panel bottom thin x left..right y front..back z 10..
    dado front into left, right depth 6 thickness 6 flush back
    dado back into left, right depth 6 thickness 6 flush front
    dado bottom into left, right, front, back depth 5
  }
  place a = drawer
  place b = drawer turn z 90 z a + 10..
  """
