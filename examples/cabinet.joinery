# A cabinet in inches, with two drawers above a frame-and-panel door.
units inch
material ply   23/32
material birch 12/25.4    # sold in millimetres
material thin  0.205
material oak   3/4
clearance 0.006
let W = 18, H = 30, D = 20, gap = 1/16

assembly drawer(w, d, h, stock) {
  panel left   stock x 0..         y 0..d        z 0..h
  panel right  stock x ..w         y 0..d        z 0..h
  panel front  stock x left..right y 0..         z 0..h
  panel back   stock x left..right y ..d         z 0..h
  panel bottom thin  x left..right y front..back z 3/8..
  rabbet front, back into left, right depth 1/4
  dado bottom into left, right, front, back depth 3/16 through
}

# The door is drawn lying on the bench.
assembly door(w, h) {
  let frame = 2 1/4
  panel hinge oak  x 0..frame     y 0..h         z 0..
  panel latch oak  x w - frame..w y 0..h         z 0..
  panel low   oak  x hinge..latch y 0..frame     z 0..
  panel high  oak  x hinge..latch y h - frame..h z 0..
  panel field thin x hinge..latch y low..high    z (oak - thin) / 2..  grain y
  tenon low, high into hinge, latch depth 1 1/4 thickness 1/4 shoulder 3/8
  dado field into hinge, latch, low, high depth 3/8
}

panel left   ply x 0..         y 0..D z 0..H
panel right  ply x ..W         y 0..D z 0..H
panel top    ply x left..right y 0..D z ..H     grain x
panel bottom ply x left..right y 0..D z 2..     grain x
panel shelf  ply x left..right y 0..D z ..19    grain x
rabbet top into left, right depth 3/8
dado bottom, shelf into left, right depth 1/4

let inside = W - 2 * ply - 2 * gap
place lower = drawer(inside, D - 1, 5, birch) x left + gap.. z shelf + gap..
place upper = drawer(inside, D - 1, 5, birch) x left + gap.. z ..top - gap
place front = door(inside, bottom(shelf) - top(bottom) - 2 * gap) turn x 90 x left + gap.. z bottom + gap..
