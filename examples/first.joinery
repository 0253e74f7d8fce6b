material ply 18.2       # as measured
clearance 0.2
let W = 600, H = 400, D = 250

panel left  ply x 0..         y 0..D  z 0..H
panel right ply x ..W         y 0..D  z 0..H
panel top   ply x left..right y 0..D  z ..H
panel shelf ply x left..right y 10..D z 150..

rabbet top into left, right depth 9
dado shelf into left, right depth 6
