# A plywood bookcase with two fixed shelves.
material ply 18.2
material thin 5.8
clearance 0.2
let W = 800, H = 900, D = 300

panel left   ply  x 0..         y 0..D        z 0..H
panel right  ply  x ..W         y 0..D        z 0..H
panel top    ply  x left..right y 0..D        z ..H
panel bottom ply  x left..right y 0..D        z 60..
panel back   thin x left..right y ..D         z bottom..top  grain z
panel lower  ply  x left..right y 10..back    z bottom + 280..
panel upper  ply  x left..right y 10..back    z lower + 250..

rabbet top into left, right depth 9
dado bottom, lower, upper into left, right depth 6
rabbet back into left, right, top, bottom depth 9 through
