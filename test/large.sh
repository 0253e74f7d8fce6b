#!/bin/sh
# Runs drawings that are far larger and deeper than any real one through the built program.
set -eu

# One pair of sides holds 5,000 shelves, and a back's rabbet crosses every dado.
awk 'BEGIN {
  print "material ply 18.2\nclearance 0.2\nlet H = 250100"
  print "panel left ply x 0.. y 0..300 z 0..H\npanel right ply x ..600 y 0..300 z 0..H"
  print "panel back ply x left..right y ..300 z 0..H\nrabbet back into left, right depth 9"
  for (i = 1; i <= 5000; i++) {
    print "panel s" i " ply x left..right y 0..back z " i * 50 ".."
    print "dado s" i " into left, right depth 6"
  }
}' > shelves.joinery
"$PROGRAM" shelves.joinery > out
test "$(grep -c '^== ' out)" = 5003
test "$(grep -c ' dado ' out)" = 10000

# The back makes those sides a handed pair. Without it, they're alike.
"$PROGRAM" --batch shelves.joinery > out
test "$(grep -c '^== ' out)" = 4
grep -qx 'Make 5,000, as described for s1\.' out
sed 's/0\.\.back/0..300/; /back/d' shelves.joinery | "$PROGRAM" --batch - > out
grep -qx '== left, right ==' out
test "$(grep -c ' dado ' out)" = 5000

# 5,000 shelves, each measured from the one below, so the last depends on the lines of them all.
stack() {
  awk -v plinth="$1" 'BEGIN {
    print "material ply 18\nclearance 0.2\nlet plinth = " plinth
    print "panel side ply x 0.. y 0..300 z 0..250030"
    print "panel s1 ply x side..600 y 0..300 z plinth..\ndado s1 into side depth 6"
    for (i = 2; i <= 5000; i++) {
      print "panel s" i " ply x side..600 y 0..300 z s" i - 1 " + 32.."
      print "dado s" i " into side depth 6"
    }
  }'
}
stack 50 | "$PROGRAM" - > out
test "$(grep -c ' dado ' out)" = 5000
if stack 90 | "$PROGRAM" - 2> err; then exit 1; fi
grep -q '| let plinth = 90' err
test "$(grep -c '| panel s[0-9]' err)" = 5000

# Here 1,200 of them miss the side, and each of those errors has thousands of lines.
if stack 60050 | "$PROGRAM" - 2> err; then exit 1; fi
test "$(grep -c '^>' err)" = 10
test "$(grep -c '| let plinth = 60050' err)" = 10
grep -qx 'joinery: 1,200 problems (1,190 not shown), so no sheets were issued' err

# Each assembly holds two of the one before, which makes 8,192 panels.
awk 'BEGIN {
  print "material ply 18\nclearance 0.2\nassembly a0 {\npanel leg ply x 0.. y 0..60 z 0..90"
  print "panel rail ply x leg..90 y 20.. z 10..70\ntenon rail into leg depth 12\n}"
  for (i = 1; i <= 12; i++) {
    print "assembly a" i " {\nplace p = a" i - 1 "\nplace q = a" i - 1 " turn x 90 x p..\n}"
  }
  print "place all = a12"
}' > doubling.joinery
"$PROGRAM" doubling.joinery > out
test "$(grep -c ' mortise ' out)" = 4096
"$PROGRAM" --batch doubling.joinery > out
test "$(grep -c '^Make 4,096, ' out)" = 2

# A sum of 200,000 terms, and brackets within assemblies, both nested nearly to their limits.
awk 'BEGIN {
  printf "material ply 18\nlet n = 0"
  for (i = 0; i < 200000; i++) printf " + 1"
  for (i = 0; i < 990; i++) { before = before "("; after = after ")" }
  print "\nassembly a0 {\npanel p ply x 0.. y 0..9 z 0.." before "n" after "\n}"
  for (i = 1; i <= 198; i++) print "assembly a" i " {\nplace p = a" i - 1 "\n}"
  print "place all = a198"
}' > deep.joinery
"$PROGRAM" deep.joinery > out
grep -q 'Blank: 200000 long' out

# A side with a thinner tongue holds 2,000 notched shelves, and then one more cuts that tongue off.
awk 'BEGIN {
  print "material ply 18\nclearance 0.2\npanel base ply x -50..600 y 0..300 z ..0"
  print "panel side ply x 0.. y 0..300 z 0..100100"
  print "dado side into base depth 8 thickness 6 flush right"
  for (i = 1; i <= 2000; i++) {
    print "panel s" i " ply x side..600 y 0..300 z " i * 50 ".."
    print "dado s" i " into side depth 6 thickness 9 flush top notch front 10"
  }
}' > notched.joinery
"$PROGRAM" notched.joinery > out
test "$(grep -c ' cheek ' out)" = 2001
test "$(grep -c ' notch ' out)" = 2000
printf 'panel liner ply x side..600 y 0..300 z 0..\ndado liner into side depth 6\n' >> notched.joinery
if "$PROGRAM" notched.joinery 2> err; then exit 1; fi
grep -q 'leave `side` in 2 pieces' err

# 1,000 dados cross 1,000 others, which leaves a million squares standing on one panel.
awk 'BEGIN {
  print "material ply 18\nclearance 0.2\npanel base ply x 0..50100 y 0..50100 z ..0"
  for (i = 1; i <= 1000; i++) {
    print "panel a" i " ply x " i * 50 ".. y 0..30 z 0..50\ndado a" i " into base depth 6 through"
    print "panel b" i " ply x 0..30 y " i * 50 ".. z 0..50\ndado b" i " into base depth 5 through"
  }
}' | "$PROGRAM" - > out
test "$(grep -c ' dado ' out)" = 2000

# A divider has 2,000 dados of unlike lengths, which reach past each other from its two faces.
awk 'BEGIN {
  print "material ply 18\nclearance 0.2\npanel mid ply x 0.. y 0..250 z 0..60100"
  for (n = 0; n < 1000; n++) {
    print "panel s" n " ply x mid..300 y " 10 + n % 50 "..250 z 40 + 60 * " n ".."
    print "panel t" n " ply x -200..mid y 0.." 240 - n % 37 " z 70 + 60 * " n ".."
    print "dado s" n ", t" n " into mid depth 12"
  }
}' > divider.joinery

# It takes a tenth of this CPU time, which leaves room for a slow machine.
in_time() { (ulimit -t 3; exec "$PROGRAM" "$@"); }
in_time divider.joinery > out
test "$(grep -c ' dado ' out)" = 2000

# Then it gets a thinner tongue, which one more dado cuts off.
cat >> divider.joinery <<'END'
panel base ply x -50..600 y 0..250 z ..0
panel liner ply x mid..300 y 0..250 z 0..
dado mid into base depth 8 thickness 6 flush right
dado liner into mid depth 6
END
if in_time divider.joinery 2> err; then exit 1; fi
grep -q 'leave `mid` in 2 pieces' err
