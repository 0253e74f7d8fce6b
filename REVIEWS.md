# Reviews

## 2027-01-07, of 5359cd9

One small bug, in reading numbers. I found none in the joints, the sheets or `--batch`.

### Bug: `2 000 / 2` is read as 2, with no warning

```
material ply 18.2
clearance 0.2
panel side ply x 0.. y 0..300 z 0..2000
panel shelf ply x side..600 y 0..300 z 2 000 / 2..
dado shelf into side depth 6
```

- **The right answer** is to refuse line 4, as the program does for `2 100 / 2` and for `2 000` alone. Whoever puts a space in their thousands means 1000. NOTES.md only lets two numerals stand together as a mixed number, and nobody writes one whose fraction is `000 / 2`.
- **The program** exits with 0, and puts the dado at `1.9..20.3`, where `2000 / 2` puts it at `999.9..1018.3`. Likewise, `x 0..1 000/2` gives a panel that's 1 wide.

### For the owner to decide

I saw each of these, and don't count them as bugs. Most are deliberate. Stock is 18.2 thick unless it's given.

1. **Almost no wood still counts as a floor.** `depth 18` leaves 0.2 mm, and so do two dados 9 deep on opposite faces of a divider. Both get sheets with no warning, and would break through on the bench. Should there be a least thickness?
2. **A forgotten joint or `place` goes unnoticed.** A shelf between two sides that's only dadoed into one gets its sheet, a tongue short, and the other side has "No cuts." An assembly that's never placed is left out silently.
3. **A tongue may overhang its host by any amount.** A side mistyped as `y 0..30` takes a shelf that's `y 0..300`, with 270 of its tongue in the air.
4. **A `through` dado may cut a thinner tongue in two.** One that's 9 deep goes right through a 6 thick tongue that's flush with the same face. Rule 3 allows it.
5. **Three panels whose tenons lock each other get sheets,** though they can't be slid together.
6. **A minus that's left out of `W / 2 1/8` isn't noticed.** With W at 36, the panel is 16.941 wide, and not 17.875.
7. **`--batch` keeps mirror images apart,** though the ticket's words make them alike. So the sides in README.md's first drawing get a sheet each. That's the open question in NOTES.md, and I'd keep it as built.
8. **`--batch` can give a symmetrical table four sheets for its four legs.** With 45 square legs, 19 thick aprons and tenons of the default thickness, the mortises differ by 0.001 mm. With 18 thick aprons, the legs share one sheet.
9. **Exact arithmetic has a limit that no page mentions.** `10*r*r*r*r*r*r*r` with `r = 1.618`, or `100.5*r*r` with `r = 1.6180339887`, is refused for "too many digits".
10. **A stray character in an assembly's heading also gets its `}` blamed.** `assembly a(w; h) {` gives the right error, and then "there's no assembly to close".

### What I tried

- 8,000 random pieces with all three joints, thinner and notched tongues, and nested, turned assemblies. A separate script rebuilt each from its printed sheets, and checked blanks, grain, handedness, collisions, seating and the play in dados and mortises. It also sorted each piece and a turned copy, and agreed with `--batch`.
- 790,000 wrong numbers in those pieces, with every number on a line of its own. All 385,000 refusals showed that line (rule 7). In unturned pieces, errors about one axis showed another's numbers only for a tenon whose thickness had a part in the error (rule 8).
- 55,000 damaged copies of the examples, with `--batch` and without. There was no crash, the errors were the same, and the headings named the same panels.
- The 31 given cases and README.md's first drawing, CR LF, bare CR, UTF-16, names in other scripts, an empty, cut or doubled file, a link, a folder, closed streams, a full disk, and the sheets piped back in.
- Two panels with 1,000 by 1,000 crossing dados take 0.2 s. Two with 300 by 300 and a deep socket from behind take 5 s. `--batch` adds nothing to either.

## 2027-01-07, of 2dcb660

One more bug, in reading ranges. The code is the same as in the review above, so `2 000 / 2` is still to be fixed.

### Bug: `z lid - 100..lid` is 81.8 tall, with no warning

```
material ply 18.2
clearance 0.2
panel side ply x 0.. y 0..300 z 0..700
panel lid ply x side..600 y 0..300 z ..700
panel rail ply x side..600 y 20.. z lid - 100..lid
dado rail into side depth 6
```

- **The right answer** is a rail that's 100 wide, in a dado at `581.7..681.9`. README.md says that in a range, "a panel's name stands for its side that faces into the range". This range lies wholly below the lid, so that's its underside both times. It's also how the cabinet writes a width, as in `y h - frame..h`. Refusing line 5 would at least be safe.
- **The program** exits with 0. The rail is `81.8 wide` and its dado is at `599.9..681.9`, since the first `lid` is taken as the lid's top, which faces away from the range. The two halves agree, so nothing shows the mistake until the wood is cut.
- **Likewise,** a fence on a base, at `z base..base + 200`, is 181.8 tall. `z base..base + 10` is refused as "the range `z 18.2..10` is empty". A shelf that's centered between two panels by `z (lo + hi) / 2 - ply / 2..` has 331.8 below it and 313.6 above.

### For the owner to decide

I saw each of these, and don't count them as bugs. The numbers go on from the list above.

11. **Three equal bays may not add up.** Each position is rounded before the next is measured from it. So three assemblies that are `2000/3` wide, placed side by side between walls 2000 apart, are refused for an overlap of 0.001. Dividers at `left + bay..`, `d1 + bay..` and so on can likewise leave the last side not flush.
12. **`1-1 / 2` and `1-1 /2` are read as a half,** though `1-1/2` and `1-1/ 2` are refused, and `1 1 / 2` is one and a half. NOTES.md refuses "anything of its shape" until the minus has a space beside it. Are these of its shape?
13. **A clearance may be of any size.** `clearance 20` for `0.20` gets sheets, with an 18.2 shelf in a dado that's 38.2 wide. One of `0.0004` becomes 0.
14. **A stopped dado or a mortise leaves no room for a round bit's corners,** as README.md says, but the sheets don't. Whoever routs one from the sheet alone has to know to square it.
15. **One mistake is reported for every joint of every copy.** A row of 100 example cabinets with stock that's too thin gives 1.9 MB of errors.

### What I tried

- 60,000 random drawings without joints, in mm and in inches, against a separate interpreter with exact fractions. They had names that an assembly reuses, keywords as names, materials as arguments, and ranges measured from panels and from nested, turned placements. The 51,000 that got sheets agreed on order, size, stock, grain and the six sides of everything with a name, and the rest did have an overlap. That interpreter chose a bare name's side as the program does, so the bug above was found by hand.
- 60,000 random pieces with all three joints, each also turned as an assembly, and also with its lines shuffled, its unit changed and its origin up to 999,000 away. The three were always refused together, or had the same blanks, tongues and sizes of cuts.
- Rule 8 in the 40,000 turned pieces that were refused, since the review above only tried it unturned. No error about one axis showed the numbers of two, and an error that named a side showed that side's axis.
- Wrong, repeated and missing options, `--`, odd file names, a slow pipe, `/dev/stdin`, and a name of 300 letters.
- A row of 1,000 example cabinets, each measured from the last, takes 0.5 s with `--batch`. A row of 4,000, which has 80,000 panels, takes 14 s.
