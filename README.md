# joinery

joinery is a command for cabinetmakers. You describe a piece of furniture in a few lines, and it prints a machining sheet for each panel, with the panel's size and each cut's face, position, width and depth. If a joint can't fit or a cut would break through, you get no sheets, and an error that shows the lines responsible.

It knows three joints. A *dado* is a channel that holds another panel's edge, a *rabbet* is a step along an edge, and a *tenon* is a tongue that fits a pocket called a *mortise*. This page calls a dado, a rabbet or a mortise a *socket*, the panel that it's cut in its *host*, and the wood that goes into it a *tongue*. A *blank* is a panel with its tongues, before anything is cut.

## A first drawing

This drawing is in examples/first.joinery. It has two sides, a top and a shelf.

```
material ply 18.2       # as measured
clearance 0.2
let W = 600, H = 400, D = 250

panel left  ply x 0..         y 0..D  z 0..H
panel right ply x ..W         y 0..D  z 0..H
panel top   ply x left..right y 0..D  z ..H
panel shelf ply x left..right y 10..D z 150..

rabbet top into left, right depth 9
dado shelf into left, right depth 6
```

Build the program, and then give it the drawing. Run both commands from this folder.

```
stet release -o out/joinery
out/joinery examples/first.joinery
```

It prints these sheets:

```
Machining sheets for 4 panels. Unit: mm.
Lay each panel with face A up and its grain running from left to right. X is measured from its
left end, Y from its near edge, and Z up from face B. Measure from that same corner of the wood
when you turn it over. Sizes include tongues, and cuts include clearances.

== left ==
Blank: 400 long (grain) x 250 wide x 18.2 thick, ply
In the piece: X runs up, Y runs forward, face A looks right
Cut  Kind    Face  X             Y         Z           Length  Width  Depth  For
  1  rabbet  A     381.6..400    0..250    9.2..18.2      250   18.4      9  top, line 10
  2  dado    A     149.9..168.3  0..240.2  12.2..18.2   240.2   18.4      6  shelf, line 11

== right ==
Blank: 400 long (grain) x 250 wide x 18.2 thick, ply
In the piece: X runs up, Y runs backward, face A looks left
Cut  Kind    Face  X             Y         Z           Length  Width  Depth  For
  1  rabbet  A     381.6..400    0..250    9.2..18.2      250   18.4      9  top, line 10
  2  dado    A     149.9..168.3  9.8..250  12.2..18.2   240.2   18.4      6  shelf, line 11

== top ==
Blank: 581.6 long (grain) x 250 wide x 18.2 thick, ply
In the piece: X runs right, Y runs backward, face A looks up
Tongue: left end, 9 long x 250 wide x 18.2 thick, into cut 1 of left, clearance 0.2
Tongue: right end, 9 long x 250 wide x 18.2 thick, into cut 1 of right, clearance 0.2
No cuts.

== shelf ==
Blank: 575.6 long (grain) x 240 wide x 18.2 thick, ply
In the piece: X runs right, Y runs backward, face A looks up
Tongue: left end, 6 long x 240 wide x 18.2 thick, into cut 2 of left, clearance 0.2
Tongue: right end, 6 long x 240 wide x 18.2 thick, into cut 2 of right, clearance 0.2
No cuts.
```

The program exits with 0 once the sheets are printed, 1 for a mistake in the drawing, 2 if the file can't be read, 3 if output was lost, and 141 if a pipe was closed early.

## When a drawing has a mistake

This command makes the rabbets too deep. A `-` in place of the file's name reads the drawing from standard input.

```
sed 's/depth 9/depth 19/' examples/first.joinery | out/joinery -
```

It prints an error and no sheets:

```
stdin:10: the rabbet for `top` in `left` would break through: it's 19 deep, in 18.2 of wood
   1 | material ply 18.2       # as measured
   3 | let W = 600, H = 400, D = 250
   5 | panel left  ply x 0..         y 0..D  z 0..H
   7 | panel top   ply x left..right y 0..D  z ..H
> 10 | rabbet top into left, right depth 19

joinery: 2 problems (1 not shown), so no sheets were issued
```

An error follows each of its numbers all the way back, through dimensions, materials, arguments and the panels that it's measured from. If it's about one axis, it shows only lines that have to do with that axis. If it's about an overlap, it shows those for all three.

One mistake can spoil many joints. So only the first error for each line that's marked `>` is printed, and only the first ten of those. Lines that can't be read are all reported. The last line counts every problem.

## One sheet for like panels

With `--batch`, before or after the drawing's name, like panels share a sheet.

```
out/joinery --batch examples/cabinet.joinery
```

That prints 9 sheets for the cabinet's 20 panels, and this is one of them:

```
== bottom, shelf ==
Make 2, as described for bottom.
Blank: 17.0625 long (grain) x 20 wide x 0.71875 thick, ply
In the piece: X runs right, Y runs backward, face A looks up
Tongue: left end, 0.25 long x 20 wide x 0.71875 thick, into cut 2 of left, clearance 0.006
Tongue: right end, 0.25 long x 20 wide x 0.71875 thick, into right, clearance 0.006
No cuts.
```

Panels are alike if their `Blank:` lines are the same and their cuts match one for one, in any order. Cuts match if they have the same kind, length, width and depth, and the same X, Y and Z from some one corner of each blank.
- A left-hand and a right-hand panel keep separate sheets, since neither can be turned into the other. The two sides in the first drawing are such a pair, because their dados stop short of the front.
- A shared sheet describes the first of its panels to be drawn, and comes in that one's place. The others may have to be turned to go where they belong.
- Cut numbers belong to that first panel. Above, `right` shares the sheet of `left`, so the tongue that goes into it names no cut.

## The notation

Each line has one statement, `#` starts a comment, and a name is defined above where it's used. Seen from the front, x runs right, y runs to the back and z runs up. examples/bookcase.joinery is a plain drawing, and examples/cabinet.joinery uses each kind of statement.

| Statement | Meaning |
|-|-|
| `units mm` or `units inch` | It comes first. Without it, the unit is mm. |
| `material NAME THICKNESS` | In arithmetic, its name stands for its thickness. |
| `let NAME = NUMBER, …` | Named dimensions. |
| `clearance NUMBER` | The whole gap, for the joints below this line. |
| `panel NAME MATERIAL x RANGE y RANGE z RANGE [grain AXIS]` | A panel. Without `grain`, that runs along its longer side. |
| `dado PANELS into PANELS depth NUMBER [through] [thickness NUMBER] [flush SIDE] [notch SIDE NUMBER]…` | A channel that holds a panel's edge. |
| `rabbet PANELS into PANELS depth NUMBER …` | A step, for a tongue that's flush with an edge. It has a dado's settings. |
| `tenon PANELS into PANELS depth NUMBER [thickness NUMBER] [flush SIDE] [shoulder NUMBER]` | A tenon and its mortise. `through` in place of the depth takes it out the far side. |
| `assembly NAME(PARAMETER, …) {` and later `}` | Statements to use many times. |
| `place NAME = ASSEMBLY(ARGUMENT, …) [turn AXIS DEGREES]… [x RANGE] [y RANGE] [z RANGE]` | One use of an assembly. |

**Numbers** are `18.2`, `23/32` or `1 1/2`, with `+ - * /` and brackets. A space never groups thousands, so write `2000`, and not `2 000`. `left(p)`, `right(p)`, `front(p)`, `back(p)`, `bottom(p)` and `top(p)` give where a side of a panel or a placed assembly is.

**Dividing.** The spaces beside a `/` decide what the divisor is, whatever stands before it. Here, W is 36.
- After a dividing `/` with a space on either side or both, a mixed number is one divisor. So are two numerals joined by a `/` with no space, such as `3/4` or `6/25.4`. So `W / 3/4` is 48, and `4 1/2 / 1 1/2` is 3.
- After a `/` with no space beside it, a numeral is the whole divisor, and can't begin a mixed number. So `W/2 1/8` and `W/1 1/2` are refused for a missing operator.
- A minus sign on the divisor changes neither of these. All other division goes from the left, so `W/3/4` and `W / 3 / 4` are both 3.

**Ranges.** `10..250` has two ends. One of a panel's three ranges is open, as in `0..` or `..W`, and the material's thickness supplies its other end. Three dots in a row are refused anywhere outside a comment, so write `0..0.75` or `0.. .75`.

**Bare names.** In a range's start, the bare name of a panel or a placed assembly stands for its right, back or top. In a range's end, it stands for its left, front or bottom. So `x left..right` is the space between two panels, and `z shelf + 200..` starts 200 above the shelf. The ranges of `place` are read in the same way.
- If the whole range then lies at or beyond that panel's other side, the line is refused, and you have to name the side. A rail under a lid is at `z bottom(lid) - 100..lid`, and not `z lid - 100..lid`.
- A range that overlaps the panel's own is never refused for this, so `x left - 6..right + 6` laps 6 over each.

**Joints.** Draw only the part of a panel that shows, with its edge against the panel that it goes into. The joint adds the tongue. It may go into a face or an edge, and a list on either side of `into` makes a joint for each pair. Any joint can have its own `clearance NUMBER`, which replaces the one above. Settings come in any order.
- A dado or a rabbet stops where its tongue does. With `through`, it runs from end to end.
- Its tongue is the whole edge, unless `thickness` makes it thinner. It's then centered.
- A tenon is centered. Unless you say otherwise, it's a third as thick as its panel, and is set in from each edge by a shoulder as large as its thickness.
- `flush SIDE` puts a tongue or a tenon level with that face of its own panel instead. A dado or a rabbet needs a `thickness` with it.
- `notch SIDE NUMBER` sets one end of a dado's or a rabbet's tongue back from that side of its own panel. Each end can have one, unless that side has a tongue or a tenon of its own.
- SIDE is `left`, `right`, `front`, `back`, `bottom` or `top`, as seen where the joint is written, so it turns with its assembly.
- An edge that goes into several hosts has one tongue, so its joints have to agree about it.
- The blank keeps its size, and its sheet lists the waste as `cheek` and `notch` cuts. A socket may run into those, or across a thinner tongue, so long as the panel stays in one piece and every joint has wood to bear on.

```
dado front into left, right depth 6 thickness 6 flush back    # a drawer's locking corners
rabbet c into b depth 12 thickness ply / 2 flush front        # shiplap
dado shelf into left, right depth 6 notch front 10            # a shelf that hides its dados
```

**Assemblies** have their own coordinates, and can place earlier ones. An argument is a number or a material. `turn` takes a multiple of 90, counterclockwise as seen from the right (x), the back (y) or the top (z), and the grain turns too. The turned assembly is then placed by its outer size with open ranges, and a range that's left out is `0..`. Its panels get names such as `upper.front`, which later joints and ranges can use.

## Limits

Lengths are counted in *steps* of 0.001 mm or 0.000001 inch.
- Arithmetic is exact, so a result with too many digits is refused. `100.5*r*r` is one, if `r` is 1.6180339887.
- A result is rounded to the nearest step once, where it's used as a length. So each position is rounded before the next is measured from it, and three bays of `2000/3` side by side run 0.001 past 2000.
- Like panels have to match to the last step. A third of 19 isn't a whole number of steps, so with `--batch`, default tenons in 19 thick aprons give a table's four legs four sheets. With 18 thick aprons, they share one.
- Positions, and lengths that the drawing gives, go up to 1,000,000 units either way. Brackets nest up to about 1,000 deep, and assemblies 200.

Nothing checks for these, so a drawing gets its sheets in spite of them:
- A joint or a `place` may have been forgotten, a tongue may overhang its host by any amount, and a clearance may be of any size.
- The parts may not be strong enough. Even one step of wood counts as a floor, a wall or a seat.
- There may be no order in which the parts can be slid together.
- A router's round bit can't reach a square corner.

## What's proved

The compiler proves these for any sizes that don't overflow. The proofs about wood begin once the drawing has been read and its numbers worked out, and end before the sheets are printed. A *speck* is a cube of wood that's one step wide.

**Any piece that gets its sheets goes together.**
- Each joint has a tongue on the edge that's drawn against its host, as long and as thick as was asked. It's centered, or flush with the face that was named, and has the shoulders or the notches that were asked for. A notch is only at an end that has no tongue or tenon of its own, and the joints on one edge have the same tongue. A blank is larger than its drawn panel by just its tongues.
- Each joint has a socket among its host's cuts. That holds all of the tongue that's inside the host, and is wider by exactly the joint's clearance. If it's stopped, it's also longer by one clearance. A blind mortise is one clearance deeper, and the other sockets are exactly as deep as their tongues.
- A socket opens on no side but those that its joint calls for, except that it may run into its host's cheeks and notches, or right across a thinner tongue. It doesn't touch a socket from another face, and no two through mortises touch.
- The cuts leave exactly the panel and its tongues, less its sockets. Where two tongues share a corner, each one's cheeks cut through it. No socket cuts into a tenon, or into the wood that touches its base.
- Each panel is in one piece, with its tongues, and no two panels need the same speck of wood.
- Some of each tongue still faces its socket's floor and side walls, and a mortise's end walls too.
- No panel can be pushed into its host any farther than it's drawn, because wood meets wood there.

**Panels keep their size, grain and hand.**
- A panel is as thick as its stock measures. Its grain is the one that was asked for, or else runs along a side that's no shorter than the other.
- A series of quarter turns is made in order, each one counterclockwise, and never mirrors.
- An assembly is turned and placed as one body. Each panel keeps its stock and its size, and its thickness and its grain turn with it. Each joint still joins the same two panels with the same settings, and the sides that its `flush` and its notches name turn too.
- Changing to a sheet's X, Y and Z never mirrors a panel, keeps each cut's size and its place in the panel, and puts the grain along X.

**A shared sheet makes each of its panels.**
- Each panel belongs to exactly one sheet, and is listed for it once. The sheets, and the panels of each, are in the order drawn.
- Panels only share a sheet if they're alike. A copy of the first can also take the place of any of the others: turned, and never mirrored, it has the same shape and the same grain.
- `--batch` doesn't change whether a drawing is refused, or the problems that are found.

**Some slips in the notation are ruled out.**
- A drawing that has three dots in a row outside a comment gets no sheets.
- A line is refused if one of its bare names is the far side of something that the range lies wholly outside of, and that check refuses no other line.
- The check on an assembly's names refuses one that it has already defined, and allows one from above it.
- An assembly never takes its clearance from where it's placed.

**Some refusals are never made without cause.**
- If a panel has an edge against its host, that edge is found.
- A tenon's shape is only refused if it's thicker than its panel, has no wood left, or has neither a cheek nor a shoulder.
- A socket isn't said to break through or out of its host if it has more than a clearance of wood on each hidden side. A rabbet also has to be flush with exactly one edge. The joint may still be refused for another reason, such as meeting another cut.

**Two things hold of the errors.**
- The errors that are picked for printing begin with the first. Unless they're about lines that can't be read, which are all picked, there are ten at most, each for a different line. There are only fewer if no line with a problem is left out.
- When a panel runs into its host, the axis that's picked to measure the overlap is one where the panel sticks out of the host, if there is any. Of those, it's the one with the least overlap, and the earliest of x, y and z on a tie.

A few more rules aren't proved, but are checked on every run. No panel is empty or has its grain through its thickness, a depth or a thickness is more than 0, and a shoulder or a notch isn't negative.

## What's only tested

- **Reading the drawing.** Tests check how the notation is read and its numbers are worked out, where a panel or an assembly is put, and that no panel or joint is left out. That includes looking up a bare name and measuring from its side, getting the quarter turns from a line's `turn`s, and putting each of an assembly's parameters and lines through the check on names.
- **What a joint is given.** Tests check which panels, settings and clearance it gets. That includes that its own clearance replaces the one above and isn't added to it, that an assembly keeps the one from above its definition, and how two walls share it.
- **Good drawings.** Beyond the three cases above, only tests show that a good drawing isn't refused.
- **The sheets' text.** Tests check every number and heading, which grain and which face a panel is laid out by, and that an edge's waste is listed once and in order.
- **Sharing.** Tests check that like panels do share a sheet with `--batch` unless they're a left and a right hand, and that none do without it.
- **The errors.** Tests check what an error says and which lines it shows. They also check that each one printed is its line's first, that they stay in order, and that unreadable lines are told from other problems.

The main test grows random pieces of up to eight panels, and draws them with nested, turned assemblies. A model that carves cubes has to refuse the same ones, at the same stage. For the rest, the test reads the printed sheets, carves each panel, compares it with the model's and measures the play in each joint. Other tests mistype each number of a good drawing, and check that every error shows its line and none of another axis. Another draws a random piece beside a turned or mirrored copy, and compares `--batch` with a model that sorts the plain sheets.

## Changing the program

`stet prove --thorough` checks the proofs, `stet test --thorough --scripts` runs the tests, and `stet test --for 5m` tries more random pieces. NOTES.md has the rules that must always hold, and the finer ones that this page leaves out.

src/drawing.stet takes a drawing through these modules in turn:

| Module | Its job |
|-|-|
| syntax | It reads the lines into statements. |
| build | It carries those out, to find where each panel stands. |
| machining | It gives each joint its tongue and its socket. |
| inspection | It finds the joints and panels that spoil each other. |
| batching and sheets | They decide which panels share a sheet, and write the sheets. |

When machining or the inspection finds a problem, refusal.stet words the error and causes.stet picks its lines. promises.stet states what's proved about joints. src/test_support/README.md explains the models and helpers that the tests share.
