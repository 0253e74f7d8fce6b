# Notes

## Rules that must always hold
1. **What I cut goes together.** Every tongue lands in its socket, whatever the stock measures and however a panel or an assembly is turned. No sheet is a mirror image of its panel.
2. **Clearance is counted once.** A socket is wider than its tongue by exactly the joint's clearance.
3. **No cut comes out where I didn't ask.** A socket doesn't break through the far face, out of an edge or into a socket from another face. That's judged as if its host's tongues were whole, so it may run into a cheek or a notch, or right across a thinner tongue.
4. **I get no sheets for a piece whose parts don't fit.** One joint that can't fit, or two panels that need the same space, stops them all.
5. **An error shows me the lines to mend.**
6. **The grain runs the way I asked.**
7. **If one wrong number turns a good drawing into a refused one, an error that's printed shows the line that has that number.**
8. **An error about one axis shows no line that only has to do with another.**
9. **With a space on each side of `+`, `-`, `*` or `/`, any two numbers give just what they'd give with each in brackets,** in any of README.md's spellings.
10. **A name is defined only once in an assembly,** and its parameters count.
11. **An assembly sees only the clearance from above its definition,** and never the one where it's placed.
12. **A line with three or more dots in a row outside its comment never gets sheets.** It's a line that can't be read, and the error shows it.
13. **Every panel that gets a sheet comes off the bench in one piece, with its tongues attached.** Wood that meets only along a line or at a point isn't joined.
14. **Rules 1, 2 and 7 hold for a thinner or notched tongue,** however its assembly is turned.
15. **With `--batch`, every panel is named in exactly one heading.**
16. **`--batch` never changes whether a drawing is refused, or its errors.**
17. **Without `--batch`, every panel has a sheet to itself,** and every tongue names its socket's cut.
18. **A bare name never stands for a panel's far side when the range lies wholly outside that panel.** The same goes for a placed assembly.

## Other rules
- Arithmetic is exact. A result is rounded once, where it's used as a length, to 0.001 mm or 0.000001 inch, and a tie goes up.
- Positions, and lengths that the drawing gives, go up to 1,000,000 units either way. Brackets nest up to about 1,000 deep, and assemblies 200.
- `1-1/2` is refused, since it could mean one and a half or a half. So is anything of its shape, such as `300-18/2` or `1-1 / 2`, whatever spaces are beside the slash, until the minus has a space beside it.
- A mixed number is a whole number and a proper fraction, whose numerator doesn't begin with 0. `1 5/4`, `600 18/2`, `2 000 / 2`, `18.2 1/2` and `3/4 1/8` are refused, since an operator is missing.
- The slash within a mixed number doesn't divide, and may have spaces, so `1 1 / 2/3` is a third of `1 1/2`. A tab counts as a space.
- A numeral has no sign, so `W / 3/-4` goes from the left, where `W / -3/4` has one divisor.
- A line's bare names are judged once all of its ranges have been worked out, so a range that's empty or beyond the limit is reported first. The error is about the first name that's a far side, as the line is written.
- A line ends with LF or CR LF. Any other line break within a comment is refused, since it would hide what follows.
- `x`, `y`, `z` and `grain` can't be names. Materials, dimensions, panels and assemblies share one set of names, and case matters.
- There's no default clearance, so a joint without one is refused. It may be 0.
- Clearance is always cut from the socket, never from the tongue. A mortise gets it once in each of its three directions. A dado or a rabbet gets none in its depth.
- A cut that leaves any wood, even 0.001 mm, hasn't broken through.
- Sockets from different faces never meet, even for mitered tenons. Nor do two through mortises, since a ring of them would cut a piece out of the panel.
- Two walls share the clearance equally, and the high side gets an odd step. A single wall takes it all, so a rabbeted panel stays flush.
- A dado or a rabbet runs out at an end that its tongue reaches. If it would only get there by its clearance, it's refused.
- A dado's or a rabbet's tongue runs along the whole edge, less its notches. Where it overhangs its host, it shows.
- Tongues on neighboring edges both count the corner between them, in their width and their sockets' length, though each one's cheeks cut through it. A notch at the other end may leave just that corner.
- A centered tongue or tenon gives an odd step to the cheek on the right, the back or the top of the whole piece.
- A tongue or a tenon misses its host unless some of it enters the part that's drawn. The host's own tongues aren't enough.
- One edge may go into several panels by dados or rabbets of the same depth and shape. It's the finished shape that counts, so a `thickness` that's the panel's own agrees with none. An edge with a tenon has no other joint, and an edge with a tongue can't take a socket.
- A tenon needs a cheek or a shoulder to seat on, and some of that has to meet wood once the clearance and any grooves are cut. A mortise needs wood on all four sides.
- Other sockets in one face may cross, so long as some of each joint's floor and side walls, and each end wall of a mortise, still faces its tongue. Wood that a cheek or a notch takes from either panel doesn't count.
- A piece whose joints all fit gets its sheets, even if there's no order in which to slide them together. That order is the maker's to judge.
- An assembly sees the materials, dimensions, assemblies and clearance from above its definition, and may reuse their names. It can't see panels outside it. One that's never placed is only checked for syntax.
- A heading that's refused still accounts for one `}`, even within another assembly. Any line that begins with the word `assembly`, or has a `{` outside its comment, counts as a heading. A line that begins with `}` closes its assembly, even if the rest can't be read.
- Without `grain`, the longer side is judged without tongues, and a square panel takes the earlier of x, y and z.
- Face A is the face with more cuts, including cheeks. If they tie, it's the one that looks right, backward or up.
- A sheet lists its sockets, and then the waste of its tongues and tenons in joint order: cheeks, and then notches or shoulders, each with the piece's left, front or bottom one first. An edge with several hosts lists its waste once, for its first joint.
- Sheets come in the order that their panels were drawn, and a shared one in its first panel's place. A drawing with no panels is a mistake.
- A left-hand and a right-hand panel never share a sheet. But panels whose cuts only match in a mirror do share a sheet if the finished wood of one can be turned into the other's, with its grain the same way. That includes a quarter turn of a blank that's as wide as it's thick, such as a table's leg.
- Like panels match to the last step. So the odd step that goes to one wall or one cheek can keep two panels on separate sheets.
- An error about a number that's measured from a panel or a placed assembly shows the lines that decide where that lies along that axis, all the way back. For a placed assembly and everything in it, those are the lines of its place and of all its panels along that axis, and of all its turns' angles.
- A turn's angle counts on all three axes, including the one that it turns about.
- An error about a joint's fit or an overlap names the axes and positions of the whole piece, even within an assembly that was drawn another way round.
- An error about an overlap shows the lines for all three axes. That's panels that run into each other, a panel that runs into its host or only meets it at a corner, a socket that breaks into another or cuts into a tenon, a panel that's left in pieces, and a loose joint.
- A panel that's left in pieces shows all of its joints, since any of them might have been meant to cut the loose piece away. The error says where the smallest piece is, and is on the last joint whose cut touches it.
- Two panels that run into each other also show the joints whose cuts in them might have made room: one that touches the overlap, is `through`, has a tongue on a panel with cuts or a `thickness` of its own, or has a clearance at least half as thick as the wood that's in the way. Of their other cuts, only the clearance is shown. The `thickness` of each of their own tongues is shown too.
- To say how far a panel runs into its host, any axis along which it lies wholly within the host is passed over, unless that's so of all three. Of the rest, the one with the least overlap is named, and on a tie the earliest of x, y and z.
- A tongue's or a tenon's thickness has to do with its panel's thin axis, and so does `flush`. A notch or a shoulder has to do with the axis along its edge. A shoulder that isn't given has the thickness's lines, or else the material's.
- Where a panel's hosts lie decides which edges have its tongues. So an error about its blank along an axis shows the lines for that axis of the hosts that it enters along it. For any other joint, and for a socket that breaks through, it shows the lines that have a part in both of the guest's edge axes, since a number there could take the joint around a corner. The host's own line only counts if one of its ranges has a part in both.
- Joints that disagree about a tongue's shape show the lines for each axis on which they differ. They also show where their hosts lie along the axis that the tongue enters by, since a number there could have brought one from the opposite edge.
- Problems come a stage at a time: every line that can't be read, or else the first wrong name or number, or else all that fail at the first of these stages: meeting, fitting, breaking into other cuts, pieces, looseness and collisions. Meeting includes a `flush` that isn't on a face, a `notch` that isn't at an end, and joints that disagree about a tongue.
