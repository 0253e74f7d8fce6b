# Notes

## Rules that must always hold

**The wood**
1. **What I cut goes together.** Every tongue lands in its socket, whatever the stock measures, whether the tongue is whole, thinner or notched, and however a panel or an assembly is turned. No sheet is a mirror image of its panel.
2. **Clearance is counted once.** A socket is wider than its tongue, of any shape, by exactly the joint's clearance.
3. **No cut comes out where I didn't ask.** A socket doesn't break through the far face, out of an edge or into a socket from another face. That's judged as if its host's tongues were whole, so it may run into a cheek or a notch, or right across a thinner tongue.
4. **Every panel that gets a sheet comes off the bench in one piece, with its tongues attached.** Wood that meets only along a line or at a point isn't joined.
5. **I get no sheets for a piece whose parts don't fit.** One joint that can't fit, or two panels that need the same space, stops them all.
6. **The grain runs the way I asked.**

**Errors**

7. **An error shows me the lines to mend.** If one wrong number turns a good drawing into a refused one, an error that's printed shows the line that has that number, whatever the tongues' shapes and the assemblies' turns.
8. **An error about one axis shows no line that only has to do with another.**

**The notation**

9. **With a space on each side of `+`, `-`, `*` or `/`, any two numbers give just what they'd give with each in brackets,** in any of README.md's spellings.
10. **A line with three or more dots in a row outside its comment never gets sheets.** It's a line that can't be read, and the error shows it.
11. **A bare name never stands for the far side of a panel or a placed assembly when the range lies wholly outside it.**
12. **A name is defined only once in an assembly,** and its parameters count.
13. **An assembly sees only the clearance from above its definition,** and never the one where it's placed.

**Sharing sheets**

14. **With `--batch`, every panel is named in exactly one heading.**
15. **`--batch` never changes whether a drawing is refused, or its errors.**

## Other rules
These are the ones that neither SPEC.md nor README.md gives.

### Lines and names
- A line ends with LF or CR LF. Any other line break within a comment is refused, since it would hide what follows. A tab counts as a space.
- `x`, `y`, `z` and `grain` can't be names. Materials, dimensions, panels and assemblies share one set of names, and case matters.
- A drawing with no panels is a mistake.

### Numbers and ranges
- A length that's halfway between two steps is rounded up.
- `1-1/2` is refused, since it could mean one and a half or a half. So is anything of its shape, such as `300-18/2` or `1-1 / 2`, whatever spaces are beside the slash, until the minus has a space beside it.
- A mixed number is a whole number and a proper fraction, whose numerator doesn't begin with 0. `1 5/4`, `600 18/2`, `2 000 / 2`, `18.2 1/2` and `3/4 1/8` are refused, since an operator is missing.
- The slash within a mixed number doesn't divide, and may have spaces, so `1 1 / 2/3` is a third of `1 1/2`.
- A numeral has no sign, so `W / 3/-4` goes from the left, where `W / -3/4` has one divisor.
- A line's bare names are judged once all of its ranges have been worked out, so a range that's empty or beyond the limit is reported first. The error is about the first name that's a far side, as the line is written.

### Assemblies
- An assembly sees the materials, dimensions and assemblies from above its definition, and may reuse their names. It can't see panels outside it. One that's never placed is only checked for syntax.
- A heading that's refused still accounts for one `}`, even within another assembly. Any line that begins with the word `assembly`, or has a `{` outside its comment, counts as a heading. A line that begins with `}` closes its assembly, even if the rest can't be read.

### Clearance
- There's no default clearance, so a joint without one is refused. It may be 0.
- Clearance is always cut from the socket, never from the tongue.
- Two walls share the clearance equally, and the high side gets an odd step. A single wall takes it all, so a rabbeted panel stays flush.
- A dado or a rabbet runs out at an end that its tongue reaches. If it would only get there by its clearance, it's refused.

### Tongues and tenons
- Where a tongue overhangs its host, it shows.
- A tongue or a tenon misses its host unless some of it enters the part that's drawn. The host's own tongues aren't enough.
- Tongues on neighboring edges both count the corner between them, in their width and their sockets' length. A notch at the other end may leave just that corner.
- A centered tongue or tenon gives an odd step to the cheek on the right, the back or the top of the whole piece.
- One edge may go into several panels by dados or rabbets of the same depth and shape. It's the finished shape that counts, so a `thickness` that's the panel's own agrees with none. An edge with a tenon has no other joint, and an edge with a tongue can't take a socket.
- Some of a tenon's cheeks or shoulders has to meet wood, once the clearance and any grooves are cut.

### Sockets
- A mortise needs wood on all four sides. Not even the mortises of mitered tenons may meet.
- Sockets in one face may cross, unless both are through mortises, so long as each joint still has wood to bear on. Wood that a cheek or a notch takes from either panel doesn't count.

### Sheets
- Without `grain`, the longer side is judged without tongues, and a square panel takes the earlier of x, y and z.
- Face A is the face with more cuts, including cheeks. If they tie, it's the one that looks right, backward or up.
- A sheet lists its sockets, and then the waste of its tongues and tenons in joint order: cheeks, and then notches or shoulders, each with the piece's left, front or bottom one first. An edge with several hosts lists its waste once, for its first joint.
- Panels whose cuts only match in a mirror do share a sheet if the finished wood of one can be turned into the other's, with its grain the same way. That includes a quarter turn of a blank that's as wide as it's thick, such as a table's leg.

### What an error says
- Problems come a stage at a time: every line that can't be read, or else the first wrong name or number, or else all that fail at the first of these stages: meeting, fitting, breaking into other cuts, pieces, looseness and collisions. Meeting includes a `flush` that isn't on a face, a `notch` that isn't at an end, and joints that disagree about a tongue.
- An error about a joint's fit or an overlap names the axes and positions of the whole piece, even within an assembly that was drawn another way round.
- An error about a panel that's left in pieces says where the smallest piece is, and is on the last joint whose cut touches it. A piece's size is its length, width and height added up.
- If pieces tie for smallest, the panel's cuts decide, in their sheet's order. Each cut that enters the wood still being searched narrows that to the first of these parts that has some of a tied piece: left of the cut, right of it, in front, behind, below and above.

### Which lines an error shows
- An error about a number that's measured from a panel or a placed assembly shows the lines that decide where that lies along that axis. For a placed assembly and everything in it, those are the lines of its place and of all its panels along that axis, and of all its turns' angles. An angle counts on all three axes, including the one that it turns about.
- A tongue's or a tenon's thickness has to do with its panel's thin axis, and so does `flush`. A notch or a shoulder has to do with the axis along its edge. A shoulder that isn't given has the thickness's lines, or else the material's.
- Where a panel's hosts lie decides which edges have its tongues. So an error about its blank along an axis shows the lines for that axis of the hosts that it enters along it. For any other joint, and for a socket that breaks through, it shows the lines that have a part in both of the guest's edge axes, since a number there could take the joint around a corner. The host's own line only counts if one of its ranges has a part in both.
- Joints that disagree about a tongue's shape show the lines for each axis on which they differ. They also show where their hosts lie along the axis that the tongue enters by, since a number there could have brought one from the opposite edge.
- These count as overlaps, and so show all three axes: panels that run into each other, a panel that runs into its host or only meets it at a corner, a socket that breaks into another or cuts into a tenon, a panel that's left in pieces, and a loose joint.
- A panel that's left in pieces shows all of its joints, since any of them might have been meant to cut the loose piece away.
- Two panels that run into each other also show the joints whose cuts in them might have made room: one that touches the overlap, is `through`, has a tongue on a panel with cuts or a `thickness` of its own, or has a clearance at least half as thick as the wood that's in the way. Of their other cuts, only the clearance is shown. The `thickness` of each of their own tongues is shown too.
