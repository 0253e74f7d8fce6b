# Notes

## Open questions
- **What does "clearance counted once per joint" cover?** We take it as the whole gap, and not the gap on each side. It's always cut from the socket (the dado, rabbet or mortise), never from the tongue. A mortise gets it once in each of its three directions. A dado or a rabbet gets none in its depth, since the panel seats on its floor.
- **How thin is "broken through"?** The spec gives no least thickness, so a cut passes if it leaves any wood at all, even 0.001 mm.

## Rules that must always hold
1. **What I cut goes together.** Every tongue lands in its socket, whatever the stock measures and however a panel or an assembly is turned. No sheet is a mirror image of its panel.
2. **Clearance is counted once.** A socket is wider than its tongue by exactly the joint's clearance.
3. **No cut comes out where I didn't ask.** It doesn't break through the far face, out of an edge or into a cut from another face.
4. **I get no sheets for a piece that can't be built.** One joint that can't fit, or two panels that need the same space, stops them all.
5. **An error shows me the lines to mend.**
6. **The grain runs the way I asked.**
