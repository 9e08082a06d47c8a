# Notes

## Open questions
- **What are the symmetries of a shape with no cells?** Every shift is one, so they can't be listed. For now a shape has at least one cell, and an empty list is refused.
- **Is turning a flat piece over a flip?** On the square grid it is. On the cubic grid it's a half turn, so there a flat piece equals its mirror image unless the caller keeps it upright.
- **If the plain shift between two shapes doesn't fit in an Int, may `motion_onto` give a turn or a flip that does?** For now it refuses, so that a turn or a flip always means that no shift would do.
- **Should a far shape's symmetries be refused?** From about 2^62 cells out, a half turn's or a flip's shift doesn't fit in an Int, and the whole list is refused. Wider shifts would cure that, the question above, and most refusals of `then` and `inverse`, but would change `Offset` for every caller.
- **Should `about` replace a pivot that a motion already has?** For now it adds to it, which also makes sense for a shift or a glide.

## Rules that must always hold
1. Applying a composed motion gives the same as applying its parts in order.
2. A motion's inverse puts everything back where it was.
3. Things that move together stay together: a face still looks at the same neighbor, and a box still holds the same cells.
4. Two shapes get the same canonical form exactly when an allowed motion carries one onto the other. Mirror images count as the same only if I permit flips.
5. A shape's lists of symmetries and orientations miss none, repeat none, and have nothing that I didn't allow.
6. A motion does what its description says.
7. An answer is exact or it's refused. Nothing is rounded or wraps around.

## Other rules
- A shape's cells needn't touch, and a cell that's given twice counts once.
- A canonical form has the low corner of its bounds at the origin. Of the candidates, it's the one with the least size along x, then y, then z, and then the least list of cells.
- A list of symmetries starts with the identity, and a list of orientations with the way that the shape lies now.
- Symmetries are motions, so two may move the shape's own cells alike. A single cell has 8 on the square grid, and 48 on the cubic one.
- `motion_onto` gives a plain shift if one will do. If that shift doesn't fit, it fails, even if a turn or a flip would fit. Otherwise it fails only if none of the motions that work fits.
- In a description, a rotation's or a screw's axis is given by its point nearest the origin. Angles in space are at most 180 degrees, so a turn the other way has its axis reversed.
