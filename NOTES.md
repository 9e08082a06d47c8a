# Notes

## Open questions
None.

## Rules that must always hold
1. Applying a composed motion gives the same as applying its parts in order. That includes a pattern, tiles and all.
2. A motion's inverse puts everything back where it was.
3. Things that move together stay together: a face still looks at the same neighbor, and a box still holds the same cells.
4. Two shapes, or two patterns, get the same canonical form exactly when an allowed motion carries one onto the other. Mirror images count as the same only if I permit flips.
5. A shape's or a pattern's lists of symmetries and orientations miss none, repeat none, and have nothing that I didn't allow.
6. A motion does what its description says.
7. An answer is exact or it's refused. Nothing is rounded or wraps around, except that a fraction that's asked for as a float gives the nearest one, and the even one in a tie.
8. No answer depends on which of several ways I wrote a tile that looks the same.
9. A piece is never turned or flipped in a way that I didn't list.
10. A list that allows the same orientations as one of the named choices gives the same answers as that choice.
11. A choice that was saved as JSON or bytes, even before there were lists, opens as the same choice. No choice ever comes back from a file, an option or a column as another.
12. A list gives the same choice, or is refused, whether I write it in a program or in a settings file.
13. A program that says `must not panic` can be released, whichever of the package's calls it makes.

## Other rules
- A shape has at least one cell, and an empty list is refused. Its cells needn't touch, and a cell that's given twice counts once.
- Turning a flat piece over is a flip on the square grid, and a turn on the cubic one.
- A canonical form has the low corner of its bounds at the origin. Of the candidates, it's the one with the least size along x, then y, then z, and then the least list of cells.
- A list of symmetries starts with the identity, and a list of orientations with the way that the shape lies now.
- Symmetries are motions, so two may move the shape's own cells alike. A single cell has 8 on the square grid, and 48 on the cubic one.
- A list of symmetries is refused if one of them has a shift that doesn't fit, as happens from about 2^62 cells out.
- `motion_onto` gives a plain shift if one will do. If that shift doesn't fit, it fails, even if a turn or a flip would fit. Otherwise it fails only if none of the motions that work fits.
- In a description, a rotation's or a screw's axis is given by its point nearest the origin. Angles in space are at most 180 degrees, so a turn the other way has its axis reversed.

### Listed orientations
- A list allows its orientations and the identity, each with any shift, and nothing else. So an empty list allows shifts alone.
- A list is refused, when the choice is made, exactly when one of its orientations followed by one of them, perhaps the same, is neither listed nor the identity. It's never completed, as a kind's list is.
- A list's order and repeats make no difference to any answer, or to a refusal.

### Patterns
- A kind's symmetries are the identity, those that were listed, and all their combinations. Kinds are equal when their numbers and those sets are, so two kinds may share a number.
- Tiles are equal when their kinds are, and one's orientation is a symmetry of the kind followed by the other's orientation. A moved tile has its old orientation followed by the motion's.
- Equal tiles give back the same orientation: the identity if that will do, and otherwise an unflipped one if any will do. That's so whether or not it's listed.
- A pattern with no cells, or with cells too far apart, is refused as a shape is, whatever its tiles. Otherwise a cell that's given twice with equal tiles counts once, and different tiles in one cell are refused, naming the least such cell.
- A motion carries one pattern onto another only if every tile lands as an equal tile.
- The rules above for a shape's lists and for `motion_onto` hold for a pattern's too. A motion that suits only the bare shape never causes a refusal.
- The bare shape of a pattern's canonical form is its bare shape's canonical form. Ties are broken by a fixed order, which README.md gives.
- A square kind keeps just its flat symmetries when `solid()` takes it into space, so there even a plain one has a top and a bottom.
