# Notes

## Open questions
None.

## Rules that must always hold
1. Applying a composed motion gives the same as applying its parts in order. That includes a pattern, tiles and all.
2. A motion's inverse puts everything back where it was.
3. Things that move together stay together: a face still looks at the same neighbor, and a box still holds the same cells.
4. Two shapes, or two patterns, get the same canonical form exactly when an allowed motion carries one onto the other. Mirror images count as the same only if I permit flips.
5. A shape's or a pattern's lists of symmetries and orientations miss none, repeat none, and have nothing that I didn't allow.
6. A motion does what its description says.
7. An answer is exact or it's refused. Nothing is rounded or wraps around, except that a fraction that's asked for as a float gives the nearest one, and the even one in a tie.
8. No answer depends on which of several ways I wrote a tile that looks the same.
9. A list of orientations means just what it says, wherever I write it. A piece is never turned or flipped in a way that I didn't list. A list that allows what a named choice does gives that choice's answers. And a list gives the same choice, or is refused, in a program and in a settings file, whatever its order and repeats.
10. A choice that was saved as JSON or bytes, even before there were lists, opens as the same choice. No choice ever comes back from a file, an option or a column as another.
11. A program that says `must not panic` can be released, whichever of the package's calls it makes.

## Other rules
- A shape's or a pattern's cells needn't touch. A cell that's given twice counts once, so long as its tiles are equal.
- Symmetries are motions, so two may move the shape's own cells alike. A single cell has 8 on the square grid, and 48 on the cubic one.
- In a description in space, a turn of more than 180 degrees is given as a smaller one about the reversed axis.
- Two kinds may share a number. Two tiles of a kind look the same when one's orientation is a symmetry of the kind followed by the other's orientation.
