// Rigid motions of the square grid.
//
// A positive quarter turn takes +x to +y. That's counterclockwise if y goes up, and clockwise on a
// screen where y goes down.
//
// The square grid is the layer z = 0 of the cubic one, which does the work. Each `solid` method
// gives a value's counterpart there.

pub module

must not panic

import cli
import csv
import format
import ./cube
import ./gridmotion { Fraction, NoCells, OffGrid, OutOfRange }

part square/allowed
part square/allowed_formats
part square/description
part square/grid
part square/motion
part square/pattern
part square/shape
part square/tile

part square/terms/allowed
part square/terms/description
part square/terms/motion
part square/terms/pattern
part square/terms/tile
part square/terms/vector

part square/laws/allowed
part square/laws/motion
part square/laws/pattern
part square/laws/shape
part square/laws/tile

part square/lemmas/allowed
part square/lemmas/description
part square/lemmas/pattern
part square/lemmas/shape
part square/lemmas/tile
