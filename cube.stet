// Rigid motions of the cubic grid.
//
// A positive quarter turn about z takes +x to +y. Likewise one about x takes +y to +z, and one
// about y takes +z to +x.

pub module

must not panic

import ./gridmotion { Fraction, NoCells, OffGrid, OutOfRange }

part cube/allowed
part cube/allowed_formats
part cube/cell
part cube/cuboid
part cube/description
part cube/direction
part cube/face
part cube/kind
part cube/motion
part cube/orientation
part cube/orientation_set
part cube/pattern
part cube/pattern_forms
part cube/pattern_symmetry
part cube/point
part cube/shape
part cube/shape_forms
part cube/shape_symmetry
part cube/tile
part cube/tile_list

part cube/terms/allowed
part cube/terms/cuboid
part cube/terms/description
part cube/terms/motion
part cube/terms/orientation_set
part cube/terms/pattern
part cube/terms/shape
part cube/terms/tile
part cube/terms/vector

part cube/laws/allowed
part cube/laws/description
part cube/laws/motion
part cube/laws/pattern
part cube/laws/shape
part cube/laws/tile

part cube/lemmas/allowed
part cube/lemmas/cuboid
part cube/lemmas/description
part cube/lemmas/motion
part cube/lemmas/orientation
part cube/lemmas/orientation_set
part cube/lemmas/pattern
part cube/lemmas/shape
part cube/lemmas/tile
