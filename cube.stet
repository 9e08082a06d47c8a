// Rigid motions of the cubic grid.
//
// A positive quarter turn about z takes +x to +y. Likewise one about x takes +y to +z, and one
// about y takes +z to +x.

pub module

import ./gridmotion { OutOfRange }

part cube/cell, cube/cuboid, cube/direction, cube/face, cube/motion, cube/orientation, cube/vector
