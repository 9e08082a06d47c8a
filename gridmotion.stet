// Exact quarter turns, flips and whole-cell shifts of a grid. Import gridmotion/square for a flat
// grid, or gridmotion/cube for a solid one. This module has what the two share.

pub module
