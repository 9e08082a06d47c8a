// The laws of kinds and tiles.
part of cube

pub proof fn kinds_are_equal_by_number_and_symmetries(a: Kind, b: Kind) {
  require a.number() == b.number()
  require every each: Orientation { a.has_symmetry(each) == b.has_symmetry(each) }
  claim a == b

  prove every rank: Rank { a.symmetries.has_rank(rank) == b.symmetries.has_rank(rank) } by {
    every_rank_is_used(rank)
  }
}

pub proof fn symmetries_combine(kind: Kind, first: Orientation, next: Orientation) {
  claim if kind.has_symmetry(first) and kind.has_symmetry(next) {
    kind.has_symmetry(first.then(next))
  }
}

pub proof fn tiles_are_equal_exactly_when_alike(
  kind: Kind,
  a: Orientation,
  other: Kind,
  b: Orientation,
) {
  claim (Tile(kind, a) == Tile(other, b)) == (kind == other and kind.looks_alike(a, b))

  (s, t) = (Tile(kind, a), Tile(kind, b))
  every_rank_is_used(s.rank)
  every_rank_is_used(t.rank)
  looking_alike_is_an_equivalence(kind, s.orientation(), a, b)
  looking_alike_is_an_equivalence(kind, s.orientation(), b, t.orientation())
  looking_alike_is_an_equivalence(kind, t.orientation(), b, s.orientation())
}

pub proof fn a_tile_moves_the_same_however_it_was_written(
  kind: Kind,
  written: Orientation,
  motion: Motion,
) {
  claim Tile(kind, written).moved(motion) == Tile(kind, written.then(motion.orientation))

  (drawn, turn) = (Tile(kind, written).orientation(), motion.orientation)
  turning_keeps_looks(kind, drawn, written, turn)
  tiles_are_equal_exactly_when_alike(kind, drawn.then(turn), kind, written.then(turn))
}

// The harm to rule out: someone moves an arrow, and it's drawn pointing at another neighbor.
pub proof fn an_arrow_is_drawn_the_way_it_points(
  number: Int,
  written: Orientation,
  motion: Motion,
) {
  claim Tile(Kind.pointing(number), written).moved(motion).orientation().x
    == written.x.moved(motion)

  a_tile_moves_the_same_however_it_was_written(Kind.pointing(number), written, motion)
}
