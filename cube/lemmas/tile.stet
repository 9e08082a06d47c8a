// The steps behind the claims and laws on kinds and tiles.
part of cube

proof fn turns_of_a_tile_add_up(tile: Tile, first: Orientation, next: Orientation) {
  claim tile.turned(first).turned(next) == tile.turned(first.then(next))

  a_tile_moves_the_same_however_it_was_written(tile.kind, tile.orientation().then(first), Motion {
    orientation: next,
  })

  composing_is_associative(tile.orientation(), first, next)
}

proof fn a_tile_turns_back(tile: Tile, turn: Orientation) {
  claim tile.turned(turn).turned(turn.inverse()) == tile

  turns_of_a_tile_add_up(tile, turn, turn.inverse())
  orientations_cancel(turn)
  an_unturned_tile_stays(tile)
}

proof fn keeps_tiles_apart(turn: Orientation, a: Tile, a_turned: Tile, b: Tile, b_turned: Tile) {
  require turn.takes(a, a_turned), turn.takes(b, b_turned)
  claim if a_turned == b_turned { a == b }

  a_tile_turns_back(a, turn)
  a_tile_turns_back(b, turn)
}

proof fn an_unturned_tile_stays(tile: Tile) {
  claim tile.turned(Orientation.identity()) == tile

  again = Tile(tile.kind, tile.orientation())
  orientations_cancel(tile.orientation())
  every_rank_is_used(tile.rank)
  every_rank_is_used(again.rank)
}

proof fn looking_alike_is_an_equivalence(
  kind: Kind,
  a: Orientation,
  b: Orientation,
  c: Orientation,
) {
  claim kind.looks_alike(a, a) and kind.looks_alike(a, b) == kind.looks_alike(b, a)
  claim if kind.looks_alike(a, b) { kind.looks_alike(a, c) == kind.looks_alike(b, c) }

  orientations_cancel(a)
  looking_alike_goes_back(kind, a, b)
  looking_alike_adds_up(kind, a, b, c)
}

proof fn looking_alike_adds_up(kind: Kind, a: Orientation, b: Orientation, c: Orientation) {
  claim if kind.looks_alike(a, b) and kind.looks_alike(b, c) { kind.looks_alike(a, c) }

  looks_alike_by_a_detour(kind, a, b)
  looks_alike_by_a_detour(kind, b, c)
  symmetries_combine(kind, a.then(b.inverse()), b.then(c.inverse()))
  composing_is_associative(a.then(b.inverse()), b.then(c.inverse()), c)
}

proof fn looking_alike_goes_back(kind: Kind, a: Orientation, b: Orientation) {
  claim if kind.looks_alike(a, b) { kind.looks_alike(b, a) }

  detour = a.then(b.inverse())
  looks_alike_by_a_detour(kind, a, b)
  a_complete_set_has_inverses(kind.symmetries, detour)
  composing_is_associative(detour.inverse(), detour, b)
  orientations_cancel(detour)
  orientations_cancel(b)
}

proof fn turning_keeps_looks(kind: Kind, a: Orientation, b: Orientation, turn: Orientation) {
  require kind.looks_alike(a, b)
  claim kind.looks_alike(a.then(turn), b.then(turn))

  looks_alike_by_a_detour(kind, a, b)
  composing_is_associative(a.then(b.inverse()), b, turn)
}

proof fn looks_alike_by_a_detour(kind: Kind, a: Orientation, b: Orientation) {
  claim a.then(b.inverse()).then(b) == a
  claim kind.looks_alike(a, b) == kind.has_symmetry(a.then(b.inverse()))

  prove every detour: Orientation { (detour.then(b) == a) == (detour == a.then(b.inverse())) } by {
    composing_is_associative(detour, b, b.inverse())
    composing_is_associative(a, b.inverse(), b)
    orientations_cancel(a)
    orientations_cancel(b)
    orientations_cancel(detour)
  }
}

proof fn a_detour_says_what_looks_alike(
  table: Detours,
  kind: Kind,
  rank: Rank,
  orientation: Orientation,
) {
  claim kind.symmetries.has_rank(table.rows[orientation.rank()][rank])
    == kind.looks_alike(by_rank[rank], orientation)

  ranks_name_orientations(orientation)
  looks_alike_by_a_detour(kind, by_rank[rank], orientation)
}
