// The laws of patterns.
part of square

pub proof fn flat_patterns_move_in_order_and_go_back(
  first: Motion,
  next: Motion,
  pattern: Pattern,
) {
  claim if first.then(next) returns both
      and pattern.moved(first) returns between
      and between.moved(next) returns end {
    pattern.moved(both) == end
  }

  claim if first.inverse() returns back and pattern.moved(first) returns moved {
    moved.moved(back) == pattern
  }

  cube.composing_moves_patterns_in_order(first.solid(), next.solid(), pattern.solid())
  cube.an_inverse_puts_patterns_back(first.solid(), pattern.solid())
}

pub proof fn flat_pattern_forms_match_exactly_when_related(
  allowed: Allowed,
  a: Pattern,
  b: Pattern,
) {
  claim (a.canonical(allowed) == b.canonical(allowed)) == any move: cube.Move {
    move.orientation.z == :plus_z
      and (allowed is :turns_and_flips | :listed(_) or not move.orientation.is_flipped())
      and (allowed != :shifts or move.orientation == cube.Orientation.identity())
      and (allowed is not :listed(_) or allowed.solid().permits(move.orientation))
      and move.carries_pattern(a.solid(), b.solid())
  }

  claim a.canonical(allowed).shape() == a.shape().canonical(allowed)

  cube.pattern_forms_match_exactly_when_related(allowed.solid(), a.solid(), b.solid())
  cube.a_form_has_the_bare_shapes_form(allowed.solid(), a.solid())
}
