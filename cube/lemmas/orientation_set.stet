// The steps behind the claims and laws on sets of orientations.
part of cube

proof fn a_complete_set_has_combinations(
  set: OrientationSet,
  first: Orientation,
  next: Orientation,
) {
  require set.is_complete()
  claim if set.has(first) and set.has(next) { set.has(first.then(next)) }
}

// Doing any orientation four or six times undoes it, so its inverse is among its combinations.
proof fn a_complete_set_has_inverses(set: OrientationSet, once: Orientation) {
  require set.is_complete()
  claim if set.has(once) { set.has(once.inverse()) }

  twice = once.then(once)
  thrice = twice.then(once)
  prove once.inverse() == thrice or once.inverse() == thrice.then(twice)
  a_complete_set_has_combinations(set, once, once)
}
