// The steps behind the claims and laws on sets of orientations.
part of cube

proof fn listing_keeps_the_order(set: OrientationSet, all: [Orientation]) {
  require all.all_distinct(each => each)

  spec kept = all.filter(each => set.has(each))
  claim kept.all_distinct(each => each)
  claim if all.size > 0 and set.has(all[0]) { kept.size > 0 and kept[0] == all[0] }

  if all.size > 0 { listing_keeps_the_order(set, all[..all.size - 1]) }
}

// Doing any orientation four or six times undoes it, so its inverse is among its combinations.
proof fn symmetries_go_back(kind: Kind, once: Orientation) {
  claim if kind.has_symmetry(once) { kind.has_symmetry(once.inverse()) }

  twice = once.then(once)
  thrice = twice.then(once)
  prove once.inverse() == thrice or once.inverse() == thrice.then(twice)
  symmetries_combine(kind, once, once)
}
