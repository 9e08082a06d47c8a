// The steps behind the claims and laws on orientations and their ranks.
part of cube

proof fn composing_is_associative(a: Orientation, b: Orientation, c: Orientation) {
  claim a.then(b).then(c) == a.then(b.then(c))
}

proof fn orientations_cancel(a: Orientation) {
  claim a.then(a.inverse()) == Orientation.identity()
    and a.inverse().then(a) == Orientation.identity()
  claim a.then(Orientation.identity()) == a and Orientation.identity().then(a) == a
}

proof fn turning_keeps_sums(orientation: Orientation, a: Vector, b: Vector) {
  claim orientation.image(a.plus(b)) == orientation.image(a).plus(orientation.image(b))
}

proof fn all_orientations_misses_none() {
  claim every orientation: Orientation { all_orientations.has(orientation) }
}

proof fn ranks_name_orientations(orientation: Orientation) {
  claim by_rank[orientation.rank()] == orientation
}

proof fn every_rank_is_used(rank: Rank) { claim by_rank[rank].rank() == rank }

proof fn filtering_keeps_the_order(all: [Orientation], keep: fn(Orientation) -> Bool) {
  require all.all_distinct(each => each)

  spec kept = all.filter(keep)
  claim kept.all_distinct(each => each)
  claim if all.size > 0 and keep(all[0]) { kept.size > 0 and kept[0] == all[0] }

  if all.size > 0 { filtering_keeps_the_order(all[..all.size - 1], keep) }
}
