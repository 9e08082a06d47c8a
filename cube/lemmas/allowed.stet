// The steps behind the claims and laws on choices of allowed motions.
part of cube

// A closed list has each orientation's inverse, for the same reason that a kind's symmetries do.
proof fn permitting_goes_back(allowed: Allowed, orientation: Orientation) {
  require allowed.permits(orientation)
  claim allowed.permits(orientation.inverse())

  if allowed is :listed(listed) {
    symmetries_go_back(Kind { number: 0, symmetries: listed.set }, orientation)
  }
}

proof fn filtering_keeps_the_first(allowed: Allowed, all: [Orientation]) {
  require all.size > 0, all[0] == Orientation.identity()

  spec kept = all.filter(orientation => allowed.permits(orientation))
  claim kept.size > 0 and kept[0] == Orientation.identity()
}

proof fn filtering_adds_no_repeats(allowed: Allowed, all: [Orientation]) {
  require all.all_distinct(each => each)
  claim all.filter(orientation => allowed.permits(orientation)).all_distinct(each => each)

  if all.size > 0 { filtering_adds_no_repeats(allowed, all[..all.size - 1]) }
}
