// Orientations as small numbers, and sets of them as bits, so that a tile is a small plain value.
//
// A set is complete if it has the identity and every combination of its members. A kind's
// symmetries and a choice of allowed motions are both complete sets, made from a caller's list. A
// kind adds what's missing, by `generated_by`. A choice finds it by `first_gap`, and refuses.
part of cube

type Rank = u8 where it < 48

// Its place in a fixed order: unflipped ones first, then by where they take +x, and then +y. So the
// identity's is 0. Canonical forms depend on this order, and callers may have saved those.
fn Orientation.rank(self) -> Rank {
  claim (result == 0) == (self == Orientation.identity()) and (result >= 24) == @is_flipped()

  // Only four directions are left for +y, since it can't share an axis with +x.
  y = if Int(@y) > Int(@x) { Int(@y) - 2 } else { Int(@y) }
  u8(Int(@is_flipped()) * 24 + Int(@x) * 4 + y)
}

const by_rank: List<Orientation> = all_orientations.sorted_by(orientation => orientation.rank())

type OrientationSet { bits: u64 = 0 }
  claim @bits < 1 << 48

OrientationSet is Ordered

fn OrientationSet.has(self, orientation: Orientation) -> Bool { @has_rank(orientation.rank()) }
fn OrientationSet.has_rank(self, rank: Rank) -> Bool { (@bits >> rank) & 1 == 1 }

fn OrientationSet.add(edit self, orientation: Orientation) {
  claim every other: Orientation {
    @has(other) == ((old self).has(other) or other == orientation)
  } by {
    ranks_name_orientations(other)
  }

  claim @bits >= old @bits

  @bits |= u64(1) << orientation.rank()
}

fn OrientationSet.list(self) -> List<Orientation> {
  claim every orientation: Orientation { result.has(orientation) == @has(orientation) } by {
    ranks_name_orientations(orientation)
  }

  claim result.all_distinct(each => each)
  claim if @has(Orientation.identity()) { result.first() == Orientation.identity() }

  proof filtering_keeps_the_order(by_rank, each => @has(each))
  by_rank.filter(each => @has(each))
}

// Two members whose combination isn't one.
fn OrientationSet.first_gap(self) -> NotClosed? {
  claim if result is some(gap) {
    @has(gap.first) and @has(gap.next) and not @has(gap.first.then(gap.next))
  }

  claim if result is none and @has(Orientation.identity()) { @is_complete() }

  members = @list()
  for i, first in members {
    invariant every a in members[..i] {
      every b in members { @has(a.then(b)) }
    }

    for j, next in members {
      invariant every b in members[..j] { @has(first.then(b)) }

      if not @has(first.then(next)) { return NotClosed { first, next } }
    }
  }

  none
}

fn OrientationSet.with_identity(listed: [Orientation]) -> OrientationSet {
  claim every each: Orientation {
    result.has(each) == (each == Orientation.identity() or listed.has(each))
  }

  var set = OrientationSet {}
  set.add(Orientation.identity())
  for orientation in listed { set.add(orientation) }
  set
}

// The least complete set that has the orientations that a caller listed.
fn OrientationSet.generated_by(listed: [Orientation]) -> OrientationSet {
  claim terminates
  claim result.is_complete() and every each in listed { result.has(each) }
  claim every other: OrientationSet {
    if other.is_complete() and listed.all(each => other.has(each)) { result.is_within(other) }
  }

  var found = OrientationSet.with_identity(listed)
  loop {
    invariant found.has(Orientation.identity()) and every each in listed { found.has(each) }

    decreases (1 << 48) - found.bits

    grown = found.with_pairs_combined()
    if grown == found { return found }
    found = grown
  }
}

fn OrientationSet.with_pairs_combined(self) -> OrientationSet {
  claim @is_within(result) and result.bits >= @bits
  claim every first: Orientation {
    every next: Orientation {
      if @has(first) and @has(next) { result.has(first.then(next)) }
    }
  }

  claim every other: OrientationSet {
    if other.is_complete() and @is_within(other) { result.is_within(other) }
  }

  var grown = self
  members = @list()
  for i, first in members {
    for j, next in members {
      invariant every a in members[..i] {
        every b in members { grown.has(a.then(b)) }
      }

      invariant every b in members[..j] { grown.has(first.then(b)) }
      invariant every other: OrientationSet {
        if other.is_complete() and @is_within(other) { grown.is_within(other) }
      }

      grown.add(first.then(next))
    }
  }

  grown
}
