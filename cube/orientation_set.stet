// Orientations as small numbers, and sets of them as bits, so that a tile is a small plain value.
part of cube

type Rank = u8 where it < 48

// Its place in a fixed order: unflipped ones first, then by where they take +x, and then +y. So the
// identity's is 0. Canonical forms depend on this order, and callers may have saved those.
fn Orientation.rank(self) -> Rank {
  // Only four directions are left for +y, since it can't share an axis with +x.
  y = if Int(@y) > Int(@x) { Int(@y) - 2 } else { Int(@y) }
  u8(Int(@is_flipped()) * 24 + Int(@x) * 4 + y)
}

const by_rank: List<Orientation> = all_orientations.sorted_by(orientation => orientation.rank())

type OrientationSet { bits: u64 = 0 }
OrientationSet is Ordered

fn OrientationSet.has(self, orientation: Orientation) -> Bool { @has_rank(orientation.rank()) }
fn OrientationSet.has_rank(self, rank: Rank) -> Bool { (@bits >> rank) & 1 == 1 }

fn OrientationSet.add(edit self, orientation: Orientation) { @bits |= u64(1) << orientation.rank() }

fn OrientationSet.list(self) -> List<Orientation> { by_rank.filter(each => @has(each)) }

// The identity, these orientations, and all their combinations.
fn OrientationSet.generated_by(listed: [Orientation]) -> OrientationSet {
  var found = OrientationSet {}
  found.add(Orientation.identity())
  for orientation in listed { found.add(orientation) }
  loop {
    grown = found.with_pairs_combined()
    if grown == found { return found }
    found = grown
  }
}

fn OrientationSet.with_pairs_combined(self) -> OrientationSet {
  var grown = self
  members = @list()
  for first in members {
    for next in members { grown.add(first.then(next)) }
  }

  grown
}
