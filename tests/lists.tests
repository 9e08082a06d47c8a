// Lists of orientations, worked out slowly and without the package's code for kinds or choices.
import gridmotion/cube { Orientation, all_orientations }
import gridmotion/square

// All that some sequence of the seeds can do, with the identity first.
pub fn generated_by(seeds: [Orientation]) -> List<Orientation> {
  var reached: List<Orientation> = [Orientation.identity()], at = 0
  while at < reached.size {
    for seed in seeds { reached.push_unique(reached[at].then(seed)) }
    at += 1
  }

  reached
}

// Every set of orientations that holds its own combinations, with the identity first.
pub fn complete_lists() -> List<List<Orientation>> {
  var found: List<List<Orientation>> = [[]], seen = Set<List<Bool>>(), at = 0
  while at < found.size {
    for orientation in all_orientations {
      seeds = found[at] + [orientation]
      members = generated_by(seeds)
      if seen.add(all_orientations.map(each => members.has(each))) { found.push(seeds) }
    }

    at += 1
  }

  found[1..].map(seeds => generated_by(seeds))
}

// The 256 ways to pick from the square's 8 orientations.
pub fn square_lists() -> List<List<square.Orientation>> {
  var lists: List<List<square.Orientation>> = [[]]
  for way in square.all_orientations { lists += lists.map(list => list + [way]) }
  lists
}

expect Set.of(square_lists()).size == 256
