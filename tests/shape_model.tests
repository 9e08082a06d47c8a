// A slow, plain search for the motions between shapes.
import gridmotion/cube { Cell, Motion }
import ./inputs { Choice }

// Every allowed motion that carries one set of cells onto another, found by trying each way to turn
// and each place for the first cell to land. It uses nothing of the package's code for shapes.
pub fn motions_between(from: [Cell], to: [Cell], choice: Choice) -> Set<Motion> {
  var found = Set<Motion>()
  targets = Set.of(to)
  for orientation in choice.orientations() {
    turn = Motion { orientation }
    start = from[0].moved(turn)
    for end in targets {
      motion = turn.then(Motion.shift(end.x - start.x, end.y - start.y, end.z - start.z))
      if from.all(cell => targets.has(cell.moved(motion))) and Set.of(from).size == targets.size {
        found.add(motion)
      }
    }
  }

  found
}
