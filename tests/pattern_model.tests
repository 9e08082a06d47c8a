// A slow, plain model of patterns. It keeps each tile as it was written, and its answers use
// nothing of the package's code for kinds, tiles, shapes or patterns.
import gridmotion/cube { Cell, Kind, Motion, Orientation, Pattern, Tile }
import ./inputs { Choice }
import ./lists { generated_by }
import ./shape_model { motions_between }

// Two of these share a number, and two share their symmetries.
pub table Block | number: Int {
  stone         | 1
  sand          | 2
  arrow         | 1
  stair         | -3
  screw         | 4
  door          | 5
}

fn Block.seeds(self) -> List<Orientation> {
  match self {
    :stone | :sand => [Orientation.turn(:x), Orientation.turn(:y), Orientation.flip(:x)]
    :arrow => [Orientation.turn(:x), Orientation.flip(:y)]
    :stair => [Orientation.flip(:y)]
    :screw => [Orientation.turn(:z)]
    :door => []
  }
}

fn Block.symmetries(self) -> List<Orientation> { generated_by(@seeds()) }

pub data Entry { cell: Cell, block: Block, orientation: Orientation }

pub fn Entry.tile(self) -> Tile { Tile(Kind(@block.number, @block.seeds()), @orientation) }

pub fn Entry.looks_like(self, other: Entry) -> Bool {
  @block == other.block
    and @block.symmetries().any(symmetry => symmetry.then(other.orientation) == @orientation)
}

// One of the ways to write the same tile. The index picks one of its symmetries, and wraps around.
pub fn Entry.rewritten(self, index: Int) -> Entry {
  symmetries = @block.symmetries()
  Entry { ..self, orientation: symmetries[index % symmetries.size].then(@orientation) }
}

pub fn Entry.moved(self, motion: Motion) -> Entry {
  Entry { ..self, cell: @cell.moved(motion), orientation: @orientation.then(motion.orientation) }
}

pub fn pattern_of(entries: [Entry]) -> Pattern {
  Pattern(entries.map(entry => (entry.cell, entry.tile())))
}

// Every allowed motion that lands each tile on one that looks the same.
pub fn motions_between_builds(from: [Entry], to: [Entry], choice: Choice) -> Set<Motion> {
  bare = motions_between(from.map(entry => entry.cell), to.map(entry => entry.cell), choice)
  bare.filter(motion => from.all(entry => {
    moved = entry.moved(motion)
    to.any(target => target.cell == moved.cell and target.looks_like(moved))
  }))
}
