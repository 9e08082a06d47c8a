// A slow, plain model of patterns. It keeps each tile as it was written, and its answers use
// nothing of the package's code for kinds, tiles, shapes or patterns.
import gridmotion/cube { Cell, Cuboid, Kind, Motion, Orientation, Pattern, Tile }
import ./helpers { Choice, generated_by, motions_between }

// Two of these share a number, and two share their symmetries.
pub table Block | number: Int {
  stone         | 1
  sand          | 2
  arrow         | 1
  stair         | -3
  screw         | 4
  door          | 5
}

fn Block.listed(self) -> List<Motion> {
  match self {
    :stone | :sand => [Motion.turn(:x), Motion.turn(:y), Motion.flip(:x)]
    :arrow => [Motion.turn(:x), Motion.flip(:y)]
    :stair => [Motion.flip(:y)]
    :screw => [Motion.turn(:z)]
    :door => []
  }
}

fn Block.symmetries(self) -> List<Orientation> {
  generated_by(@listed()).map(motion => motion.orientation)
}

pub data Entry { cell: Cell, block: Block, orientation: Orientation }

pub fn Entry.tile(self) -> Tile {
  Tile(Kind(@block.number, @block.listed().map(motion => motion.orientation)), @orientation)
}

pub fn Entry.looks_like(self, other: Entry) -> Bool {
  @block == other.block
    and @block.symmetries().any(symmetry => symmetry.then(other.orientation) == @orientation)
}

// One of the ways to write the same tile.
pub fn Entry.rewritten(self, choice: Int) -> Entry {
  symmetries = @block.symmetries()
  Entry { ..self, orientation: symmetries[choice % symmetries.size].then(@orientation) }
}

pub fn Entry.moved(self, motion: Motion) -> Entry {
  Entry { ..self, cell: @cell.moved(motion), orientation: @orientation.then(motion.orientation) }
}

pub fn pattern_of(entries: [Entry]) -> Pattern {
  Pattern(entries.map(entry => (entry.cell, entry.tile())))
}

// A build in so few cells that they're often given twice, and its bare shape often has symmetries.
pub type Bit = Int where 0 <= it <= 1
pub data TinyEntry { x: Bit, y: Bit, z: Bit, block: Block, orientation: Orientation }
pub data TinyBuild { first: TinyEntry, rest: List<TinyEntry> }

pub fn TinyBuild.all_entries(self) -> List<Entry> {
  ([@first] + @rest).map(tiny => Entry {
    cell: Cell(tiny.x, tiny.y, tiny.z),
    block: tiny.block,
    orientation: tiny.orientation,
  })
}

// The first entry for each cell.
pub fn TinyBuild.entries(self) -> List<Entry> {
  var seen = Set<Cell>()
  @all_entries().filter(entry => seen.add(entry.cell))
}

// The entries, each followed by its copies under a turn or a flip of the tiny space, where there's
// room. Tiles that are drawn at random seldom have a symmetry, and these often do.
pub fn TinyBuild.repeated(self, orientation: Orientation) -> List<Entry> {
  space = Cuboid.between(Cell(0, 0, 0), Cell(1, 1, 1))
  motions = generated_by([orientation.placing(space, space.low)])
  var seen = Set<Cell>()
  @all_entries()
    .flat_map(entry => motions.map(motion => entry.moved(motion)))
    .filter(entry => seen.add(entry.cell))
}

// Every allowed motion that lands each tile on one that looks the same.
pub fn motions_between_builds(from: [Entry], to: [Entry], choice: Choice) -> Set<Motion> {
  bare = motions_between(from.map(entry => entry.cell), to.map(entry => entry.cell), choice)
  bare.filter(motion => from.all(entry => {
    moved = entry.moved(motion)
    to.any(target => target.cell == moved.cell and target.looks_like(moved))
  }))
}
