// Patterns for the tests to draw at random.
import gridmotion/cube { Cell, Cuboid, Orientation }
import ./lists { generated_by }
import ./pattern_model { Block, Entry }

// A build in so few cells that they're often given twice, and its bare shape often has symmetries.
pub type Bit = Int where 0 <= it <= 1
pub data TinyEntry { x: Bit, y: Bit, z: Bit, block: Block, orientation: Orientation }
pub data TinyBuild { first: TinyEntry, rest: List<TinyEntry> }

pub fn TinyBuild.all_entries(self) -> List<Entry> {
  ([@first] + @rest).map(tiny => Entry {
    cell: Cell(tiny.x, tiny.y, tiny.z),
    block: tiny.block,
    orientation: tiny.orientation,
  })
}

// The first entry for each cell.
pub fn TinyBuild.entries(self) -> List<Entry> {
  var seen = Set<Cell>()
  @all_entries().filter(entry => seen.add(entry.cell))
}

// The entries, each followed by its copies under a turn or a flip of the tiny space, where there's
// room. Tiles that are drawn at random seldom have a symmetry, and these often do.
pub fn TinyBuild.repeated(self, orientation: Orientation) -> List<Entry> {
  space = Cuboid.between(Cell(0, 0, 0), Cell(1, 1, 1))
  motions = generated_by([orientation]).map(way => way.placing(space, space.low))
  var seen = Set<Cell>()
  @all_entries()
    .flat_map(entry => motions.map(motion => entry.moved(motion)))
    .filter(entry => seen.add(entry.cell))
}
