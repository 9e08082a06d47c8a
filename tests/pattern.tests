import gridmotion { NoCells, OutOfRange }
import gridmotion/cube { Cell, Kind, Motion, Orientation, Pattern, Shape, Tile, TilesClash }
import ./inputs { SmallCell, SmallMotion }
import ./pattern_inputs { TinyBuild }
import ./pattern_model { pattern_of }

expect Pattern([]) fails NoCells {}

test "a pattern gives back its tiles, in order of cell" (build: TinyBuild, probe: SmallCell) {
  entries = build.entries()
  pattern = pattern_of(entries)
  expect pattern.entries() == entries.sorted_by(e => e.cell).map(e => (e.cell, e.tile()))
  expect pattern.shape() == Shape(entries.map(entry => entry.cell))
  expect pattern.bounds() == pattern.shape().bounds
  for entry in entries { expect pattern.tile_at(entry.cell) == entry.tile() }
  expect (pattern.tile_at(probe.cell()) is none) == entries.all(e => e.cell != probe.cell())
}

test "neither order, repeats nor how a tile is written makes another pattern" (
  build: TinyBuild,
  index: u8,
) {
  entries = build.entries()
  rewritten = entries.reversed().map(entry => entry.rewritten(index))
  keys = Set.of([pattern_of(entries), pattern_of(rewritten), pattern_of(rewritten + entries)])
  expect keys.size == 1
}

test "the least cell that has different tiles is named" (build: TinyBuild) {
  entries = build.all_entries()
  clashing = entries.filter(a => entries.any(b => a.cell == b.cell and not a.looks_like(b)))
  if clashing.map(entry => entry.cell).min() is some(least) {
    expect pattern_of(entries) fails TilesClash(clash) and clash.cell == least
  } else {
    expect pattern_of(entries) == pattern_of(build.entries())
  }
}

test "cells that are too far apart are refused as such, even if tiles clash too" {
  (stone, sand) = (Tile(Kind.plain(1)), Tile(Kind.plain(2)))
  low = Cell(0, Int.min_value(), 0)
  expect Pattern([(low, stone), (low, sand), (Cell(0, 0, 0), stone)]) fails OutOfRange {}
  expect Pattern([(low, stone), (Cell(0, -1, 0), sand)]).tile_at(low) == stone
}

test "a moved pattern has each tile moved" (build: TinyBuild, small: SmallMotion) {
  pattern = pattern_of(build.entries())
  moved = pattern.moved(small.motion())
  expect moved == pattern_of(build.entries().map(entry => entry.moved(small.motion())))

  low = moved.bounds().low
  expect pattern.oriented(small.orientation) == moved.moved(Motion.shift(-low.x, -low.y, -low.z))
}

test "a composed motion moves a pattern as its parts do, and its inverse puts it back" (
  build: TinyBuild,
  first: SmallMotion,
  next: SmallMotion,
) {
  pattern = pattern_of(build.entries())
  both = first.motion().then(next.motion())
  expect pattern.moved(both) == pattern.moved(first.motion()).moved(next.motion())
  expect pattern.moved(both).moved(both.inverse()) == pattern
}

test "a pattern can't be moved off the grid, but can be oriented from its very edge" {
  door = Tile(Kind(1))
  edge = Pattern([(Cell(Int.min_value(), 0, 0), door)])
  expect edge.moved(Motion.flip(:x)) fails OutOfRange {}
  expect edge.oriented(Orientation.flip(:x)).entries()
    == [(Cell(0, 0, 0), door.moved(Motion.flip(:x)))]
}
