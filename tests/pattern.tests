import gridmotion { NoCells, OutOfRange }
import gridmotion/cube { Cell, Kind, Pattern, Shape, Tile, TilesClash }
import ./helpers { SmallCell }
import ./pattern_model { TinyBuild, pattern_of }

expect Pattern([]) fails NoCells {}

test "a pattern gives back its tiles, in order of cell" (build: TinyBuild, probe: SmallCell) {
  entries = build.entries()
  pattern = pattern_of(entries)
  expect pattern.entries() == entries.sorted_by(e => e.cell).map(e => (e.cell, e.tile()))
  expect pattern.shape() == Shape(entries.map(entry => entry.cell))
  expect pattern.bounds() == pattern.shape().bounds
  for entry in entries { expect pattern.tile_at(entry.cell) == entry.tile() }
  expect (pattern.tile_at(probe.cell()) is none) == entries.all(e => e.cell != probe.cell())
}

test "neither order, repeats nor how a tile is written makes another pattern" (
  build: TinyBuild,
  choice: u8,
) {
  entries = build.entries()
  rewritten = entries.reversed().map(entry => entry.rewritten(choice))
  keys = Set.of([pattern_of(entries), pattern_of(rewritten), pattern_of(rewritten + entries)])
  expect keys.size == 1
}

test "the least cell that has different tiles is named" (build: TinyBuild) {
  entries = build.all_entries()
  clashing = entries.filter(a => entries.any(b => a.cell == b.cell and not a.looks_like(b)))
  if clashing.map(entry => entry.cell).min() is some(least) {
    expect pattern_of(entries) fails TilesClash(clash) and clash.cell == least
  } else {
    expect pattern_of(entries) == pattern_of(build.entries())
  }
}

test "cells that are too far apart are refused as such, even if tiles clash too" {
  (stone, sand) = (Tile(Kind.plain(1)), Tile(Kind.plain(2)))
  low = Cell(0, Int.min_value(), 0)
  expect Pattern([(low, stone), (low, sand), (Cell(0, 0, 0), stone)]) fails OutOfRange {}
  expect Pattern([(low, stone), (Cell(0, -1, 0), sand)]).tile_at(low) == stone
}
