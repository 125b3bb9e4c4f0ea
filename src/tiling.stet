// A pattern of lengths that repeats forever in both directions, such as the months of a leap cycle.

pub type Length = Int where 0 <= it <= 1_000_000

// The most tiles that a pattern may have. They're all kept in memory.
pub const max_tiles = 5_000_000

// Keeping positions and tile numbers this small keeps all the arithmetic within 64 bits.
pub type Position = Int where -100_000_000_000 <= it <= 100_000_000_000

// Tiles that are laid end to end along the integers, with tile 0 starting at position 0. A tile may
// be empty.
pub type Tiling { starts: List<Int> }
  // `starts` has the start of each tile in the pattern, and then the pattern's end.
  claim 2 <= @starts.size <= max_tiles + 1 and @starts[0] == 0 and @starts[@starts.size - 1] > 0
  claim every i in 0..@starts.size {
    every j in i..@starts.size { @starts[i] <= @starts[j] }
  }
  claim every i in 1..@starts.size { @starts[i] - @starts[i - 1] <= 1_000_000 }

// Returns none if all the tiles are empty, since they'd cover nothing.
pub fn Tiling.of(lengths: [Length]) -> Tiling? {
  require lengths.size <= max_tiles
  claim (result is none) == lengths.all(length => length == 0)
  claim if result is some(made) {
    made.count() == lengths.size and every at in 0..lengths.size { made.length(at) == lengths[at] }
  }

  var starts: List<Int> = [0], end = 0
  for length in lengths {
    end += length
    starts.push(end)
  }

  if end == 0 { none } else { Tiling { starts } }
}

// The number of tiles in the pattern.
pub fn Tiling.count(self) -> Int { @starts.size - 1 }

// The length of the whole pattern.
pub fn Tiling.period(self) -> Int { @starts[@count()] }

pub fn Tiling.start(self, tile: Int) -> Int {
  claim result == @exact_start(tile)

  tile.floor_div(@count()) * @period() + @starts[tile.floor_mod(@count())]
}

pub spec fn Tiling.exact_start(self, tile: Int) -> Int {
  count = @starts.size - 1
  tile.floor_div(count) * @starts[count] + @starts[tile.floor_mod(count)]
}

// The length of a tile, by its place in the pattern.
pub spec fn Tiling.length(self, at: Int) -> Int {
  if 0 <= at < @starts.size - 1 { @starts[at + 1] - @starts[at] } else { 0 }
}

pub spec fn Tiling.covers(self, tile: Int, position: Int) -> Bool {
  @exact_start(tile) <= position < @exact_start(tile + 1)
}

pub fn Tiling.tile_at(self, position: Position) -> Int {
  claim @covers(result, position)
  claim -(1 << 60) < result < 1 << 60
  claim never panics

  rest = position.floor_mod(@period())
  position.floor_div(@period()) * @count() + @starts.partition_point(start => start <= rest) - 1
}

// How far `position` is from the start of its tile.
pub fn Tiling.offset_at(self, position: Position) -> Int {
  claim result == position - @exact_start(@tile_at(position))
  claim 0 <= result < 1_000_000
  claim never panics

  position.floor_mod(@period()) - @starts[@tile_at(position).floor_mod(@count())]
}

// The length of the tile that `position` is in.
pub fn Tiling.length_at(self, position: Position) -> Int {
  claim result == @exact_start(@tile_at(position) + 1) - @exact_start(@tile_at(position))

  at = @tile_at(position).floor_mod(@count())
  proof lengths_repeat(self, @tile_at(position))
  @starts[at + 1] - @starts[at]
}

pub proof fn starts_are_in_order(tiling: Tiling, earlier: Int, later: Int) {
  require earlier <= later
  claim tiling.exact_start(earlier) <= tiling.exact_start(later)
}

pub proof fn only_one_covers(tiling: Tiling, tile: Int, position: Position) {
  require tiling.covers(tile, position)
  claim tiling.tile_at(position) == tile
}

pub proof fn tiles_are_in_order(tiling: Tiling, a: Position, b: Position) {
  claim if a <= b { tiling.tile_at(a) <= tiling.tile_at(b) }
}

pub proof fn lengths_repeat(tiling: Tiling, tile: Int) {
  claim tiling.exact_start(tile + 1) - tiling.exact_start(tile)
    == tiling.length(tile.floor_mod(tiling.count()))
}

pub proof fn pattern_repeats(tiling: Tiling, tile: Int, times: Int) {
  claim tiling.exact_start(tile + times * tiling.count())
    == tiling.exact_start(tile) + times * tiling.period()
}
