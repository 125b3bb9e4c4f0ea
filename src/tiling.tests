type Short = Int where 0 <= it <= 3

test "tiles are laid end to end, in both directions" (lengths: List<Short>) {
  tiling = Tiling.of(lengths.map(length => Length(length))) else {
    expect lengths.sum() == 0
    return
  }

  var position = -2 * lengths.sum(), tile = -2 * lengths.size
  for _ in 0..4 {
    for length in lengths {
      expect tiling.start(tile) == position
      for step in 0..length { expect tiling.tile_at(position + step) == tile }
      position += length
      tile += 1
    }
  }
}
