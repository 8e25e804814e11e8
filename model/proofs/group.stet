// Why a flood takes exactly one group, and the search misses no large one.

part of group

// One flood.

spec fn Extent.measures(self, width: Int) -> Bool {
  opaque

  pixels = @shape.pixels
  width > 0
    and @size == pixels.size
    and (every i in pixels { 0 <= @first <= i <= @last and @left <= i % width <= @right })
    and if @size == 0 {
      @first == Int.max_value() and @left == Int.max_value() and @last == 0 and @right == 0
    } else {
      pixels.has(@first)
        and pixels.has(@last)
        and (any i in pixels { i % width == @left })
        and any i in pixels { i % width == @right }
    }
}

spec fn is_subset(fewer: [u64], more: [u64]) -> Bool {
  fewer.size == more.size and every i in 0..64 * fewer.size {
    if bit_at(fewer, i) { bit_at(more, i) }
  }
}

// Whether the pixels are just those whose bits have been cleared.
spec fn are_cleared(pixels: [Int], before: [u64], after: [u64]) -> Bool {
  after.size == before.size
    and (every i in pixels { bit_at(before, i) })
    and every i in 0..64 * after.size {
      bit_at(after, i) == (bit_at(before, i) and not pixels.has(i))
    }
}

// Whether they're also in one piece.
spec fn is_taken(pixels: [Int], before: [u64], after: [u64], width: Int) -> Bool {
  opaque

  Shape { pixels }.is_joined(width) and are_cleared(pixels, before, after)
}

// Whether no neighbor of the pixels is still unreached.
spec fn are_surrounded(pixels: [Int], unreached: [u64], width: Int) -> Bool {
  opaque

  every index in pixels {
    every other in 0..64 * unreached.size {
      if are_neighbors(index, other, width) { not bit_at(unreached, other) }
    }
  }
}

proof fn listing_neighbors(index: Int, width: Int) {
  require index >= 0, width > 0
  claim are_neighbors(index, index - width, width), are_neighbors(index, index + width, width)
  claim if index % width > 0 { are_neighbors(index, index - 1, width) }
  claim if index % width < width - 1 { are_neighbors(index, index + 1, width) }
  claim every other: Size {
    if are_neighbors(index, other, width) {
      (other - index).abs() == width
        or (other == index - 1 and index % width > 0)
        or (other == index + 1 and index % width < width - 1)
    }
  }
}

// Whether a pixel has moved to the end of the frontier, if it was unreached.
spec fn is_reach(index: Int, before: [u64], after: [u64], waiting: [Int], frontier: [Int]) -> Bool {
  opaque

  after.size == before.size
    and frontier == (if bit_at(before, index) { waiting + [index] } else { waiting })
    and every i in 0..64 * after.size { bit_at(after, i) == (i != index and bit_at(before, i)) }
}

// Whether the frontier has only grown by some of a pixel's neighbors, whose bits were cleared.
spec fn moves_neighbors(
  index: Int,
  width: Int,
  before: [u64],
  after: [u64],
  waiting: [Int],
  frontier: [Int],
) -> Bool {
  opaque

  if not waiting.is_prefix_of(frontier) { return false }
  added = frontier[waiting.size..]
  are_cleared(added, before, after)
    and added.all_distinct(i => i)
    and every i in added { are_neighbors(index, i, width) }
}

proof fn moving_one_more(
  index: Int,
  width: Int,
  next: Int,
  before: [u64],
  earlier: [u64],
  after: [u64],
  waiting: [Int],
  frontier: [Int],
  later: [Int],
) {
  about moves_neighbors(index, width, before, earlier, waiting, frontier),
    is_reach(next, earlier, after, frontier, later)
  claim if moves_neighbors(index, width, before, earlier, waiting, frontier)
      and is_reach(next, earlier, after, frontier, later)
      and are_neighbors(index, next, width) {
    moves_neighbors(index, width, before, after, waiting, later)
  }
}

proof fn visiting_a_pixel(
  done: [Int],
  index: Int,
  waiting: [Int],
  frontier: [Int],
  before: [u64],
  earlier: [u64],
  after: [u64],
  width: Int,
) {
  require is_taken(done + ([index] + waiting), before, earlier, width),
    are_surrounded(done, earlier, width)
  require moves_neighbors(index, width, earlier, after, waiting, frontier)
  require every other in 0..64 * after.size {
    if are_neighbors(index, other, width) { not bit_at(after, other) }
  }

  claim is_taken(done + [index] + frontier, before, after, width), is_subset(after, earlier)
  claim are_surrounded(done + [index], after, width)
}

// The search.

// Whether the bits are of unusual pixels, and each group has all of its bits or none.
spec fn has_whole_groups(unreached: [u64], unusual: Mask) -> Bool {
  opaque

  unreached.size == (unusual.width * unusual.height).ceil_div(64)
    and every a in 0..64 * unreached.size {
      if bit_at(unreached, a) {
        unusual.has(a) and every b in 0..64 * unreached.size {
          if are_neighbors(a, b, unusual.width) and unusual.has(b) { bit_at(unreached, b) }
        }
      }
    }
}

spec fn Extent.leads(self, other: Shape) -> Bool {
  @size > other.pixels.size
    or (@size == other.pixels.size and every i in other.pixels { @first <= i })
}

spec fn is_reached(shape: Shape, unreached: [u64]) -> Bool {
  any i in shape.pixels { not bit_at(unreached, i) }
}

// Whether `best` is of a group, and leads all of those that have been reached.
spec fn leads_the_reached(best: Extent, unreached: [u64], unusual: Mask) -> Bool {
  opaque

  best.measures(unusual.width) and best.shape.is_in_a_group(unusual) and every shape: Shape {
    if shape.is_in_a_group(unusual) and is_reached(shape, unreached) { best.leads(shape) }
  }
}

// What's the same for any two neighbors in a joined shape is the same all over it.
proof fn spreading(shape: Shape, width: Int, end: Int, label: fn(Int) -> Int) {
  require shape.is_joined(width), 1 <= end <= shape.pixels.size
  require every a in shape.pixels {
    every b in shape.pixels {
      if are_neighbors(a, b, width) { label(a) == label(b) }
    }
  }

  decreases end
  claim every k in 0..end { label(shape.pixels[k]) == label(shape.pixels[0]) }

  if end > 1 { spreading(shape, width, end - 1, label) }
}

proof fn neighbors_are_mutual(a: Int, b: Int, width: Int) {
  about are_neighbors(a, b, width)
  claim are_neighbors(a, b, width) == are_neighbors(b, a, width)
}

proof fn unusual_pixels_are_in_the_frame(unusual: Mask, shape: Shape) {
  require shape.is_in_a_group(unusual)
  claim every i in shape.pixels { 0 <= i < unusual.width * unusual.height }
}

proof fn a_new_shape_is_part_of_the_group(
  shape: Shape,
  before: [u64],
  after: [u64],
  found: Extent,
  unusual: Mask,
) {
  require has_whole_groups(before, unusual), found.measures(unusual.width)
  require is_taken(found.shape.pixels, before, after, unusual.width),
    are_surrounded(found.shape.pixels, after, unusual.width)
  require shape.is_in_a_group(unusual), is_reached(shape, after), not is_reached(shape, before)
  claim found.leads(shape)

  spreading(shape, unusual.width, shape.pixels.size, i => Int(bit_at(after, i)))
  pigeonhole(shape.pixels, i => i, found.shape.pixels)
}

proof fn removing_a_group(before: [u64], after: [u64], found: Extent, best: Extent, unusual: Mask) {
  spec next_best = if found.beats(best) { found } else { best }

  require has_whole_groups(before, unusual),
    leads_the_reached(best, before, unusual),
    found.measures(unusual.width)
  require is_taken(found.shape.pixels, before, after, unusual.width),
    are_surrounded(found.shape.pixels, after, unusual.width)

  claim has_whole_groups(after, unusual), is_subset(after, before)
  claim leads_the_reached(next_best, after, unusual)

  prove found.shape.is_in_a_group(unusual)
  prove every shape: Shape {
    if shape.is_in_a_group(unusual) and is_reached(shape, after) { next_best.leads(shape) }
  } by {
    if not is_reached(shape, before) {
      a_new_shape_is_part_of_the_group(shape, before, after, found, unusual)
    }
  }
}

// The shortcuts.

proof fn none_outnumbers_the_mask(unusual: Mask) {
  spec pixels = unusual.width * unusual.height
  claim all_are_smaller(unusual, unusual.count_between(0, pixels) + 1)

  prove every shape: Shape {
    if shape.is_in_a_group(unusual) { shape.pixels.size <= unusual.count_between(0, pixels) }
  } by {
    unusual_pixels_are_in_the_frame(unusual, shape)
    all = range_list(0, pixels).filter(i => unusual.has(i))
    prove every i in shape.pixels { all.has(i) } by {
      prove range_list(0, pixels)[i] == i, unusual.has(i)
    }

    prove shape.is_joined(unusual.width)
    pigeonhole(shape.pixels, i => i, all)
  }
}

spec data Grid { width: Int, cell_width: Int, cell_height: Int }

spec fn Grid.is_valid(self) -> Bool { @width > 0 and @cell_width > 0 and @cell_height > 0 }

spec fn Grid.has(self, index: Int) -> Bool {
  opaque

  @is_valid() and (index / @width % @cell_height == 0 or index % @width % @cell_width == 0)
}

// Whether every unusual pixel on the grid's lines has been reached, in the first few rows.
spec fn Grid.is_reached(self, unreached: [u64], rows: Int) -> Bool {
  opaque

  every i in 0..rows * @width {
    if @has(i) { not bit_at(unreached, i) }
  }
}

// Which of the grid's upright lines a pixel is on.
spec fn column_at(grid: Grid, index: Int, y: Int) -> Int {
  opaque

  require grid.has(index),
    y >= 0,
    y * grid.width <= index < (y + 1) * grid.width,
    y % grid.cell_height != 0
  claim 0 <= result < grid.width.ceil_div(grid.cell_width)
  claim index == y * grid.width + result * grid.cell_width

  prove index / grid.width == y

  index % grid.width / grid.cell_width
}

proof fn reaching_a_row(grid: Grid, before: [u64], after: [u64], y: Int) {
  require grid.is_valid(), y >= 0, grid.is_reached(before, y), is_subset(after, before)
  require if y % grid.cell_height == 0 {
    every i in y * grid.width..(y + 1) * grid.width { not bit_at(after, i) }
  } else {
    every column in 0..grid.width.ceil_div(grid.cell_width) {
      not bit_at(after, y * grid.width + column * grid.cell_width)
    }
  }

  claim grid.is_reached(after, y + 1)

  prove every i in y * grid.width..(y + 1) * grid.width {
    if grid.has(i) { not bit_at(after, i) }
  } by {
    if grid.has(i) and y % grid.cell_height != 0 {
      column = column_at(grid, i, y)
      prove not bit_at(after, y * grid.width + column * grid.cell_width)
    }
  }
}

spec fn Grid.column(self, index: Int) -> Int {
  opaque

  if @is_valid() { index % @width / @cell_width } else { 0 }
}

spec fn Grid.row(self, index: Int) -> Int {
  opaque

  if @is_valid() { index / @width / @cell_height } else { 0 }
}

// A pixel's index within its cell, leaving out the cell's top row, which is a line of the grid.
spec fn Grid.place(self, index: Int) -> Int {
  opaque

  if @is_valid() {
    (index / @width % @cell_height - 1) * @cell_width + index % @width % @cell_width
  } else {
    0
  }
}

proof fn a_shape_between_the_lines_is_small(shape: Shape, grid: Grid) {
  spec room = (grid.cell_height - 1) * grid.cell_width

  require grid.is_valid(), shape.is_joined(grid.width), shape.pixels.size >= 1
  require every i in shape.pixels { i >= 0 and not grid.has(i) }

  claim shape.pixels.size <= room

  pixels = shape.pixels
  prove every a in pixels {
    every b in pixels {
      if are_neighbors(a, b, grid.width) {
        grid.column(a) == grid.column(b) and grid.row(a) == grid.row(b)
      }
    }
  }

  spreading(shape, grid.width, pixels.size, i => grid.column(i))
  spreading(shape, grid.width, pixels.size, i => grid.row(i))

  pigeonhole_in_range(pixels, i => grid.place(i), 0, room)
}

proof fn large_groups_are_reached(
  best: Extent,
  unreached: [u64],
  unusual: Mask,
  grid: Grid,
  side: Int,
) {
  require grid.is_valid(),
    grid.width == unusual.width,
    side >= 1,
    (grid.cell_height - 1) * grid.cell_width < side * side
  require leads_the_reached(best, unreached, unusual), grid.is_reached(unreached, unusual.height)
  claim if best.size >= side * side {
    best.measures(unusual.width)
      and best.shape.is_largest(unusual)
      and best.size == best.shape.pixels.size
  } else {
    all_are_smaller(unusual, side * side)
  }

  prove every shape: Shape {
    if shape.is_in_a_group(unusual) and shape.pixels.size >= side * side {
      is_reached(shape, unreached)
    }
  } by {
    if not is_reached(shape, unreached) { a_shape_between_the_lines_is_small(shape, grid) }
  }
}
