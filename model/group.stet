// Groups of unusual pixels, which are joined by steps left, right, up or down. A pixel is given by
// its index in the frame.

part proofs/group

import masks
import ./bitset { bit_at }
import ./mask { Mask, Patch }

pub spec data Shape { pixels: List<Int> }

// A row's end isn't next to the start of the row below.
pub spec fn are_neighbors(a: Int, b: Int, width: Int) -> Bool {
  opaque

  width > 0 and ((a - b).abs() == width or ((a - b).abs() == 1 and a / width == b / width))
}

// Whether a shape is all in one piece. It lists each pixel once, some time after a neighbor.
pub spec fn Shape.is_joined(self, width: Int) -> Bool {
  opaque

  @pixels.all_distinct(index => index) and every later in 1..@pixels.size {
    any earlier in 0..later { are_neighbors(@pixels[earlier], @pixels[later], width) }
  }
}

// Whether a shape is a group, or a joined part of one.
pub spec fn Shape.is_in_a_group(self, unusual: Mask) -> Bool {
  opaque

  @is_joined(unusual.width) and every index in @pixels { unusual.has(index) }
}

pub spec fn all_are_smaller(unusual: Mask, limit: Int) -> Bool {
  every shape: Shape {
    if shape.is_in_a_group(unusual) { shape.pixels.size < limit }
  }
}

// Whether a shape is larger than another, or else is as large and starts no later.
pub spec fn Shape.leads(self, other: Shape) -> Bool {
  opaque

  @pixels.size > other.pixels.size
    or (@pixels.size == other.pixels.size and any first in @pixels {
      every index in other.pixels { first <= index }
    })
}

// Whether a patch is the smallest rectangle that holds a shape.
pub spec fn Shape.just_fits(self, patch: Patch, width: Int) -> Bool {
  opaque

  (right, bottom) = (patch.x + patch.width - 1, patch.y + patch.height - 1)
  width > 0
    and (every i in @pixels {
      patch.x <= i % width <= right and patch.y <= i / width <= bottom
    })
    and (any i in @pixels { i % width == patch.x })
    and (any i in @pixels { i % width == right })
    and (any i in @pixels { i / width == patch.y })
    and any i in @pixels { i / width == bottom }
}

pub spec fn Shape.is_largest(self, unusual: Mask) -> Bool {
  opaque

  @is_in_a_group(unusual) and every other: Shape {
    if other.is_in_a_group(unusual) { @leads(other) }
  }
}

// Whether a patch is drawn around the first of the largest groups, and that has enough pixels.
pub spec fn is_around_largest(patch: Patch, unusual: Mask, least_size: Int) -> Bool {
  opaque

  patch.unusual_pixels == unusual.count_in(patch.x, patch.y, patch.width, patch.height)
    and any shape: Shape {
      shape.is_largest(unusual)
        and shape.pixels.size >= least_size
        and shape.just_fits(patch, unusual.width)
    }
}

// A group's size, its first and last pixels, and its outermost columns.
data Extent {
  size: Int = 0,
  first: Int = Int.max_value(),
  last: Int = 0,
  left: Int = Int.max_value(),
  right: Int = 0,
  shape: ProofOnly<Shape> = proof_only(Shape { pixels: [] }),
}

// `unreached` has a bit for each unusual pixel whose group hasn't been measured. Only the pixels
// whose neighbors are still to be tried are listed, so that a huge group takes little memory.
type Search {
  width: Size,
  unreached: List<u64>,
  frontier: Deque<Int> = Deque(),
  best: Extent = Extent {},
  unusual: ProofOnly<Mask>,
}
  claim @width == @unusual.width, @width > 0, @frontier.size == 0
  claim has_whole_groups(@unreached, @unusual)
  claim leads_the_reached(@best, @unreached, @unusual)

// The smallest rectangle that holds the first of the largest groups, if that has at least `side`
// squared pixels.
pub fn largest(unusual: Mask, side: Size) -> Patch? {
  require side >= 1
  claim if result is some(patch) {
    is_around_largest(patch, unusual, side * side)
  } else {
    all_are_smaller(unusual, side * side)
  }

  proof none_outnumbers_the_mask(unusual)
  if unusual.count() < side * side { return none }

  // Most groups are specks of noise. A large one can't fit between the lines of a grid whose cells
  // are no larger, so the search only starts from those. Rows are quicker to scan than columns.
  (cell_width, cell_height) = (4 * side, max(side / 4, 1))
  width = unusual.width
  spec grid = Grid { width, cell_width, cell_height }
  var search = Search { width, unreached: mask.to_words(unusual), unusual: proof_only(unusual) }
  for y in 0..unusual.height {
    // Each group that meets the grid above this row has been measured.
    invariant grid.is_reached(search.unreached, y)

    spec earlier = search.unreached
    if y % cell_height == 0 { search.scan_row(y) } else { search.scan_columns(y, cell_width) }
    proof reaching_a_row(grid, earlier, search.unreached, y)
  }

  proof large_groups_are_reached(search.best, search.unreached, unusual, grid, side)
  best = search.best
  if best.size < side * side { return none }
  (top, bottom) = (best.first / width, best.last / width)
  mask.patch_at(unusual, best.left, top, best.right - best.left + 1, bottom - top + 1)
}

fn Search.scan_row(edit self, y: Size) {
  claim identical(@unusual, old @unusual), is_subset(@unreached, old @unreached)
  claim every i in y * @width..(y + 1) * @width { not bit_at(@unreached, i) }

  start = y * @width / 64
  for number in start..((y + 1) * @width).ceil_div(64) {
    while @unreached[number] != 0 {
      decreases 64 - masks.first_set_bit(@unreached[number])
      invariant every i in 64 * start..64 * number { not bit_at(@unreached, i) }

      @measure(number * 64 + masks.first_set_bit(@unreached[number]))
    }
  }
}

fn Search.scan_columns(edit self, y: Size, spacing: Int) {
  require spacing >= 1
  claim identical(@unusual, old @unusual), is_subset(@unreached, old @unreached)
  claim every column in 0..@width.ceil_div(spacing) {
    not bit_at(@unreached, y * @width + column * spacing)
  }

  for column in 0..@width.ceil_div(spacing) {
    invariant every done in 0..column { not bit_at(@unreached, y * @width + done * spacing) }

    index = y * @width + column * spacing
    if bitset.is_set(@unreached, index) { @measure(index) }
  }
}

fn Search.measure(edit self, start: Size) {
  proved require bit_at(@unreached, start)
  claim identical(@unusual, old @unusual), is_subset(@unreached, old @unreached)
  claim not bit_at(@unreached, start)

  found = flood(start, @width, edit @unreached, edit @frontier)
  proof removing_a_group(old @unreached, @unreached, found, old @best, @unusual)
  if found.beats(@best) { @best = found }
}

fn Extent.beats(self, other: Extent) -> Bool {
  @size > other.size or (@size == other.size and @first < other.first)
}

// Clears the bits of a pixel's group.
fn flood(start: Size, width: Size, edit unreached: [u64], edit frontier: Deque<Int>) -> Extent {
  proved require bit_at(unreached, start), frontier.size == 0, width > 0
  claim result.measures(width), is_taken(result.shape.pixels, old unreached, unreached, width)
  claim are_surrounded(result.shape.pixels, unreached, width)
  claim not bit_at(unreached, start), frontier.size == 0

  var extent = Extent {}
  reach(start, edit unreached, edit frontier)
  while frontier.pop_front() is some(index) {
    decreases 64 * unreached.size - extent.size
    invariant is_taken(extent.shape.pixels + frontier.items(), old unreached, unreached, width)

    // Only the frontier can lead to more of the group.
    invariant are_surrounded(extent.shape.pixels, unreached, width)

    spec (done, earlier, waiting) = (extent.shape.pixels, unreached, frontier.items())
    extent.add(index, width)
    reach_neighbors(index, width, edit unreached, edit frontier)
    proof visiting_a_pixel(
      done,
      index,
      waiting,
      frontier.items(),
      old unreached,
      earlier,
      unreached,
      width,
    )
  }

  extent
}

inline fn Extent.add(edit self, index: Size, width: Size) {
  proved require @measures(width)
  claim @shape.pixels == old @shape.pixels + [index], @measures(width)

  self = Extent {
    size: @size + 1,
    first: min(@first, index),
    last: max(@last, index),
    left: min(@left, index % width),
    right: max(@right, index % width),
    shape: proof_only(Shape { pixels: @shape.pixels + [index] }),
  }
}

// The four steps are written out, since a loop over them is slower.
inline fn reach_neighbors(
  index: Size,
  width: Size,
  edit unreached: [u64],
  edit frontier: Deque<Int>,
) {
  proved require width > 0
  claim moves_neighbors(
    index,
    width,
    old unreached,
    unreached,
    old frontier.items(),
    frontier.items(),
  )
  claim every other in 0..64 * unreached.size {
    if are_neighbors(index, other, width) { not bit_at(unreached, other) }
  }

  proof listing_neighbors(index, width)
  prove moves_neighbors(
    index,
    width,
    old unreached,
    unreached,
    old frontier.items(),
    frontier.items(),
  )
  if index % width > 0 { reach(index - 1, edit unreached, edit frontier) }
  if index % width < width - 1 { reach(index + 1, edit unreached, edit frontier) }
  reach(index - width, edit unreached, edit frontier)
  reach(index + width, edit unreached, edit frontier)
}

inline fn reach(index: Int, edit unreached: [u64], edit frontier: Deque<Int>) {
  claim is_reach(index, old unreached, unreached, old frontier.items(), frontier.items())
  claim is_subset(unreached, old unreached), not bit_at(unreached, index)

  if bitset.is_set(unreached, index) {
    bitset.clear_bit(edit unreached, index)
    frontier.push_back(index)
  }
}
