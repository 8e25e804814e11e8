// Groups of unusual pixels, which are joined by steps left, right, up or down. A pixel is given by
// its index in the frame.

import masks
import ./mask { Mask, Patch }

pub spec data Shape { pixels: List<Int> }

// A row's end isn't next to the start of the row below.
pub spec fn are_neighbors(a: Int, b: Int, width: Int) -> Bool {
  opaque

  width > 0 and ((a - b).abs() == width or ((a - b).abs() == 1 and a / width == b / width))
}

// Whether a shape is all in one piece. It lists each pixel once, some time after a neighbor.
pub spec fn Shape.is_joined(self, width: Int) -> Bool {
  @pixels.all_distinct(index => index) and every later in 1..@pixels.size {
    any earlier in 0..later { are_neighbors(@pixels[earlier], @pixels[later], width) }
  }
}

// Whether a shape is a group, or a joined part of one.
pub spec fn Shape.is_in_a_group(self, unusual: Mask) -> Bool {
  opaque

  @is_joined(unusual.width) and every index in @pixels { unusual.has(index) }
}

pub spec fn all_are_smaller(unusual: Mask, limit: Int) -> Bool {
  every shape: Shape {
    if shape.is_in_a_group(unusual) { shape.pixels.size < limit }
  }
}

// A group's size, its first and last pixels, and its outermost columns.
data Extent { size: Int, first: Int, last: Int, left: Int, right: Int }

// `unreached` has a bit for each unusual pixel whose group hasn't been measured. Only the pixels
// whose neighbors are still to be tried are listed, so that a huge group takes little memory.
type Search {
  width: Size,
  unreached: List<u64>,
  frontier: Deque<Int> = Deque(),
  best: Extent? = none,
}

// The smallest rectangle that holds the first of the largest groups, if that has at least `side`
// squared pixels.
pub fn largest(unusual: Mask, side: Size) -> Patch? {
  require side >= 1

  if unusual.count() < side * side { return none }

  // Most groups are specks of noise. A large one can't fit between the lines of a grid whose cells
  // are no larger, so the search only starts from those. Rows are quicker to scan than columns.
  (cell_width, cell_height) = (4 * side, max(side / 4, 1))
  width = unusual.width
  var search = Search { width, unreached: mask.to_words(unusual) }
  for y in 0..unusual.height {
    if y % cell_height == 0 { search.scan_row(y) } else { search.scan_columns(y, cell_width) }
  }

  best = try search.best
  if best.size < side * side { return none }
  (top, bottom) = (best.first / width, best.last / width)
  mask.patch_at(unusual, best.left, top, best.right - best.left + 1, bottom - top + 1)
}

fn Search.scan_row(edit self, y: Size) {
  for number in y * @width / 64..((y + 1) * @width).ceil_div(64) {
    while @unreached[number] != 0 {
      @measure(number * 64 + masks.first_set_bit(@unreached[number]))
    }
  }
}

fn Search.scan_columns(edit self, y: Size, spacing: Int) {
  for x in 0..@width by spacing {
    if mask.is_set(@unreached, y * @width + x) { @measure(y * @width + x) }
  }
}

fn Search.measure(edit self, start: Size) {
  found = flood(start, @width, edit @unreached, edit @frontier)
  if @best is some(best) and (-best.size, best.first) < (-found.size, found.first) { return }
  @best = found
}

// Clears the bits of a pixel's group.
fn flood(start: Size, width: Size, edit unreached: [u64], edit frontier: Deque<Int>) -> Extent {
  var extent = Extent { size: 0, first: start, last: start, left: width, right: 0 }
  reach(start, edit unreached, edit frontier)
  while frontier.pop_front() is some(index) {
    x = index % width
    extent = Extent {
      size: extent.size + 1,
      first: min(extent.first, index),
      last: max(extent.last, index),
      left: min(extent.left, x),
      right: max(extent.right, x),
    }

    if x > 0 { reach(index - 1, edit unreached, edit frontier) }
    if x < width - 1 { reach(index + 1, edit unreached, edit frontier) }
    reach(index - width, edit unreached, edit frontier)
    reach(index + width, edit unreached, edit frontier)
  }

  extent
}

inline fn reach(index: Int, edit unreached: [u64], edit frontier: Deque<Int>) {
  if mask.is_set(unreached, index) {
    mask.clear_bit(edit unreached, index)
    frontier.push_back(index)
  }
}
