// Groups of unusual pixels, which are joined by steps left, right, up or down. A pixel is given by
// its index in the frame.

import masks
import ./mask { Mask, Patch }

pub spec data Shape { pixels: List<Int> }

// A row's end isn't next to the start of the row below.
pub spec fn are_neighbors(a: Int, b: Int, width: Int) -> Bool {
  opaque

  width > 0 and ((a - b).abs() == width or ((a - b).abs() == 1 and a / width == b / width))
}

// Whether a shape is all in one piece. It lists each pixel once, some time after a neighbor.
pub spec fn Shape.is_joined(self, width: Int) -> Bool {
  @pixels.all_distinct(index => index) and every later in 1..@pixels.size {
    any earlier in 0..later { are_neighbors(@pixels[earlier], @pixels[later], width) }
  }
}

// Whether a shape is a group, or a joined part of one.
pub spec fn Shape.is_in_a_group(self, unusual: Mask) -> Bool {
  opaque

  @is_joined(unusual.width) and every index in @pixels { unusual.has(index) }
}

pub spec fn all_are_smaller(unusual: Mask, limit: Int) -> Bool {
  every shape: Shape {
    if shape.is_in_a_group(unusual) { shape.pixels.size < limit }
  }
}

// A group's size, and its outermost columns and rows.
data Extent { size: Int, left: Int, top: Int, right: Int, bottom: Int }

// The smallest rectangle that holds the first of the largest groups, if that has enough pixels.
pub simd fn largest(unusual: Mask, least_size: Int) -> Patch? {
  if unusual.count() < least_size { return none }

  var unreached = mask.to_words(unusual), frontier = Deque<Int>(), best: Extent? = none
  for number in 0..unreached.size {
    while unreached[number] != 0 {
      first = number * 64 + masks.first_set_bit(unreached[number])
      found = flood(first, unusual.width, edit unreached, edit frontier)
      if found.size > (best?.size else least_size - 1) { best = found }
    }
  }

  Extent { left, top, right, bottom, .. } = try best
  mask.patch_at(unusual, left, top, right - left + 1, bottom - top + 1)
}

// Clears the bits of a pixel's group. Only the pixels whose neighbors haven't been tried are
// stored, so that a huge group takes little memory.
inline fn flood(
  first: Size,
  width: Size,
  edit unreached: [u64],
  edit frontier: Deque<Int>,
) -> Extent {
  var extent = Extent { size: 0, left: width, top: first / width, right: 0, bottom: 0 }
  reach(first, edit unreached, edit frontier)
  while frontier.pop_front() is some(index) {
    (x, y) = (index % width, index / width)
    extent.size += 1
    (extent.left, extent.right) = (min(extent.left, x), max(extent.right, x))
    extent.bottom = max(extent.bottom, y)

    if x > 0 { reach(index - 1, edit unreached, edit frontier) }
    if x < width - 1 { reach(index + 1, edit unreached, edit frontier) }
    reach(index - width, edit unreached, edit frontier)
    reach(index + width, edit unreached, edit frontier)
  }

  extent
}

inline fn reach(index: Int, edit unreached: [u64], edit frontier: Deque<Int>) {
  if mask.take_bit(edit unreached, index) { frontier.push_back(index) }
}
