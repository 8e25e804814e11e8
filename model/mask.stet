// The unusual pixels of a frame, and the search for a place where they crowd together.

// One bit for each pixel, row by row. The bits after the last pixel are 0.
pub type Mask { pub readonly width: Size, pub readonly height: Size, words: List<u64> }

// A rectangle of a frame, whose top left pixel is (x, y), and how many of its pixels are unusual.
pub data Patch { x: Int, y: Int, width: Int, height: Int, unusual_pixels: Int }

// Pixel i is bit i % 64 of word i / 64. Any bits after the last pixel are ignored.
pub fn from_words(width: Size, height: Size, take words: List<u64>) -> Mask {
  require words.size == (width * height).ceil_div(64)

  used_bits = width * height % 64
  if used_bits > 0 { words[words.size - 1] &= low_bits(used_bits) }
  Mask { width, height, words }
}

pub fn Mask.is_unusual(self, x: Int, y: Int) -> Bool {
  require 0 <= x < @width, 0 <= y < @height

  @bit(y * @width + x)
}

// How many pixels are unusual.
pub simd fn Mask.count(self) -> Int {
  var total = 0
  for word in @words { total += word.count_ones() }
  total
}

// The mask as a picture, laid out like a frame: 255 where a pixel is unusual, and 0 elsewhere.
pub fn Mask.to_bytes(self) -> List<u8> {
  List.filled_by(@width * @height, index => if @bit(index) { u8(255) } else { u8(0) })
}

// Cuts the frame into square cells, and returns the first patch of two by two cells that has the
// most unusual pixels. The patches overlap, so anything the size of a cell lies wholly inside one.
pub simd fn busiest_patch(mask: Mask, cell_side: Size) -> Patch {
  require cell_side >= 1

  var left = 0, top = 0, most = 0
  var upper = cell_counts(mask, 0, cell_side)
  for row in 0..mask.height.ceil_div(cell_side) {
    lower = cell_counts(mask, (row + 1) * cell_side, cell_side)
    for column in 0..upper.size - 1 {
      count = upper[column] + upper[column + 1] + lower[column] + lower[column + 1]
      if count > most {
        (left, top, most) = (column * cell_side, row * cell_side, count)
      }
    }

    upper = lower
  }

  width = min(2 * cell_side, mask.width - left)
  height = min(2 * cell_side, mask.height - top)
  Patch { x: left, y: top, width, height, unusual_pixels: most }
}

// Counts the unusual pixels in one row of cells. An empty cell follows the last, as its neighbor.
inline fn cell_counts(mask: Mask, top: Int, cell_side: Size) -> List<Int> {
  columns = mask.width.ceil_div(cell_side)
  var counts = List.filled(columns + 1, 0)
  for y in top..min(top + cell_side, mask.height) {
    for column in 0..columns {
      left = column * cell_side
      right = min(left + cell_side, mask.width)
      counts[column] += mask.count_between(y * mask.width + left, y * mask.width + right)
    }
  }

  counts
}

// Counts whole words, and then takes off the bits before `start` and those from `end` on.
inline fn Mask.count_between(self, start: Size, end: Size) -> Int {
  require start < end

  first = start / 64
  last = (end - 1) / 64
  var total = 0
  for word in @words[first..last + 1] { total += word.count_ones() }

  before = @words[first] & low_bits(start % 64)
  after = @words[last] & ~low_bits((end - 1) % 64 + 1)
  total - before.count_ones() - after.count_ones()
}

fn Mask.bit(self, index: Size) -> Bool { (@words[index / 64] >> (index % 64)) & 1 == 1 }

fn low_bits(count: Int) -> u64 {
  require 0 <= count <= 64

  if count == 64 { u64.max_value() } else { (u64(1) << count) - 1 }
}
