// The unusual pixels of a frame, and the search for a place where they crowd together.

import masks
import parallel

// Rows of cells are counted in batches, so that tiny cells don't need much memory.
const rows_in_batch = 64

// A smaller mask is searched sooner than other threads could be woken.
const words_worth_threads = 8192

// One bit for each pixel, row by row. The bits after the last pixel are 0.
pub type Mask { pub readonly width: Size, pub readonly height: Size, words: List<u64> }

// A rectangle of a frame, whose top left pixel is (x, y), and how many of its pixels are unusual.
pub data Patch { x: Int, y: Int, width: Int, height: Int, unusual_pixels: Int }

// Pixel i is bit i % 64 of word i / 64. Any bits after the last pixel are ignored.
pub fn from_words(width: Size, height: Size, take words: List<u64>) -> Mask {
  require words.size == (width * height).ceil_div(64)

  used_bits = width * height % 64
  if used_bits > 0 { words[words.size - 1] &= low_bits(used_bits) }
  Mask { width, height, words }
}

pub fn Mask.is_unusual(self, x: Int, y: Int) -> Bool {
  require 0 <= x < @width, 0 <= y < @height

  index = y * @width + x
  (@words[index / 64] >> (index % 64)) & 1 == 1
}

// How many pixels are unusual.
pub simd fn Mask.count(self) -> Int {
  var total = 0
  for word in @words { total += word.count_ones() }
  total
}

// The mask as a picture, laid out like a frame: 255 where a pixel is unusual, and 0 elsewhere.
pub simd fn Mask.to_bytes(self) -> List<u8> {
  var bytes = List<u8>()
  bytes.reserve_exact(@words.size * 64)
  for word in @words {
    var row = [u8(0); 64]
    for bit in 0..64 {
      row[bit] = if (word >> bit) & 1 == 1 { 255 } else { 0 }
    }

    bytes.extend(row)
  }

  bytes.truncate(@width * @height)
  bytes
}

// Cuts the frame into square cells, and returns the first patch of two by two cells that has the
// most unusual pixels. The patches overlap, so anything the size of a cell lies wholly inside one.
pub fn busiest_patch(mask: Mask, cell_side: Size) -> Patch {
  require cell_side >= 1

  var left = 0, top = 0, most = 0
  rows = mask.height.ceil_div(cell_side)
  for first_row in 0..rows by rows_in_batch {
    counts = cell_rows(mask, first_row, min(rows_in_batch, rows - first_row) + 1, cell_side)
    for row in 0..counts.size - 1 {
      (upper, lower) = (counts[row][..], counts[row + 1][..])
      for column in 0..upper.size - 1 {
        count = upper[column] + upper[column + 1] + lower[column] + lower[column + 1]
        if count > most {
          (left, top, most) = (column * cell_side, (first_row + row) * cell_side, count)
        }
      }
    }
  }

  width = min(2 * cell_side, mask.width - left)
  height = min(2 * cell_side, mask.height - top)
  Patch { x: left, y: top, width, height, unusual_pixels: most }
}

fn cell_rows(mask: Mask, first_row: Size, rows: Size, cell_side: Size) -> List<List<Int>> {
  if mask.words.size < words_worth_threads {
    List.filled_by(rows, row => cell_counts(mask, first_row + row, cell_side))
  } else {
    parallel.filled_by(rows, row => cell_counts(mask, first_row + row, cell_side))
  }
}

// Counts the unusual pixels in one row of cells. An empty cell follows the last, as its neighbor.
// Most of a mask's words are 0, so this only visits the others.
simd fn cell_counts(mask: Mask, row: Size, cell_side: Size) -> List<Int> {
  var counts = List.filled(mask.width.ceil_div(cell_side) + 1, 0)
  start = min(row * cell_side, mask.height) * mask.width
  end = min((row + 1) * cell_side, mask.height) * mask.width
  words = mask.words[..end.ceil_div(64)]
  for group in start / 64..words.size by 64 {
    var pending = nonzero_words(words[group..])
    while pending != 0 {
      index = group + masks.first_set_bit(pending)
      pending = masks.clear_first_set_bit(pending)
      inside = low_bits(min(end - index * 64, 64)) & ~low_bits(max(start - index * 64, 0))
      add_word(edit counts, words[index] & inside, index * 64, mask.width, cell_side)
    }
  }

  counts
}

// A bit for each of the first 64 words that isn't 0.
inline fn nonzero_words(words: [u64]) -> u64 {
  if words.size >= 64 { return masks.bitmask_x64(index => words[index] != 0) }

  var found: u64 = 0
  for index, word in words { found |= u64(Int(word != 0)) << index }
  found
}

// Adds the bits of a word that begins at the pixel `start` to the counts of their columns.
inline fn add_word(edit counts: [Int], word: u64, start: Size, width: Size, cell_side: Size) {
  if word == 0 { return }

  var bits = word >> word.trailing_zeros(), x = (start + word.trailing_zeros()) % width
  var column = x / cell_side
  loop {
    right = min((column + 1) * cell_side, width)
    if right - x >= bits.bit_width() { break }
    counts[column] += (bits & low_bits(right - x)).count_ones()
    bits >>= right - x
    (x, column) = if right == width { (0, 0) } else { (right, column + 1) }
  }

  counts[column] += bits.count_ones()
}

fn low_bits(count: Int) -> u64 {
  require 0 <= count <= 64

  if count == 64 { u64.max_value() } else { (u64(1) << count) - 1 }
}
