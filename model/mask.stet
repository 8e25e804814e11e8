// The unusual pixels of a frame, and the search for a place where they crowd together.

part proofs/mask, proofs/cells, proofs/patches

import masks
import parallel
import ./bitset { bit_at }

// Rows of cells are counted in batches, so that tiny cells don't need much memory.
const rows_in_batch = 64

// A smaller mask is searched sooner than other threads could be woken.
const strips_worth_threads = 8

const words_in_strip = 1024
pub const pixels_in_strip = 64 * words_in_strip

// One bit for each pixel, row by row. It's in strips so that each core can make its own, since
// passing memory between cores is slow. Every strip but the last is full.
pub type Mask { pub readonly width: Size, pub readonly height: Size, strips: List<Strip> }
  claim @strips.size == (@width * @height).ceil_div(pixels_in_strip)
  claim strips_fit(@strips, @width * @height)

// Pixel i is bit i % 64 of word i / 64. The bits after the last pixel are 0.
pub type Strip { words: List<u64>, pub readonly count: Int }
  claim @count == range_list(0, pixels_in_strip).count(i => bit_at(@words, i))

// A rectangle of a frame, whose top left pixel is (x, y), and how many of its pixels are unusual.
pub data Patch { x: Int, y: Int, width: Int, height: Int, unusual_pixels: Int }

pub spec fn Strip.has(self, index: Int) -> Bool { bit_at(@words, index) }

pub spec fn Strip.fits(self, pixels: Int) -> Bool {
  @words.size == pixels.ceil_div(64) and every i in pixels..pixels_in_strip { not @has(i) }
}

pub spec fn strips_fit(strips: [Strip], pixels: Int) -> Bool {
  every number, strip in strips {
    strip.fits(min(pixels - number * pixels_in_strip, pixels_in_strip))
  }
}

// Any bits after the last pixel are ignored.
pub simd fn Strip.new(pixels: Size, take words: List<u64>) -> Strip {
  require pixels <= pixels_in_strip, words.size == pixels.ceil_div(64)
  claim result.fits(pixels)
  claim every i in 0..pixels_in_strip { result.has(i) == (i < pixels and bit_at(words, i)) }

  if pixels % 64 > 0 { words[words.size - 1] &= bitset.low_bits(pixels % 64) }
  var count = 0
  for word in words { count += word.count_ones() }
  proof bitset.counting_words(words, words.size)
  proof range_list_join(0, 64 * words.size, pixels_in_strip)
  Strip { words, count }
}

pub fn Strip.full(pixels: Size) -> Strip {
  require pixels <= pixels_in_strip
  claim result.fits(pixels)
  claim every i in 0..pixels_in_strip { result.has(i) == (i < pixels) }

  Strip.new(pixels, List.filled(pixels.ceil_div(64), u64.max_value()))
}

fn Strip.empty(pixels: Size) -> Strip {
  require pixels <= pixels_in_strip
  claim result.fits(pixels)
  claim every i in 0..pixels_in_strip { not result.has(i) }

  Strip.new(pixels, List.filled(pixels.ceil_div(64), u64(0)))
}

pub fn from_strips(width: Size, height: Size, take strips: List<Strip>) -> Mask {
  require strips.size == (width * height).ceil_div(pixels_in_strip)
  proved require strips_fit(strips, width * height)

  Mask { width, height, strips }
}

pub fn empty(width: Size, height: Size) -> Mask {
  claim result.width == width, result.height == height
  claim every i in 0..width * height { not result.has(i) }

  strips = List.filled_by((width * height).ceil_div(pixels_in_strip), number => {
    Strip.empty(min(width * height - number * pixels_in_strip, pixels_in_strip))
  })

  Mask { width, height, strips }
}

// Whether the pixel at this index of a frame is unusual.
pub spec fn Mask.has(self, index: Int) -> Bool { strips_have(@strips, index) }

pub spec fn Mask.has_point(self, x: Int, y: Int) -> Bool {
  opaque

  @has(y * @width + x)
}

pub spec fn strips_have(strips: [Strip], index: Int) -> Bool {
  0 <= index < strips.size * pixels_in_strip
    and strips[index / pixels_in_strip].has(index % pixels_in_strip)
}

pub spec fn Mask.count_between(self, from: Int, to: Int) -> Int {
  range_list(from, to).count(i => @has(i))
}

// How many pixels of a rectangle are unusual, leaving out any that are past the frame's edges.
pub spec fn Mask.count_in(self, left: Int, top: Int, width: Int, height: Int) -> Int {
  opaque

  @count_in_rows(
    min(top, @height),
    min(top + height, @height),
    min(left, @width),
    min(left + width, @width),
  )
}

spec fn Mask.count_in_rows(self, top: Int, bottom: Int, left: Int, right: Int) -> Int {
  decreases max(bottom - top, 0)
  claim result >= 0

  if bottom <= top { return 0 }
  start = (bottom - 1) * @width
  @count_in_rows(top, bottom - 1, left, right) + @count_between(start + left, start + right)
}

pub fn Mask.is_unusual(self, x: Int, y: Int) -> Bool {
  require 0 <= x < @width, 0 <= y < @height
  claim result == @has(y * @width + x)

  index = y * @width + x
  word = @strips[index / pixels_in_strip].words[index / 64 % words_in_strip]
  (word >> (index % 64)) & 1 == 1
}

// How many pixels are unusual.
pub fn Mask.count(self) -> Int {
  claim result == @count_between(0, @width * @height)

  proof counting_strips(self, 0, @strips.size)
  proof range_list_join(0, @width * @height, @strips.size * pixels_in_strip)
  prove every i in @width * @height..@strips.size * pixels_in_strip { not @has(i) }
  @strips.sum(strip => strip.count)
}

// The mask as a picture, laid out like a frame: 255 where a pixel is unusual, and 0 elsewhere.
pub simd fn Mask.to_bytes(self) -> List<u8> {
  claim result.size == @width * @height
  claim every i, byte in result {
    byte == if @has(i) { 255 } else { 0 }
  }

  var bytes = List<u8>()
  bytes.reserve_exact((@width * @height).round_up(64))
  for number, strip in @strips {
    invariant bytes.size == min(number * pixels_in_strip, (@width * @height).ceil_div(64) * 64)
    invariant every i, byte in bytes {
      byte == if @has(i) { 255 } else { 0 }
    }

    for index, word in strip.words {
      invariant bytes.size == number * pixels_in_strip + 64 * index

      bytes.extend(bitset.unpacked(word))
    }
  }

  bytes.truncate(@width * @height)
  bytes
}

// A copy of all of the mask's bits, in one list.
pub fn to_words(mask: Mask) -> List<u64> {
  claim result.size == (mask.width * mask.height).ceil_div(64)
  claim every i in 0..64 * result.size { bit_at(result, i) == mask.has(i) }

  var words = List<u64>()
  words.reserve_exact((mask.width * mask.height).ceil_div(64))
  for number, strip in mask.strips {
    invariant words.size == min(number * words_in_strip, (mask.width * mask.height).ceil_div(64))

    words.extend(strip.words)
  }

  words
}

// Counts the unusual pixels in a rectangle.
pub fn patch_at(mask: Mask, x: Size, y: Size, width: Size, height: Size) -> Patch {
  require x + width <= mask.width, y + height <= mask.height
  claim result.x == x, result.y == y, result.width == width, result.height == height
  claim result.unusual_pixels == mask.count_in(x, y, width, height)

  var unusual_pixels = 0
  for row in y..y + height {
    invariant unusual_pixels == mask.count_in_rows(y, row, x, x + width)

    unusual_pixels += count_run(mask, row * mask.width + x, row * mask.width + x + width)
  }

  Patch { x, y, width, height, unusual_pixels }
}

inline fn count_run(mask: Mask, from: Size, to: Size) -> Int {
  require from <= to
  claim result == mask.count_between(from, to)

  var count = 0, at = from
  while at < to {
    decreases to - at
    invariant from <= at <= to, count == mask.count_between(from, at)

    word = mask.strips[at / pixels_in_strip].words[at / 64 % words_in_strip]
    origin = at / 64 * 64
    end = min(origin + 64, to)
    part = bitset.bits_between(word, at - origin, end - origin)
    proof counting_part_of_a_word(mask, part, origin, at, end)
    count += part.count_ones()
    at = end
  }

  count
}

// How many pixels are unusual in the patch of two by two cells that starts with this one.
pub spec fn Mask.count_in_patch(self, column: Int, row: Int, cell_side: Int) -> Int {
  opaque

  @count_in(column * cell_side, row * cell_side, 2 * cell_side, 2 * cell_side)
}

pub spec fn Mask.no_patch_exceeds(self, limit: Int, cell_side: Int) -> Bool {
  cell_side >= 1 and every row in 0..@height.ceil_div(cell_side) {
    every column in 0..@width.ceil_div(cell_side) {
      @count_in_patch(column, row, cell_side) <= limit
    }
  }
}

// Whether a patch is of two by two cells, has the count that it says, and is the first of those
// that have the most.
pub spec fn Mask.is_busiest(self, patch: Patch, cell_side: Int) -> Bool {
  @no_patch_exceeds(patch.unusual_pixels, cell_side)
    and @is_first_with(patch.unusual_pixels, patch.x, patch.y, cell_side)
    and patch.width == min(2 * cell_side, @width - patch.x)
    and patch.height == min(2 * cell_side, @height - patch.y)
    and patch.unusual_pixels == @count_in(patch.x, patch.y, patch.width, patch.height)
}

// Whether a point is a cell's corner, and each patch that starts before it has a lower count.
spec fn Mask.is_first_with(self, count: Int, x: Int, y: Int, cell_side: Int) -> Bool {
  opaque

  cell_side >= 1
    and x >= 0
    and y >= 0
    and x % cell_side == 0
    and y % cell_side == 0
    and every row in 0..=y / cell_side {
      every column in 0..@width.ceil_div(cell_side) {
        if row < y / cell_side or column < x / cell_side {
          @count_in_patch(column, row, cell_side) < count
        }
      }
    }
}

// Whether a square lies in the frame, and all of its pixels are unusual.
pub spec fn Mask.has_square(self, left: Int, top: Int, side: Int) -> Bool {
  0 <= left <= @width - side and 0 <= top <= @height - side and every y in top..top + side {
    every x in left..left + side { @has_point(x, y) }
  }
}

// No patch has more unusual pixels than this, which is found from the strips' counts alone.
pub fn patch_limit(mask: Mask, cell_side: Size) -> Int {
  require cell_side >= 1
  claim mask.no_patch_exceeds(result, cell_side)

  strips_in_patch = (2 * cell_side * mask.width).ceil_div(pixels_in_strip) + 1
  var total = 0, most = 0
  for number, strip in mask.strips {
    invariant total == window_count(mask, number, strips_in_patch)
    invariant every end in 0..=number { window_count(mask, end, strips_in_patch) <= most }

    total += strip.count
    if number >= strips_in_patch { total -= mask.strips[number - strips_in_patch].count }
    most = max(most, total)
  }

  proof windows_cover_patches(mask, cell_side, strips_in_patch, most)
  most
}

// Cuts the frame into square cells, and returns the first patch of two by two cells that has the
// most unusual pixels. The patches overlap, so anything the size of a cell lies wholly inside one.
pub fn busiest_patch(mask: Mask, cell_side: Size) -> Patch {
  require cell_side >= 1
  claim mask.is_busiest(result, cell_side)

  var left = 0, top = 0, most = 0
  rows = mask.height.ceil_div(cell_side)
  spec var searched = 0
  for first_row in 0..rows by rows_in_batch {
    counts = cell_rows(mask, first_row, min(rows_in_batch, rows - first_row) + 1, cell_side)
    for row in 0..counts.size - 1 {
      invariant searched == first_row + row, rows_are_within(mask, searched, cell_side, most)

      (upper, lower) = (counts[row][..], counts[row + 1][..])
      for column in 0..upper.size - 1 {
        // No patch so far has more than `most`.
        invariant rows_are_within(mask, searched, cell_side, most),
          every done in 0..column { mask.count_in_patch(done, searched, cell_side) <= most }
        invariant mask.is_first_with(most, left, top, cell_side)

        count = upper[column] + upper[column + 1] + lower[column] + lower[column + 1]
        proof a_patch_is_four_cells(mask, column, searched, cell_side)
        if count > most {
          (left, top, most) = (column * cell_side, (first_row + row) * cell_side, count)
        }
      }

      spec searched += 1
    }
  }

  proof the_last_candidate_is_counted(mask, left, top, cell_side, most)
  width = min(2 * cell_side, mask.width - left)
  height = min(2 * cell_side, mask.height - top)
  Patch { x: left, y: top, width, height, unusual_pixels: most }
}

fn cell_rows(mask: Mask, first_row: Size, rows: Size, cell_side: Size) -> List<List<Int>> {
  claim result.size == rows
  claim every row, counts in result { is_cell_row(counts, mask, first_row + row, cell_side) }

  if mask.strips.size < strips_worth_threads {
    List.filled_by(rows, row => cell_counts(mask, first_row + row, cell_side))
  } else {
    parallel.filled_by(rows, row => cell_counts(mask, first_row + row, cell_side))
  }
}

// Counts the unusual pixels in one row of cells. An empty cell follows the last, as its neighbor.
// Most of a mask's words are 0, so this finds the others in chunks of 64, and only visits those.
simd fn cell_counts(mask: Mask, row: Size, cell_side: Size) -> List<Int> {
  require cell_side >= 1
  claim is_cell_row(result, mask, row, cell_side)

  var counts = List.filled(mask.width.ceil_div(cell_side) + 1, 0)
  start = min(row * cell_side, mask.height) * mask.width
  end = min((row + 1) * cell_side, mask.height) * mask.width
  spec cells = Cells { mask, side: cell_side, start, end }
  proof skipping(counts, cells, 0, start / pixels_in_strip * pixels_in_strip)
  for number in start / pixels_in_strip..end.ceil_div(pixels_in_strip) {
    // The counts are right for all of the earlier strips.
    invariant cells.are_counted(counts, number * pixels_in_strip)

    origin = number * pixels_in_strip
    words = mask.strips[number].words.first_items((end - origin).ceil_div(64))
    prove cells.are_in(words, origin)
    spec var done = max(start - origin, 0) / 64
    for chunk in max(start - origin, 0) / 64..words.size by 64 {
      invariant done == min(chunk, words.size), cells.are_counted(counts, origin + 64 * done)

      var pending = bitset.nonzero_words(words[chunk..])
      while pending != 0 {
        invariant chunk <= done <= min(chunk + 64, words.size),
          cells.are_counted(counts, origin + 64 * done)
        invariant every k in 0..64 {
          has_bit(pending, k) == (done <= chunk + k < words.size and words[chunk + k] != 0)
        }

        index = chunk + masks.first_set_bit(pending)
        proof skipping_words(counts, cells, words, origin, done, index)
        pending = masks.clear_first_set_bit(pending)
        first = origin + index * 64
        word = bitset.bits_between(words[index], max(start - first, 0), min(end - first, 64))
        spec earlier = counts
        add_word(edit counts, word, first, mask.width, cell_side)
        proof adding_a_word(earlier, counts, cells, words, origin, index, word)
        spec done = index + 1
      }

      proof skipping_words(counts, cells, words, origin, done, min(chunk + 64, words.size))
      spec done = min(chunk + 64, words.size)
    }

    proof skipping(counts, cells, origin + 64 * done, origin + pixels_in_strip)
  }

  proof finishing_a_row(counts, cells, row, end.ceil_div(pixels_in_strip) * pixels_in_strip)
  counts
}

// How many pixels are left in a cell's row.
type Run = Int where it >= 1

// Adds the bits of a word that begins at the pixel `start` to the counts of their columns.
inline fn add_word(edit counts: [Int], word: u64, start: Size, width: Size, cell_side: Size) {
  spec placed = PlacedWord { word, start, width, side: cell_side }

  claim placed.is_added(old counts, counts, 64)

  if word == 0 { return }

  var bits = word >> word.trailing_zeros(), x = (start + word.trailing_zeros()) % width
  var column = x / cell_side, remaining = bits.bit_width()
  spec var done = word.trailing_zeros()
  proof bitset.shifting(word, done)
  loop {
    decreases remaining
    invariant done >= 0, remaining >= 0, done + remaining <= 64, width > 0, cell_side > 0
    invariant x == (start + done) % width, column == x / cell_side
    invariant every k in 0..64 { has_bit(bits, k) == has_bit(word, done + k) }
    invariant every k in remaining..64 { not has_bit(bits, k) }
    invariant placed.is_added(old counts, counts, done)

    right = min((column + 1) * cell_side, width)
    run: Run = right - x
    proof crossing_a_cell(start + done, width, cell_side)
    if run >= remaining { break }
    spec earlier = counts
    part = bitset.bits_between(bits, 0, run)
    counts[column] += part.count_ones()
    proof adding_a_run(placed, old counts, earlier, counts, done, run, part, column)
    spec done += run
    (bits, remaining) = (bits >> run, remaining - run)
    (x, column) = if right == width { (0, 0) } else { (right, column + 1) }
  }

  spec earlier = counts
  counts[column] += bits.count_ones()
  proof adding_a_run(placed, old counts, earlier, counts, done, 64 - done, bits, column)
}
