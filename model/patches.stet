// The search for a patch of a mask where unusual pixels crowd together.

part proofs/cells, proofs/patches

import masks
import parallel
import ./bitset { bit_at }
import ./mask { Mask, Patch, counting_strips, pixels_in_strip, words_in_strip }

// Rows of cells are counted in batches, so that tiny cells don't need much memory.
const rows_in_batch = 64

// A smaller mask is searched sooner than other threads could be woken.
const strips_worth_threads = 8

// How many pixels are unusual in the patch of two by two cells that starts with this one.
pub spec fn count_in_patch(mask: Mask, column: Int, row: Int, cell_side: Int) -> Int {
  opaque

  mask.count_in(column * cell_side, row * cell_side, 2 * cell_side, 2 * cell_side)
}

pub spec fn no_patch_exceeds(mask: Mask, limit: Int, cell_side: Int) -> Bool {
  cell_side >= 1 and every row in 0..mask.height.ceil_div(cell_side) {
    every column in 0..mask.width.ceil_div(cell_side) {
      count_in_patch(mask, column, row, cell_side) <= limit
    }
  }
}

// Whether a patch is of two by two cells, has the count that it says, and is the first of those
// that have the most.
pub spec fn is_busiest(mask: Mask, patch: Patch, cell_side: Int) -> Bool {
  no_patch_exceeds(mask, patch.unusual_pixels, cell_side)
    and is_first_with(mask, patch.unusual_pixels, patch.x, patch.y, cell_side)
    and patch.width == min(2 * cell_side, mask.width - patch.x)
    and patch.height == min(2 * cell_side, mask.height - patch.y)
    and patch.unusual_pixels == mask.count_in(patch.x, patch.y, patch.width, patch.height)
}

// Whether a point is a cell's corner, and each patch that starts before it has a lower count.
spec fn is_first_with(mask: Mask, count: Int, x: Int, y: Int, cell_side: Int) -> Bool {
  opaque

  cell_side >= 1
    and x >= 0
    and y >= 0
    and x % cell_side == 0
    and y % cell_side == 0
    and every row in 0..=y / cell_side {
      every column in 0..mask.width.ceil_div(cell_side) {
        if row < y / cell_side or column < x / cell_side {
          count_in_patch(mask, column, row, cell_side) < count
        }
      }
    }
}

// No patch has more unusual pixels than this, which is found from the strips' counts alone.
pub fn patch_limit(mask: Mask, cell_side: Size) -> Int {
  require cell_side >= 1
  claim no_patch_exceeds(mask, result, cell_side)

  strips_in_patch = (2 * cell_side * mask.width).ceil_div(pixels_in_strip) + 1
  var total = 0, most = 0
  for number, strip in mask.strips {
    invariant total == window_count(mask, number, strips_in_patch)
    invariant every end in 0..=number { window_count(mask, end, strips_in_patch) <= most }

    total += strip.count
    if number >= strips_in_patch { total -= mask.strips[number - strips_in_patch].count }
    most = max(most, total)
  }

  proof windows_cover_patches(mask, cell_side, strips_in_patch, most)
  most
}

// Cuts the frame into square cells, and returns the first patch of two by two cells that has the
// most unusual pixels. The patches overlap, so anything the size of a cell lies wholly inside one.
pub fn busiest_patch(mask: Mask, cell_side: Size) -> Patch {
  require cell_side >= 1
  claim is_busiest(mask, result, cell_side)

  var left = 0, top = 0, most = 0
  rows = mask.height.ceil_div(cell_side)
  spec var searched = 0
  for first_row in 0..rows by rows_in_batch {
    counts = cell_rows(mask, first_row, min(rows_in_batch, rows - first_row) + 1, cell_side)
    for row in 0..counts.size - 1 {
      invariant searched == first_row + row, rows_are_within(mask, searched, cell_side, most)

      (upper, lower) = (counts[row][..], counts[row + 1][..])
      for column in 0..upper.size - 1 {
        // No patch so far has more than `most`.
        invariant rows_are_within(mask, searched, cell_side, most),
          every done in 0..column { count_in_patch(mask, done, searched, cell_side) <= most }
        invariant is_first_with(mask, most, left, top, cell_side)

        count = upper[column] + upper[column + 1] + lower[column] + lower[column + 1]
        proof a_patch_is_four_cells(mask, column, searched, cell_side)
        if count > most {
          (left, top, most) = (column * cell_side, (first_row + row) * cell_side, count)
        }
      }

      spec searched += 1
    }
  }

  proof the_last_candidate_is_counted(mask, left, top, cell_side, most)
  width = min(2 * cell_side, mask.width - left)
  height = min(2 * cell_side, mask.height - top)
  Patch { x: left, y: top, width, height, unusual_pixels: most }
}

fn cell_rows(mask: Mask, first_row: Size, rows: Size, cell_side: Size) -> List<List<Int>> {
  claim result.size == rows
  claim every row, counts in result { is_cell_row(counts, mask, first_row + row, cell_side) }

  if mask.strips.size < strips_worth_threads {
    List.filled_by(rows, row => cell_counts(mask, first_row + row, cell_side))
  } else {
    parallel.filled_by(rows, row => cell_counts(mask, first_row + row, cell_side))
  }
}

// Counts the unusual pixels in one row of cells. An empty cell follows the last, as its neighbor.
// Most of a mask's words are 0, so this finds the others in chunks of 64, and only visits those.
simd fn cell_counts(mask: Mask, row: Size, cell_side: Size) -> List<Int> {
  require cell_side >= 1
  claim is_cell_row(result, mask, row, cell_side)

  var counts = List.filled(mask.width.ceil_div(cell_side) + 1, 0)
  start = min(row * cell_side, mask.height) * mask.width
  end = min((row + 1) * cell_side, mask.height) * mask.width
  spec cells = Cells { mask, side: cell_side, start, end }
  proof skipping(counts, cells, 0, start / pixels_in_strip * pixels_in_strip)
  for number in start / pixels_in_strip..end.ceil_div(pixels_in_strip) {
    // The counts are right for all of the earlier strips.
    invariant cells.are_counted(counts, number * pixels_in_strip)

    origin = number * pixels_in_strip
    words = mask.strips[number].words.first_items((end - origin).ceil_div(64))
    prove cells.are_in(words, origin)
    spec var done = max(start - origin, 0) / 64
    for chunk in max(start - origin, 0) / 64..words.size by 64 {
      invariant done == min(chunk, words.size), cells.are_counted(counts, origin + 64 * done)

      var pending = bitset.nonzero_words(words[chunk..])
      while pending != 0 {
        invariant chunk <= done <= min(chunk + 64, words.size),
          cells.are_counted(counts, origin + 64 * done)
        invariant every k in 0..64 {
          has_bit(pending, k) == (done <= chunk + k < words.size and words[chunk + k] != 0)
        }

        index = chunk + masks.first_set_bit(pending)
        proof skipping_words(counts, cells, words, origin, done, index)
        pending = masks.clear_first_set_bit(pending)
        first = origin + index * 64
        word = bitset.bits_between(words[index], max(start - first, 0), min(end - first, 64))
        spec earlier = counts
        add_word(edit counts, word, first, mask.width, cell_side)
        proof adding_a_word(earlier, counts, cells, words, origin, index, word)
        spec done = index + 1
      }

      proof skipping_words(counts, cells, words, origin, done, min(chunk + 64, words.size))
      spec done = min(chunk + 64, words.size)
    }

    proof skipping(counts, cells, origin + 64 * done, origin + pixels_in_strip)
  }

  proof finishing_a_row(counts, cells, row, end.ceil_div(pixels_in_strip) * pixels_in_strip)
  counts
}

// How many pixels are left in a cell's row.
type Run = Int where it >= 1

// Adds the bits of a word that begins at the pixel `start` to the counts of their columns.
inline fn add_word(edit counts: [Int], word: u64, start: Size, width: Size, cell_side: Size) {
  spec placed = PlacedWord { word, start, width, side: cell_side }

  claim placed.is_added(old counts, counts, 64)

  if word == 0 { return }

  var bits = word >> word.trailing_zeros(), x = (start + word.trailing_zeros()) % width
  var column = x / cell_side, remaining = bits.bit_width()
  spec var done = word.trailing_zeros()
  proof bitset.shifting(word, done)
  loop {
    decreases remaining
    invariant done >= 0, remaining >= 0, done + remaining <= 64, width > 0, cell_side > 0
    invariant x == (start + done) % width, column == x / cell_side
    invariant every k in 0..64 { has_bit(bits, k) == has_bit(word, done + k) }
    invariant every k in remaining..64 { not has_bit(bits, k) }
    invariant placed.is_added(old counts, counts, done)

    right = min((column + 1) * cell_side, width)
    run: Run = right - x
    proof crossing_a_cell(start + done, width, cell_side)
    if run >= remaining { break }
    spec earlier = counts
    part = bitset.bits_between(bits, 0, run)
    counts[column] += part.count_ones()
    proof adding_a_run(placed, old counts, earlier, counts, done, run, part, column)
    spec done += run
    (bits, remaining) = (bits >> run, remaining - run)
    (x, column) = if right == width { (0, 0) } else { (right, column + 1) }
  }

  spec earlier = counts
  counts[column] += bits.count_ones()
  proof adding_a_run(placed, old counts, earlier, counts, done, 64 - done, bits, column)
}
