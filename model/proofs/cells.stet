// Why `cell_counts` counts each unusual pixel once, in its own cell.

part of patches

spec fn is_cell_row(counts: [Int], mask: Mask, row: Int, side: Int) -> Bool {
  side >= 1
    and counts.size == mask.width.ceil_div(side) + 1
    and every column, count in counts { count == cell_count(mask, column, row, side) }
}

spec fn cell_count(mask: Mask, column: Int, row: Int, side: Int) -> Int {
  opaque

  mask.count_in(column * side, row * side, side, side)
}

spec fn column_of(index: Int, width: Int, side: Int) -> Int {
  opaque

  if width > 0 and side > 0 { index % width / side } else { 0 }
}

// The pixels from this one to its cell's right edge share a column, and the next starts a cell.
proof fn crossing_a_cell(index: Int, width: Int, side: Int) {
  spec x = index % width
  spec right = min((x / side + 1) * side, width)

  require index >= 0, width > 0, side > 0

  claim every k in 0..right - x { column_of(index + k, width, side) == x / side }
  claim (index + right - x) % width == if right == width { 0 } else { right }
  claim right == width or right / side == x / side + 1
}

// One word.

spec data PlacedWord { word: u64, start: Int, width: Int, side: Int }

spec fn PlacedWord.counts_for(self, column: Int, bit: Int) -> Bool {
  has_bit(@word, bit) and column_of(@start + bit, @width, @side) == column
}

// Whether the word's first few bits have been added to the counts.
spec fn PlacedWord.is_added(self, before: [Int], counts: [Int], bits: Int) -> Bool {
  opaque

  counts.size == before.size and every column, count in counts {
    count == before[column] + range_list(0, bits).count(bit => @counts_for(column, bit))
  }
}

proof fn adding_a_run(
  placed: PlacedWord,
  before: [Int],
  earlier: [Int],
  counts: [Int],
  done: Int,
  run: Int,
  part: u64,
  column: Int,
) {
  require placed.is_added(before, earlier, done),
    0 <= done,
    0 <= run <= 64,
    0 <= column < earlier.size
  require every k in 0..64 {
    has_bit(part, k) == (k < run and has_bit(placed.word, done + k))
  }

  require every k in 0..run {
    if has_bit(part, k) {
      column_of(placed.start + done + k, placed.width, placed.side) == column
    }
  }

  require counts == earlier.with_item_at(column, earlier[column] + part.count_ones())
  claim placed.is_added(before, counts, done + run)

  bitset.counting_bits(part)
  range_list_join(0, run, 64)
  range_list_join(0, done, done + run)
  prove part.count_ones() == range_list(0, run).count(k => has_bit(part, k))
  prove every other in 0..counts.size {
    range_list(done, done + run).count(bit => placed.counts_for(other, bit))
      == if other == column { part.count_ones() } else { 0 }
  } by {
    bitset.shifted_count(
      0,
      run,
      done,
      k => other == column and has_bit(part, k),
      bit => placed.counts_for(other, bit),
    )
  }
}

// One row of cells, which covers the pixels from `start` up to `end`.

spec data Cells { mask: Mask, side: Int, start: Int, end: Int }

spec fn Cells.have(self, index: Int) -> Bool { @start <= index < @end and @mask.has(index) }

spec fn Cells.tally(self, column: Int, from: Int, to: Int) -> Int {
  range_list(from, to).count(i => @have(i) and column_of(i, @mask.width, @side) == column)
}

// Whether all of the pixels before this one have been counted.
spec fn Cells.are_counted(self, counts: [Int], index: Int) -> Bool {
  opaque

  every column, count in counts { count == @tally(column, 0, index) }
}

// Whether the words have all of the row's pixels that are in the strip which begins at `origin`.
spec fn Cells.are_in(self, words: [u64], origin: Int) -> Bool {
  words.size <= words_in_strip and every i in origin..origin + pixels_in_strip {
    @have(i) == (@start <= i < @end and bit_at(words, i - origin))
  }
}

proof fn skipping(counts: [Int], cells: Cells, from: Int, to: Int) {
  require cells.are_counted(counts, from),
    0 <= from <= to,
    every i in from..to { not cells.have(i) }
  claim cells.are_counted(counts, to)
}

proof fn skipping_words(
  counts: [Int],
  cells: Cells,
  words: [u64],
  origin: Int,
  from: Int,
  to: Int,
) {
  require cells.are_counted(counts, origin + 64 * from), cells.are_in(words, origin)
  require origin >= 0, 0 <= from <= to <= words.size, every k in from..to { words[k] == 0 }
  claim cells.are_counted(counts, origin + 64 * to)

  skipping(counts, cells, origin + 64 * from, origin + 64 * to)
}

proof fn adding_a_word(
  earlier: [Int],
  counts: [Int],
  cells: Cells,
  words: [u64],
  origin: Int,
  index: Int,
  word: u64,
) {
  spec first = origin + 64 * index
  spec placed = PlacedWord { word, start: first, width: cells.mask.width, side: cells.side }

  require cells.are_counted(earlier, first),
    cells.are_in(words, origin),
    placed.is_added(earlier, counts, 64)
  require origin >= 0, 0 <= index < words.size
  require every k in 0..64 {
    has_bit(word, k) == (cells.start <= first + k < cells.end and has_bit(words[index], k))
  }

  claim cells.are_counted(counts, first + 64)

  prove every k in 0..64 { has_bit(word, k) == cells.have(first + k) }
  range_list_join(0, first, first + 64)
  prove every column in 0..counts.size {
    range_list(0, 64).count(bit => placed.counts_for(column, bit))
      == cells.tally(column, first, first + 64)
  } by {
    bitset.shifted_count(
      0,
      64,
      first,
      bit => placed.counts_for(column, bit),
      i => cells.have(i) and column_of(i, cells.mask.width, cells.side) == column,
    )
  }
}

proof fn tallying_a_line(cells: Cells, column: Int, y: Int) {
  spec width = cells.mask.width
  spec left = y * width + min(column * cells.side, width)
  spec right = y * width + min(column * cells.side + cells.side, width)

  require cells.side >= 1,
    column >= 0,
    y >= 0,
    cells.start <= y * width,
    y * width + width <= cells.end

  claim cells.tally(column, y * width, y * width + width) == cells.mask.count_between(left, right)

  prove every i in y * width..y * width + width {
    (column_of(i, width, cells.side) == column) == (left <= i < right)
  }

  range_list_join(y * width, left, right)
  range_list_join(y * width, right, y * width + width)
  prove cells.tally(column, y * width, left) == 0,
    cells.tally(column, right, y * width + width) == 0
  prove cells.tally(column, left, right) == cells.mask.count_between(left, right)
}

proof fn tallying_lines(cells: Cells, column: Int, top: Int, bottom: Int) {
  spec width = cells.mask.width

  require cells.side >= 1,
    column >= 0,
    0 <= top <= bottom,
    cells.start == top * width,
    bottom * width <= cells.end
  decreases bottom

  claim cells.tally(column, 0, bottom * width) == cells.mask.count_in_rows(
    top,
    bottom,
    min(column * cells.side, width),
    min(column * cells.side + cells.side, width),
  )

  if top < bottom {
    tallying_lines(cells, column, top, bottom - 1)
    tallying_a_line(cells, column, bottom - 1)
  }
}

proof fn finishing_a_row(counts: [Int], cells: Cells, row: Int, reached: Int) {
  spec top = min(row * cells.side, cells.mask.height)
  spec bottom = min(row * cells.side + cells.side, cells.mask.height)

  require cells.side >= 1, row >= 0, cells.are_counted(counts, reached), reached >= cells.end
  require cells.start == top * cells.mask.width, cells.end == bottom * cells.mask.width

  claim every column, count in counts { count == cell_count(cells.mask, column, row, cells.side) }

  prove every column, count in counts {
    count == cell_count(cells.mask, column, row, cells.side)
  } by {
    tallying_lines(cells, column, top, bottom)
    prove cells.tally(column, cells.end, reached) == 0
  }
}
