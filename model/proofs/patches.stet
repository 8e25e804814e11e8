// Why the search, and the limit that can skip it, miss no patch, and the patches miss no square.

part of patches

proof fn splitting_rows(mask: Mask, top: Int, middle: Int, bottom: Int, left: Int, right: Int) {
  require top <= middle <= bottom
  claim mask.count_in_rows(top, bottom, left, right)
    == mask.count_in_rows(top, middle, left, right)
      + mask.count_in_rows(middle, bottom, left, right)
}

proof fn splitting_columns(mask: Mask, top: Int, bottom: Int, left: Int, middle: Int, right: Int) {
  require left <= middle <= right
  decreases max(bottom - top, 0)
  claim mask.count_in_rows(top, bottom, left, right)
    == mask.count_in_rows(top, bottom, left, middle)
      + mask.count_in_rows(top, bottom, middle, right)

  if top < bottom {
    splitting_columns(mask, top, bottom - 1, left, middle, right)
  }
}

proof fn a_patch_is_four_cells(mask: Mask, column: Int, row: Int, side: Int) {
  require side >= 1
  claim count_in_patch(mask, column, row, side)
    == cell_count(mask, column, row, side)
      + cell_count(mask, column + 1, row, side)
      + cell_count(mask, column, row + 1, side)
      + cell_count(mask, column + 1, row + 1, side)

  (x, y) = (column * side, row * side)
  (left, center, right) =
    (min(x, mask.width), min(x + side, mask.width), min(x + 2 * side, mask.width))
  (top, middle, bottom) =
    (min(y, mask.height), min(y + side, mask.height), min(y + 2 * side, mask.height))
  splitting_rows(mask, top, middle, bottom, left, right)
  splitting_columns(mask, top, middle, left, center, right)
  splitting_columns(mask, middle, bottom, left, center, right)
}

// The search.

spec fn rows_are_within(mask: Mask, rows: Int, side: Int, limit: Int) -> Bool {
  side >= 1 and every row in 0..rows {
    every column in 0..mask.width.ceil_div(side) {
      count_in_patch(mask, column, row, side) <= limit
    }
  }
}

spec fn is_candidate(mask: Mask, left: Int, top: Int, side: Int, count: Int) -> Bool {
  left >= 0
    and top >= 0
    and (count == mask.count_in(left, top, 2 * side, 2 * side)
      or (left == 0 and top == 0 and count == 0))
}

proof fn the_last_candidate_is_counted(mask: Mask, left: Int, top: Int, side: Int, count: Int) {
  require is_candidate(mask, left, top, side, count), no_patch_exceeds(mask, count, side)
  claim count == mask.count_in(left, top, 2 * side, 2 * side)

  if mask.width > 0 and mask.height > 0 { prove count_in_patch(mask, 0, 0, side) <= count }
}

// The limit.

// The unusual pixels in the last few strips before `end`.
spec fn window_count(mask: Mask, end: Int, size: Int) -> Int {
  require 0 <= end <= mask.strips.size, size >= 0

  mask.strips[max(end - size, 0)..end].sum(strip => strip.count)
}

proof fn whole_rows_have_more(mask: Mask, top: Int, bottom: Int, left: Int, right: Int) {
  require top <= bottom, 0 <= left <= right <= mask.width
  decreases bottom - top
  claim mask.count_in_rows(top, bottom, left, right)
    <= mask.count_between(top * mask.width, bottom * mask.width)

  if top < bottom {
    start = (bottom - 1) * mask.width
    whole_rows_have_more(mask, top, bottom - 1, left, right)
    a_longer_run_has_more(mask, start, start + left, start + right, bottom * mask.width)
  }
}

proof fn a_longer_run_has_more(mask: Mask, start: Int, from: Int, to: Int, end: Int) {
  require start <= from <= to <= end
  claim mask.count_between(from, to) <= mask.count_between(start, end)

  range_list_join(start, from, to)
}

proof fn a_window_covers_a_patch(
  mask: Mask,
  column: Int,
  row: Int,
  side: Int,
  size: Int,
  limit: Int,
) {
  require column >= 0,
    row >= 0,
    side >= 1,
    (size - 1) * pixels_in_strip >= 2 * side * mask.width,
    size >= 1
  require every end in 0..=mask.strips.size { window_count(mask, end, size) <= limit }
  claim count_in_patch(mask, column, row, side) <= limit

  (top, bottom) = (min(row * side, mask.height), min(row * side + 2 * side, mask.height))
  (from, to) = (top * mask.width, bottom * mask.width)

  end = to.ceil_div(pixels_in_strip)
  start = max(end - size, 0)
  whole_rows_have_more(
    mask,
    top,
    bottom,
    min(column * side, mask.width),
    min(column * side + 2 * side, mask.width),
  )
  a_longer_run_has_more(mask, start * pixels_in_strip, from, to, end * pixels_in_strip)
  counting_strips(mask, start, end)
  prove window_count(mask, end, size) <= limit
}

proof fn windows_cover_patches(mask: Mask, side: Int, size: Int, limit: Int) {
  require side >= 1, (size - 1) * pixels_in_strip >= 2 * side * mask.width, size >= 1
  require every end in 0..=mask.strips.size { window_count(mask, end, size) <= limit }
  claim no_patch_exceeds(mask, limit, side)

  prove every row in 0..mask.height.ceil_div(side) {
    every column in 0..mask.width.ceil_div(side) {
      count_in_patch(mask, column, row, side) <= limit
    }
  } by {
    a_window_covers_a_patch(mask, column, row, side, size, limit)
  }
}

// A square.

proof fn counting_a_line(mask: Mask, left: Int, top: Int, side: Int, y: Int) {
  require mask.has_square(left, top, side), top <= y < top + side
  claim mask.count_between(y * mask.width + left, y * mask.width + left + side) == side

  prove every x in left..left + side { mask.has(y * mask.width + x) } by {
    prove mask.has_point(x, y)
  }
}

proof fn counting_a_square(mask: Mask, left: Int, top: Int, side: Int, rows: Int) {
  require mask.has_square(left, top, side), 0 <= rows <= side
  claim mask.count_in_rows(top, top + rows, left, left + side) == rows * side

  if rows > 0 {
    counting_a_square(mask, left, top, side, rows - 1)
    counting_a_line(mask, left, top, side, top + rows - 1)
  }
}

// Wherever a square the size of a cell is, some patch has all of it.
pub proof fn a_patch_covers_a_square(mask: Mask, left: Int, top: Int, side: Int) {
  require mask.has_square(left, top, side), side >= 1
  claim not no_patch_exceeds(mask, side * side - 1, side)

  (x, y) = (left / side * side, top / side * side)
  (right, bottom) = (min(x + 2 * side, mask.width), min(y + 2 * side, mask.height))
  counting_a_square(mask, left, top, side, side)
  splitting_columns(mask, top, top + side, x, left, left + side)
  splitting_columns(mask, top, top + side, x, left + side, right)
  splitting_rows(mask, y, top, top + side, x, right)
  splitting_rows(mask, y, top + side, bottom, x, right)
  prove count_in_patch(mask, left / side, top / side, side) >= side * side
}
