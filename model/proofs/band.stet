// What it means for a band's pages to hold its plain pixels, and why each edit keeps that true.

part of band

// What the pages should hold, and what it takes to read them.
spec data Contents { plain: List<Pixel>, steady_weight: u8, depths: List<Depth>, strays: List<u16> }

spec fn lane_holds(stored: Pixel, index: Int, contents: Contents) -> Bool {
  0 <= index < contents.plain.size
    and (block.stands_for(stored, contents.plain[index])
      or (block.is_vacant(stored, contents.steady_weight) and is_among(index, contents.strays)))
}

spec fn block_holds(rows: [Row], depth: Depth, number: Int, contents: Contents) -> Bool {
  opaque

  rows.size == max_rows and every lane in 0..lanes {
    lane_holds(
      block.pixel_at(rows, depth, contents.steady_weight, lane),
      number * lanes + lane,
      contents,
    )
  }
}

spec fn page_holds(rows: [Row], start: Int, end: Int, contents: Contents) -> Bool {
  opaque

  0 <= start <= end <= contents.depths.size and every number in start..end {
    holds_at(rows, rows_between(contents.depths, start, number), number, contents)
  }
}

spec fn holds_at(rows: [Row], row: Int, number: Int, contents: Contents) -> Bool {
  0 <= row <= rows.size - max_rows
    and 0 <= number < contents.depths.size
    and block_holds(rows[row..row + max_rows], contents.depths[number], number, contents)
}

spec fn pages_hold(pages: [Page], contents: Contents) -> Bool {
  opaque

  every number, page in pages {
    page_holds(page.rows, first_block(pages, number), page.end, contents)
  }
}

// The block that a page starts with. Past the last page, that's the number of blocks.
spec fn first_block(pages: [Page], page: Int) -> Int {
  if 0 < page <= pages.size { pages[page - 1].end } else { 0 }
}

// How many rows the blocks from `start` up to `end` take.
spec fn rows_between(depths: [Depth], start: Int, end: Int) -> Int {
  claim result >= 0

  if not (0 <= start < end <= depths.size) { return 0 }
  rows_between(depths, start, end - 1) + block.row_count(depths[end - 1])
}

spec fn includes(more: [u16], fewer: [u16]) -> Bool {
  every position in fewer { is_among(position, more) }
}

// Whether the blocks before `end` are read in the same way under both.
spec fn carries_over(earlier: Contents, later: Contents, end: Int) -> Bool {
  earlier.plain == later.plain
    and earlier.steady_weight == later.steady_weight
    and includes(later.strays, earlier.strays)
    and end <= min(earlier.depths.size, later.depths.size)
    and every number in 0..end { earlier.depths[number] == later.depths[number] }
}

proof fn blocks_are_apart(depths: [Depth], start: Int, first: Int, second: Int) {
  require 0 <= start <= first < second <= depths.size
  claim rows_between(depths, start, first) + block.row_count(depths[first])
    <= rows_between(depths, start, second)
}

proof fn same_rows_between(a: [Depth], b: [Depth], start: Int, end: Int) {
  require end <= a.size, end <= b.size, every number in 0..end { a[number] == b[number] }
  claim rows_between(a, start, end) == rows_between(b, start, end)
}

proof fn page_still_holds(
  rows: [Row],
  later_rows: [Row],
  start: Int,
  end: Int,
  earlier: Contents,
  later: Contents,
) {
  require page_holds(rows, start, end, earlier),
    carries_over(earlier, later, end),
    rows.size == later_rows.size
  require every row in 0..min(rows_between(earlier.depths, start, end), rows.size) {
    rows[row] == later_rows[row]
  }

  claim page_holds(later_rows, start, end, later)

  prove every number in start..end {
    holds_at(later_rows, rows_between(later.depths, start, number), number, later)
  }
}

proof fn pages_still_hold(pages: [Page], earlier: Contents, later: Contents) {
  require pages_hold(pages, earlier), carries_over(earlier, later, first_block(pages, pages.size))
  claim pages_hold(pages, later)

  prove every number, page in pages {
    page_holds(page.rows, first_block(pages, number), page.end, later)
  } by {
    page_still_holds(page.rows, page.rows, first_block(pages, number), page.end, earlier, later)
  }
}

// The first frame.

spec fn is_first_block(rows: [Row], row: Int, pixels: [u8], number: Int) -> Bool {
  0 <= row < rows.size - 1 and 0 <= number < pixels.size / lanes and every lane in 0..lanes {
    rows[row][lane] == pixels[number * lanes + lane] and rows[row + 1][lane] == pixel.first_spread
  }
}

proof fn calm_rows_between(depths: [Depth], start: Int, end: Int) {
  require 0 <= start <= end <= depths.size, every depth in depths { depth == calm }
  claim rows_between(depths, start, end) == 2 * (end - start)
}

proof fn first_page_holds(rows: [Row], start: Int, end: Int, pixels: [u8], contents: Contents) {
  require 0 <= start <= end <= contents.depths.size, 2 * (end - start - 1) + max_rows <= rows.size
  require contents.plain == pixels.map(seen => pixel.first_seen(seen, contents.steady_weight))
  require every depth in contents.depths { depth == calm }
  require every number in start..end { is_first_block(rows, 2 * (number - start), pixels, number) }
  claim page_holds(rows, start, end, contents)

  prove every number in start..end {
    holds_at(rows, rows_between(contents.depths, start, number), number, contents)
  } by {
    calm_rows_between(contents.depths, start, number)
  }
}

// A later frame.

// What the old pages hold, and the blocks that the two pages in use start with.
spec data Pass { before: Contents, first_read: Int, first_written: Int }

spec fn Contents.is_ready_for(self, pixels: [u8], step: Step) -> Bool {
  @plain.size == pixels.size
    and @plain.size <= max_pixels
    and @steady_weight == step.steady_weight
    and step.is_steady_usual()
}

// What the new pages should hold, given the depths and the strays so far.
spec fn Contents.learned(
  self,
  pixels: [u8],
  step: Step,
  depths: [Depth],
  strays: Strays,
) -> Contents {
  require @plain.size == pixels.size

  Contents {
    plain: pixel.learn_each(@plain, pixels, step.pace),
    steady_weight: step.next_steady_weight(),
    depths,
    strays: strays.positions,
  }
}

// Whether a pixel's bit is right, or will be once the strays have been learned.
spec fn is_judged(
  index: Int,
  bit: Bool,
  plain: [Pixel],
  pixels: [u8],
  step: Step,
  strays: [u16],
) -> Bool {
  0 <= index < min(plain.size, pixels.size)
    and (bit == pixel.is_unusual(plain[index], pixels[index], step.is_learning)
      or (not bit and is_among(index, strays)))
}

spec fn is_marked_up_to(
  end: Int,
  unusual: [u64],
  plain: [Pixel],
  pixels: [u8],
  step: Step,
  strays: [u16],
) -> Bool {
  opaque

  every i in 0..pixels.size {
    if i < end * lanes {
      is_judged(i, bit_at(unusual, i), plain, pixels, step, strays)
    } else {
      not bit_at(unusual, i)
    }
  }
}

// All that's true apart from the pages, once the blocks before `end` have been learned.
spec fn is_judged_up_to(
  end: Int,
  before: Contents,
  pixels: [u8],
  step: Step,
  depths: [Depth],
  unusual: [u64],
  strays: Strays,
) -> Bool {
  0 <= end
    and depths.size <= before.depths.size
    and (every number in end..depths.size { depths[number] == before.depths[number] })
    and strays.stand_for(before.plain)
    and includes(strays.positions, before.strays)
    and is_marked_up_to(end, unusual, before.plain, pixels, step, strays.positions)
}

spec fn is_written(rows: [Row], start: Int, at: Cursor, contents: Contents) -> Bool {
  0 <= start <= at.block
    and page_holds(rows, start, at.block, contents)
    and at.written == rows_between(contents.depths, start, at.block)
}

proof fn stays_written(rows: [Row], start: Int, at: Cursor, earlier: Contents, later: Contents) {
  require is_written(rows, start, at, earlier), carries_over(earlier, later, at.block)
  claim is_written(rows, start, at, later)

  page_still_holds(rows, rows, start, at.block, earlier, later)
}

proof fn writing_a_block(
  rows: [Row],
  later_rows: [Row],
  start: Int,
  at: Cursor,
  earlier: Contents,
  later: Contents,
) {
  require is_written(rows, start, at, earlier), carries_over(earlier, later, at.block)
  require rows.size == later_rows.size,
    at.written + max_rows <= rows.size,
    at.block < later.depths.size
  require every row in 0..at.written { rows[row] == later_rows[row] }
  require block_holds(
    later_rows[at.written..at.written + max_rows],
    later.depths[at.block],
    at.block,
    Contents { ..later, depths: [] },
  )
  claim page_holds(later_rows, start, at.block + 1, later)
  claim rows_between(later.depths, start, at.block + 1)
    == at.written + block.row_count(later.depths[at.block])

  page_still_holds(rows, later_rows, start, at.block, earlier, later)
  same_rows_between(earlier.depths, later.depths, start, at.block)
}

proof fn judging_a_block(
  number: Int,
  bits: u64,
  plain: [Pixel],
  pixels: [u8],
  step: Step,
  unusual: [u64],
  later_unusual: [u64],
  strays: [u16],
  later_strays: [u16],
) {
  require is_marked_up_to(number, unusual, plain, pixels, step, strays),
    includes(later_strays, strays)
  require 0 <= number < unusual.size
  require later_unusual == if bits == 0 { unusual } else { unusual.with_item_at(number, bits) }
  require every lane in 0..lanes {
    is_judged(number * lanes + lane, has_bit(bits, lane), plain, pixels, step, later_strays)
  }

  claim is_marked_up_to(number + 1, later_unusual, plain, pixels, step, later_strays)
}

proof fn learning_a_block(
  before: [Row],
  after: [Row],
  depth: Depth,
  next_depth: Depth,
  number: Size,
  bits: u64,
  pixels: [u8],
  step: Step,
  contents: Contents,
  strays: Strays,
) {
  spec next_weight = step.next_steady_weight()

  require before.size == max_rows, after.size == max_rows, (number + 1) * lanes <= pixels.size
  require contents.is_ready_for(pixels, step), block_holds(before, depth, number, contents)
  require includes(strays.positions, contents.strays)
  require every lane in 0..lanes {
    block.is_plain_step(
      block.pixel_at(before, depth, step.steady_weight, lane),
      block.pixel_at(after, next_depth, next_weight, lane),
      pixels[number * lanes + lane],
      step,
      has_bit(bits, lane),
    )
  }

  claim block_holds(after, next_depth, number, contents.learned(pixels, step, [], strays))
  claim every lane in 0..lanes {
    is_judged(
      number * lanes + lane,
      has_bit(bits, lane),
      contents.plain,
      pixels,
      step,
      strays.positions,
    )
  }

  claim every lane in 0..lanes {
    block.is_vacant(block.pixel_at(after, next_depth, next_weight, lane), next_weight)
      or block.stands_for(
        block.pixel_at(before, depth, step.steady_weight, lane),
        contents.plain[number * lanes + lane],
      )
  }
}

// Whether a lane has become a stray, if it was chosen, and otherwise is as it was.
spec fn is_moved_if(
  is_chosen: Bool,
  rows: [Row],
  later_rows: [Row],
  depth: Depth,
  steady_weight: u8,
  number: Int,
  lane: block.Lane,
  strays: [u16],
) -> Bool {
  require rows.size >= max_rows, later_rows.size >= max_rows

  stored = block.pixel_at(later_rows, depth, steady_weight, lane)
  if is_chosen {
    block.is_vacant(stored, steady_weight) and is_among(number * lanes + lane, strays)
  } else {
    stored == block.pixel_at(rows, depth, steady_weight, lane)
  }
}

proof fn giving_up_a_slot(
  rows: [Row],
  later_rows: [Row],
  depth: Depth,
  number: Int,
  moved: u64,
  contents: Contents,
  strays: [u16],
) {
  require block_holds(rows, depth, number, contents),
    depth > calm,
    includes(strays, contents.strays)
  require rows.size == max_rows, later_rows.size == max_rows
  require every lane in 0..lanes {
    has_bit(moved, lane)
      or block.fits(
        block.pixel_at(rows, depth, contents.steady_weight, lane),
        depth - 1,
        contents.steady_weight,
      )
  }

  require every lane in 0..lanes {
    is_moved_if(
      has_bit(moved, lane),
      rows,
      later_rows,
      depth - 1,
      contents.steady_weight,
      number,
      lane,
      strays,
    )
  }

  claim block_holds(later_rows, depth - 1, number, Contents { ..contents, strays })
}

// Bringing strays back.

spec fn is_place(pages: [Page], depths: [Depth], number: Int, page: Int, row: Int) -> Bool {
  0 <= page < pages.size
    and first_block(pages, page) <= number < pages[page].end
    and row == rows_between(depths, first_block(pages, page), number)
}

// Whether a stray has been stored in the block that starts at `row`, and nothing else has changed.
spec fn is_put_back(rows: [Row], later_rows: [Row], row: Int, depth: Depth, each: Stray) -> Bool {
  lane = each.position % lanes
  rows.size == later_rows.size
    and 0 <= row <= rows.size - max_rows
    and (every steady_weight: u8 {
      if block.fits(each.values, depth, steady_weight) {
        block.is_copy(
          block.pixel_at(later_rows[row..row + max_rows], depth, steady_weight, lane),
          each.values,
        )
      }
    })
    and (every other in 0..rows.size {
      row <= other < row + block.row_count(depth) or later_rows[other] == rows[other]
    })
    and every other in 0..rows.size {
      every other_lane in 0..lanes {
        other_lane == lane or later_rows[other][other_lane] == rows[other][other_lane]
      }
    }
}

proof fn putting_back_in_page(
  rows: [Row],
  later_rows: [Row],
  start: Int,
  end: Int,
  each: Stray,
  contents: Contents,
  others: [u16],
) {
  spec home = each.position / lanes
  spec later = Contents { ..contents, strays: others }

  require each.fits(contents.depths, contents.steady_weight), each.stands_for(contents.plain)
  require contents.strays == [each.position] + others, page_holds(rows, start, end, contents)
  require if start <= home < end {
    is_put_back(
      rows,
      later_rows,
      rows_between(contents.depths, start, home),
      contents.depths[home],
      each,
    )
  } else {
    later_rows == rows
  }

  claim page_holds(later_rows, start, end, later)

  prove every number in start..end {
    holds_at(later_rows, rows_between(contents.depths, start, number), number, later)
  } by {
    if number != home and start <= home < end {
      blocks_are_apart(contents.depths, start, min(number, home), max(number, home))
    }
  }
}

proof fn putting_back(
  pages: [Page],
  later_pages: [Page],
  page: Int,
  row: Int,
  each: Stray,
  contents: Contents,
  others: [u16],
) {
  spec later = Contents { ..contents, strays: others }

  require each.fits(contents.depths, contents.steady_weight), each.stands_for(contents.plain)
  require contents.strays == [each.position] + others, pages_hold(pages, contents)
  require is_place(pages, contents.depths, each.position / lanes, page, row),
    later_pages.size == pages.size
  require is_put_back(
    pages[page].rows,
    later_pages[page].rows,
    row,
    contents.depths[each.position / lanes],
    each,
  )
  require every k in 0..pages.size {
    later_pages[k].end == pages[k].end and (k == page or later_pages[k].rows == pages[k].rows)
  }

  claim pages_hold(later_pages, later)

  prove every k in 0..pages.size {
    page_holds(later_pages[k].rows, first_block(later_pages, k), later_pages[k].end, later)
  } by {
    putting_back_in_page(
      pages[k].rows,
      later_pages[k].rows,
      first_block(pages, k),
      pages[k].end,
      each,
      contents,
      others,
    )
  }
}
