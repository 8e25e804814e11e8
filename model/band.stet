// What a run of consecutive pixels has learned. A core works on one band at a time.
//
// The blocks are packed end to end in pages. Since they grow and shrink, each frame rewrites them
// all, onto the page that it has just finished reading. That one is still in the cache, so this
// costs about as much as updating them in place, and leaves no gaps.

import masks
import ./block { Depth, Row, Step, calm, lanes, max_rows }
import ./mask { Strip }
import ./pixel { Pixel }
import ./stray { Stray, Strays }

// A band makes one strip of a mask. A stray's position in it has to fit in a u16.
pub const max_pixels = mask.pixels_in_strip

// Pages of 16 KB or more took up to a tenth longer, and smaller ones waste more at their ends.
const rows_in_page = 192

// A block gives up a slot if that leaves it with no more strays than this. With more, the slot is
// the quicker way to store them.
const max_strays = 6

// How far ahead of its use a frame is fetched into the cache, in bytes.
const frame_lookahead = 2048

pub type Band { depths: List<Depth>, pages: List<Page>, strays: Strays }

// Holds the blocks from the previous page's `end` up to its own. Each starts at least max_rows
// before the end of the page, so that it could have been of any depth.
data Page { end: Size, rows: List<Row> }

// How far a frame has got: the next block, its row in the old page, and its row in the new one.
data Cursor { block: Size = 0, read: Size = 0, written: Size = 0 }

// Learns the first frame, which gives every pixel one value.
pub fn Band.new(pixels: [u8]) -> Band {
  require 0 < pixels.size <= max_pixels

  with_padding(pixels, padded => from_blocks(padded))
}

simd fn from_blocks(pixels: [u8]) -> Band {
  blocks = pixels.size / lanes
  page_size = min(blocks * max_rows, rows_in_page)
  blocks_in_page = (page_size - max_rows) / 2 + 1
  var pages = List<Page>()
  for start in 0..blocks by blocks_in_page {
    var page = Page { end: min(start + blocks_in_page, blocks), rows: blank_rows(page_size) }
    for index in 0..page.end - start {
      page.rows[2 * index] = block.row_at(pixels, start + index)
      page.rows[2 * index + 1] = [pixel.first_spread; lanes]
    }

    pages.push(page)
  }

  Band { depths: List.filled(blocks, calm), pages, strays: Strays.new() }
}

pub fn Band.blocks(self) -> Size { @depths.size }

// Learns a later frame, and returns the pixels that were unusual.
pub fn Band.learn(edit self, pixels: [u8], step: Step) -> Strip {
  require pixels.size.ceil_div(lanes) == @blocks()

  var unusual = List.filled(pixels.size.ceil_div(lanes), u64(0))
  with_padding(pixels, padded => @rewrite(padded, step, edit unusual))
  Strip.new(pixels.size, unusual)
}

// Returns what `learn` would, but stores nothing.
pub fn Band.compare(self, pixels: [u8], step: Step) -> Strip {
  require pixels.size.ceil_div(lanes) == @blocks()

  var trial = copy self
  trial.learn(pixels, step)
}

// Calls `work` with the pixels, followed by enough black ones to fill the last block.
fn with_padding<R: Owned>(pixels: [u8], work: fn([u8]) -> R) -> R {
  if pixels.size % lanes == 0 { return work(pixels) }

  var padded = List.filled(pixels.size.round_up(lanes), u8(0))
  padded[..pixels.size].copy_from(pixels)
  work(padded)
}

// `unusual` has to start as zeros.
fn Band.rewrite(edit self, pixels: [u8], step: Step, edit unusual: [u64]) {
  require pixels.size == @depths.size * lanes, unusual.size == @depths.size

  // The work is done on locals, since the next band, on another core, shares this one's cache line.
  var unread = @pages.take(), depths = @depths.take(), pages = List<Page>()
  var strays = replace(edit @strays, Strays.new())
  unread.reverse()
  pages.reserve(unread.size + 1)

  var output = blank_rows(unread[0].rows.size), spare: List<Row>? = none, at = Cursor {}
  while unread.pop() is some(page) {
    Page { end, rows } = take page
    upcoming = if unread.last() is some(later) { later.rows[0][..] } else { rows[0][..] }
    at.read = 0
    while at.block < end {
      if at.written + max_rows > output.size {
        full = replace(edit output, spare.take() else blank_rows(rows.size))
        pages.push(Page { end: at.block, rows: full })
        at.written = 0
      }

      first = at.block
      at = learn_blocks(
        rows,
        edit output,
        upcoming,
        edit depths[..end],
        pixels,
        step,
        edit unusual,
        edit strays,
        at,
      )

      if at.block <= first { panic("there was room for a block") }
    }

    spare = rows
  }

  pages.push(Page { end: at.block, rows: output })

  // Strays are learned last, when the frame is in the cache and this frame's have joined them.
  strays.learn(pixels, step, edit unusual)
  if step.is_tidying {
    bring_back(edit strays, edit pages, depths, step.next_steady_weight())
  }

  self = Band { depths, pages, strays }
}

// Moves each stray back into its own block, if it would now fit there.
fn bring_back(edit strays: Strays, edit pages: [Page], depths: [Depth], steady_weight: u8) {
  var places = List.filled(depths.size, (u16(0), u16(0))), start: Size = 0
  for number, page in pages {
    var row: u16 = 0
    for index in start..page.end {
      places[index] = (u16(number), row)
      row += u16(block.row_count(depths[index]))
    }

    start = page.end
  }

  for Stray { position, values } in strays.release(depths, steady_weight) {
    (page, row) = places[position / lanes]
    block.set_pixel(
      edit pages[page].rows[row..],
      depths[position / lanes],
      position % lanes,
      values,
    )
  }
}

// Learns blocks until the input ends or the output is full. Meanwhile it fetches the next page,
// which begins with `upcoming`, since the processor can't guess where that is.
simd fn learn_blocks(
  input: [Row],
  edit output: [Row],
  upcoming: [u8],
  edit depths: [Depth],
  pixels: [u8],
  step: Step,
  edit unusual: [u64],
  edit strays: Strays,
  start: Cursor,
) -> Cursor {
  require depths.size <= unusual.size, depths.size * lanes <= pixels.size

  var at = start
  while at.block < depths.size and at.written + max_rows <= output.size {
    depth = depths[at.block]
    pixels.prefetch(at.block * lanes + frame_lookahead)
    prefetch_block(upcoming, at.read, depth)

    edit after = output[at.written..at.written + max_rows]
    before = input[at.read..at.read + max_rows]
    (bits, next_depth) =
      block.learn(before, edit after, depth, block.row_at(pixels, at.block), step)
    if bits != 0 { unusual[at.block] = bits }

    // The deepest slot is given up if few enough lanes need it.
    var settled = next_depth
    if next_depth > calm and (next_depth > depth or step.is_tidying) {
      deepest = block.deepest_lanes(after, next_depth, step.next_steady_weight())
      if (deepest | block.vacant_lanes(after)).count_ones() <= max_strays {
        if deepest != 0 {
          move_out(before, edit after, at.block, depth, next_depth - 1, deepest, step, edit strays)
        }

        settled -= 1
      }
    }

    if settled != depth { depths[at.block] = settled }

    at.block += 1
    at.read += block.row_count(depth)
    at.written += block.row_count(settled)
  }

  at
}

// Makes strays of the chosen lanes of a block, with the values that they had before this frame.
fn move_out(
  before: [Row],
  edit after: [Row],
  number: Size,
  depth: Depth,
  next_depth: Depth,
  chosen: u64,
  step: Step,
  edit strays: Strays,
) {
  require before.size >= max_rows, after.size >= max_rows

  var bits = chosen
  while bits != 0 {
    lane = masks.first_set_bit(bits)
    bits = masks.clear_first_set_bit(bits)
    strays.add(u16(number * lanes + lane), block.pixel_at(before, depth, step.steady_weight, lane))
    block.vacate(edit after, next_depth, step.next_steady_weight(), lane)
  }
}

// Fetches as many rows as a block of this depth has. The counts are constant, so no loop is left.
inline fn prefetch_block(page: [u8], row: Size, depth: Depth) {
  for next in 0..2 { page.prefetch((row + next) * lanes) }
  if depth == calm { return }
  for next in 2..6 { page.prefetch((row + next) * lanes) }
  if depth == 2 { return }
  for next in 6..9 { page.prefetch((row + next) * lanes) }
  if depth == 3 { return }
  for next in 9..12 { page.prefetch((row + next) * lanes) }
}

pub fn Band.pixel(self, index: Size, steady_weight: u8) -> Pixel {
  number = index / lanes
  page = @pages.partition_point(each => each.end <= number)
  start = if page == 0 { 0 } else { @pages[page - 1].end }
  row = @depths[start..number].sum(depth => Int(block.row_count(depth)))
  values = block.pixel_at(@pages[page].rows[row..], @depths[number], steady_weight, index % lanes)
  if values[0].spread == block.vacant_spread { @strays.pixel(u16(index)) } else { values }
}

fn blank_rows(count: Size) -> List<Row> { List.filled(count, [u8(0); lanes]) }
