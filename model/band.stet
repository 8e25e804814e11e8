// What a run of consecutive pixels has learned. A core works on one band at a time.
//
// The blocks are packed end to end in pages. Since they grow and shrink, each frame rewrites them
// all, onto the page that it has just finished reading. That one is still in the cache, so this
// costs about as much as updating them in place, and leaves no gaps.

part proofs/band

import masks
import ./bitset { bit_at }
import ./block { Depth, Row, Step, calm, lanes, max_rows }
import ./mask { Strip }
import ./pixel { Pixel }
import ./stray { Stray, Strays, is_among }

// A band makes one strip of a mask. A stray's position in it has to fit in a u16.
pub const max_pixels = mask.pixels_in_strip

// Pages of 16 KB or more took up to a tenth longer, and smaller ones waste more at their ends.
const rows_in_page = 192

// A block gives up a slot if that leaves it with no more strays than this. With more, the slot is
// the quicker way to store them.
const max_strays = 6

// How far ahead of its use a frame is fetched into the cache, in bytes.
const frame_lookahead = 2048

pub type Band {
  depths: List<Depth>,
  pages: List<Page>,
  strays: Strays,

  // What the plain version has learned from the same frames, including the last block's padding.
  pub readonly plain: ProofOnly<List<Pixel>>,
  pub readonly steady_weight: ProofOnly<u8>,
}
  // Each plain pixel is stored in its own lane, or else that's vacant and the pixel is a stray.
  claim pages_hold(@pages, Contents {
    plain: @plain,
    steady_weight: @steady_weight,
    depths: @depths,
    strays: @strays.positions,
  })
  claim first_block(@pages, @pages.size) == @depths.size
  claim @strays.stand_for(@plain)
  claim @plain.size == @depths.size * lanes, @plain.size <= max_pixels

// Tests compare whole cameras, and code can't compare the fields that are only for proofs.
pub Band is Equal {
  fn equals(self, other: Band) -> Bool {
    @depths == other.depths and @pages == other.pages and @strays == other.strays
  }
}

// Holds the blocks from the previous page's `end` up to its own. Each starts at least max_rows
// before the end of the page, so that it could have been of any depth.
data Page { end: Size, rows: List<Row> }

// How far a frame has got: the next block, its row in the old page, and its row in the new one.
data Cursor { block: Size = 0, read: Size = 0, written: Size = 0 }

// Learns the first frame, which gives every pixel one value, of this weight.
pub fn Band.new(pixels: [u8], weight: u8) -> Band {
  require 0 < pixels.size <= max_pixels
  claim result.has_only_seen(pixels, weight)

  with_padding(pixels, padded => from_blocks(padded, weight))
}

simd fn from_blocks(pixels: [u8], weight: u8) -> Band {
  proved require pixels.size % lanes == 0, 0 < pixels.size <= max_pixels
  claim result.has_only_seen(pixels, weight)

  blocks = pixels.size / lanes
  depths = List.filled(blocks, calm)
  spec contents = Contents {
    plain: pixels.map(seen => pixel.first_seen(seen, weight)),
    steady_weight: weight,
    depths,
    strays: [],
  }

  page_size = min(blocks * max_rows, rows_in_page)
  blocks_in_page = (page_size - max_rows) / 2 + 1
  var pages = List<Page>(), start: Size = 0
  while start < blocks {
    invariant start == first_block(pages, pages.size), start <= blocks, pages_hold(pages, contents)

    end = min(start + blocks_in_page, blocks)
    var rows = blank_rows(page_size)
    for index in 0..end - start {
      rows[2 * index] = block.row_at(pixels, start + index)
      rows[2 * index + 1] = [pixel.first_spread; lanes]
    }

    proof first_page_holds(rows, start, end, pixels, contents)
    pages.push(Page { end, rows })
    start = end
  }

  Band {
    depths,
    pages,
    strays: Strays.new(),
    plain: proof_only(contents.plain),
    steady_weight: proof_only(contents.steady_weight),
  }
}

pub fn Band.blocks(self) -> Size { @depths.size }

// Learns a later frame, and returns the pixels that were unusual.
pub fn Band.learn(edit self, pixels: [u8], step: Step) -> Strip {
  require pixels.size.ceil_div(lanes) == @blocks()
  proved require step.steady_weight == @steady_weight, step.is_steady_usual()
  claim (old self).finds(pixels, step, result), @follows(old self, pixels, step)

  var unusual = List.filled(pixels.size.ceil_div(lanes), u64(0))
  with_padding(pixels, padded => @rewrite(padded, step, edit unusual))
  Strip.new(pixels.size, unusual)
}

// Returns what `learn` would, but stores nothing.
pub fn Band.compare(self, pixels: [u8], step: Step) -> Strip {
  require pixels.size.ceil_div(lanes) == @blocks()
  proved require step.steady_weight == @steady_weight, step.is_steady_usual()
  claim @finds(pixels, step, result)

  var trial = copy self
  trial.learn(pixels, step)
}

// Whether a strip has just the pixels that the plain version finds unusual.
pub spec fn Band.finds(self, pixels: [u8], step: Step, strip: Strip) -> Bool {
  pixels.size <= @plain.size and strip.fits(pixels.size) and every i in 0..max_pixels {
    strip.has(i) == (i < pixels.size and pixel.is_unusual(@plain[i], pixels[i], step.is_learning))
  }
}

pub spec fn Band.has_only_seen(self, pixels: [u8], weight: u8) -> Bool {
  pixels.size <= @plain.size
    and @steady_weight == weight
    and every i, seen in pixels { @plain[i] == pixel.first_seen(seen, weight) }
}

// Whether a band's plain pixels are an earlier one's, after one more frame.
pub spec fn Band.follows(self, earlier: Band, pixels: [u8], step: Step) -> Bool {
  pixels.size <= min(@plain.size, earlier.plain.size)
    and @steady_weight == step.next_steady_weight()
    and every i, seen in pixels { @plain[i] == pixel.learn(earlier.plain[i], seen, step.pace) }
}

// Calls `work` with the pixels, followed by enough black ones to fill the last block.
fn with_padding<R: Owned>(pixels: [u8], work: fn([u8]) -> R) -> R {
  if pixels.size % lanes == 0 { return work(pixels) }

  var padded = List.filled(pixels.size.round_up(lanes), u8(0))
  padded[..pixels.size].copy_from(pixels)
  work(padded)
}

fn Band.rewrite(edit self, pixels: [u8], step: Step, edit unusual: [u64]) {
  require pixels.size == @depths.size * lanes, unusual.size == @depths.size
  proved require step.steady_weight == @steady_weight,
    step.is_steady_usual(),
    every word in unusual { word == 0 }
  claim @plain == pixel.learn_each(old @plain, pixels, step.pace)
  claim @steady_weight == step.next_steady_weight()
  claim every i, seen in pixels {
    bit_at(unusual, i) == pixel.is_unusual(old @plain[i], seen, step.is_learning)
  }

  spec old_pages = @pages
  spec before = Contents {
    plain: @plain,
    steady_weight: @steady_weight,
    depths: @depths,
    strays: @strays.positions,
  }

  // The work is done on locals, since the next band, on another core, shares this one's cache line.
  var unread = @pages.take(), depths = @depths.take(), pages = List<Page>()
  var strays = replace(edit @strays, Strays.new())
  unread.reverse()
  pages.reserve(unread.size + 1)

  var output = blank_rows(unread[0].rows.size), spare: List<Row>? = none, at = Cursor {}
  while unread.pop() is some(page) {
    invariant at.block == first_block(old_pages, old_pages.size - unread.size)
    invariant is_judged_up_to(at.block, before, pixels, step, depths, unusual, strays)
    invariant is_written(
      output,
      first_block(pages, pages.size),
      at,
      before.learned(pixels, step, depths, strays),
    )

    Page { end, rows } = take page
    upcoming = if unread.last() is some(later) { later.rows[0][..] } else { rows[0][..] }
    at.read = 0
    spec first_read = at.block
    prove page_holds(rows, first_read, end, before)
    while at.block < end {
      invariant pages_hold(pages, before.learned(pixels, step, depths, strays))
      invariant is_written(
        output,
        first_block(pages, pages.size),
        at,
        before.learned(pixels, step, depths, strays),
      )

      spec earlier = before.learned(pixels, step, depths, strays)
      if at.written + max_rows > output.size {
        full = replace(edit output, spare.take() else blank_rows(rows.size))
        pages.push(Page { end: at.block, rows: full })
        at.written = 0
      }

      first = at.block
      spec first_written = first_block(pages, pages.size)
      proof stays_written(
        output,
        first_written,
        at,
        earlier,
        before.learned(pixels, step, depths[..end], strays),
      )
      at = learn_blocks(
        rows,
        edit output,
        upcoming,
        edit depths[..end],
        pixels,
        step,
        edit unusual,
        edit strays,
        at,
        proof_only(Pass { before, first_read, first_written }),
      )

      if at.block <= first { panic("there was room for a block") }

      spec now = before.learned(pixels, step, depths, strays)
      proof stays_written(
        output,
        first_written,
        at,
        before.learned(pixels, step, depths[..end], strays),
        now,
      )
      proof pages_still_hold(pages, earlier, now)
    }

    spare = rows
  }

  spec after = before.learned(pixels, step, depths, strays)
  pages.push(Page { end: at.block, rows: output })

  // Strays are learned last, when the frame is in the cache and this frame's have joined them.
  strays.learn(pixels, step, edit unusual)
  if step.is_tidying {
    bring_back(edit strays, edit pages, depths, step.next_steady_weight(), proof_only(after.plain))
  }

  self = Band {
    depths,
    pages,
    strays,
    plain: proof_only(after.plain),
    steady_weight: proof_only(after.steady_weight),
  }
}

// Moves each stray back into its own block, if it would now fit there.
fn bring_back(
  edit strays: Strays,
  edit pages: [Page],
  depths: [Depth],
  steady_weight: u8,
  _plain: ProofOnly<List<Pixel>>,
) {
  spec before = Contents { plain: _plain, steady_weight, depths, strays: old strays.positions }

  proved require pages_hold(pages, before), strays.stand_for(_plain)
  proved require first_block(pages, pages.size) == depths.size,
    _plain.size == depths.size * lanes,
    _plain.size <= max_pixels
  claim pages_hold(pages, Contents { ..before, strays: strays.positions }), strays.stand_for(_plain)
  claim first_block(pages, pages.size) == depths.size

  places = places_of_blocks(pages, depths)
  released = strays.release(depths, steady_weight)
  spec away = released.map(each => each.position) + strays.positions
  proof pages_still_hold(pages, before, Contents { ..before, strays: away })
  for done, each in released {
    // A released stray's lane is still vacant until its turn comes.
    invariant pages_hold(pages, Contents { ..before, strays: away[done..] })

    number = Int(each.position / lanes)
    (page, row) = places[number]
    spec earlier = pages
    put_back(edit pages[page].rows, row, depths[number], each)
    proof putting_back(
      earlier,
      pages,
      page,
      row,
      each,
      Contents { ..before, strays: away[done..] },
      away[done + 1..],
    )
  }
}

inline fn put_back(edit rows: [Row], row: Size, depth: Depth, each: Stray) {
  claim is_put_back(old rows, rows, row, depth, each)

  block.set_pixel(edit rows[row..], depth, each.position % lanes, each.values)
}

// Each block's page, and its first row there.
fn places_of_blocks(pages: [Page], depths: [Depth]) -> List<(u16, u16)> {
  proved require first_block(pages, pages.size) == depths.size
  claim result.size == depths.size
  claim every number, place in result { is_place(pages, depths, number, place.0, place.1) }

  var places = List.filled(depths.size, (u16(0), u16(0))), start: Size = 0
  for number, page in pages {
    invariant start == first_block(pages, number)
    invariant every done, place in places {
      done >= start or is_place(pages, depths, done, place.0, place.1)
    }

    var row: u16 = 0
    for index in start..page.end {
      places[index] = (u16(number), row)
      row += u16(block.row_count(depths[index]))
    }

    start = page.end
  }

  places
}

// Learns blocks until the input ends or the output is full. Meanwhile it fetches the next page,
// which begins with `upcoming`, since the processor can't guess where that is.
simd fn learn_blocks(
  input: [Row],
  edit output: [Row],
  upcoming: [u8],
  edit depths: [Depth],
  pixels: [u8],
  step: Step,
  edit unusual: [u64],
  edit strays: Strays,
  start: Cursor,
  _pass: ProofOnly<Pass>,
) -> Cursor {
  spec before = _pass.before

  require depths.size <= unusual.size, depths.size * lanes <= pixels.size
  proved require before.is_ready_for(pixels, step)
  proved require page_holds(input, _pass.first_read, depths.size, before)
  proved require _pass.first_read <= start.block <= depths.size,
    start.read == rows_between(before.depths, _pass.first_read, start.block)
  proved require is_judged_up_to(start.block, before, pixels, step, depths, unusual, strays)
  proved require is_written(
    output,
    _pass.first_written,
    start,
    before.learned(pixels, step, depths, strays),
  )
  claim start.block <= result.block <= depths.size,
    result.read == rows_between(before.depths, _pass.first_read, result.block)
  claim is_judged_up_to(result.block, before, pixels, step, depths, unusual, strays)
  claim is_written(
    output,
    _pass.first_written,
    result,
    before.learned(pixels, step, depths, strays),
  )
  claim depths[..start.block] == old depths[..start.block],
    includes(strays.positions, old strays.positions)

  var at = start
  while at.block < depths.size and at.written + max_rows <= output.size {
    invariant start.block <= at.block <= depths.size,
      at.read == rows_between(before.depths, _pass.first_read, at.block)

    // The blocks so far have their bits in the mask, and their new values in the output.
    invariant is_judged_up_to(at.block, before, pixels, step, depths, unusual, strays),
      is_written(output, _pass.first_written, at, before.learned(pixels, step, depths, strays))

    spec (earlier_output, earlier_depths, earlier_unusual, earlier_strays) =
      (output, depths, unusual, strays)
    depth = depths[at.block]
    pixels.prefetch(at.block * lanes + frame_lookahead)
    prefetch_block(upcoming, at.read, depth)

    (bits, next_depth) = learn_block(
      input[at.read..at.read + max_rows],
      edit output[at.written..at.written + max_rows],
      at.block,
      depth,
      pixels,
      step,
      edit strays,
      proof_only(before),
    )
    if bits != 0 { unusual[at.block] = bits }
    if next_depth != depth { depths[at.block] = next_depth }

    proof judging_a_block(
      at.block, bits, before.plain, pixels, step, earlier_unusual, unusual,
      earlier_strays.positions, strays.positions,
    )
    proof writing_a_block(
      earlier_output,
      output,
      _pass.first_written,
      at,
      before.learned(pixels, step, earlier_depths, earlier_strays),
      before.learned(pixels, step, depths, strays),
    )

    at.block += 1
    at.read += block.row_count(depth)
    at.written += block.row_count(next_depth)
  }

  at
}

// Learns one block, which then gives up its deepest slot if few enough lanes need it. Returns a bit
// for each lane that was unusual, and the block's new depth.
inline fn learn_block(
  before: [Row],
  edit after: [Row],
  number: Size,
  depth: Depth,
  pixels: [u8],
  step: Step,
  edit strays: Strays,
  _contents: ProofOnly<Contents>,
) -> (u64, Depth) {
  require before.size == max_rows, after.size == max_rows, (number + 1) * lanes <= pixels.size
  proved require _contents.is_ready_for(pixels, step), block_holds(before, depth, number, _contents)
  proved require strays.stand_for(_contents.plain), includes(strays.positions, _contents.strays)
  claim block_holds(after, result.1, number, _contents.learned(pixels, step, [], strays))
  claim strays.stand_for(_contents.plain), includes(strays.positions, old strays.positions)
  claim every lane in 0..lanes {
    is_judged(
      number * lanes + lane,
      has_bit(result.0, lane),
      _contents.plain,
      pixels,
      step,
      strays.positions,
    )
  }

  (bits, next_depth) = block.learn(before, edit after, depth, block.row_at(pixels, number), step)
  proof learning_a_block(
    before, after, depth, next_depth, number, bits, pixels, step, _contents, strays,
  )

  var settled = next_depth
  if next_depth > calm and (next_depth > depth or step.is_tidying) {
    deepest = block.deepest_lanes(after, next_depth, step.next_steady_weight())
    if (deepest | block.vacant_lanes(after)).count_ones() <= max_strays {
      spec (deeper, earlier) = (after, _contents.learned(pixels, step, [], strays))
      if deepest != 0 {
        move_out(
          before,
          edit after,
          number,
          depth,
          next_depth - 1,
          deepest,
          step,
          edit strays,
          proof_only(_contents.plain),
        )
      }

      settled -= 1
      proof giving_up_a_slot(deeper, after, next_depth, number, deepest, earlier, strays.positions)
    }
  }

  (bits, settled)
}

// Makes strays of the chosen lanes of a block, with the values that they had before this frame.
fn move_out(
  before: [Row],
  edit after: [Row],
  number: Size,
  depth: Depth,
  next_depth: Depth,
  chosen: u64,
  step: Step,
  edit strays: Strays,
  _plain: ProofOnly<List<Pixel>>,
) {
  require before.size >= max_rows, after.size >= max_rows
  proved require strays.stand_for(_plain), (number + 1) * lanes <= _plain.size <= max_pixels
  proved require every lane in 0..lanes {
    if has_bit(chosen, lane) {
      block.stands_for(
        block.pixel_at(before, depth, step.steady_weight, lane),
        _plain[number * lanes + lane],
      )
    }
  }

  claim strays.stand_for(_plain), includes(strays.positions, old strays.positions)
  claim every lane in 0..lanes {
    is_moved_if(
      has_bit(chosen, lane),
      old after,
      after,
      next_depth,
      step.next_steady_weight(),
      number,
      lane,
      strays.positions,
    )
  }

  var bits = chosen
  while bits != 0 {
    invariant strays.stand_for(_plain), includes(strays.positions, old strays.positions)
    invariant every lane in 0..lanes { has_bit(chosen, lane) or not has_bit(bits, lane) }
    invariant every lane in 0..lanes {
      is_moved_if(
        has_bit(chosen, lane) and not has_bit(bits, lane),
        old after,
        after,
        next_depth,
        step.next_steady_weight(),
        number,
        lane,
        strays.positions,
      )
    }

    lane = masks.first_set_bit(bits)
    bits = masks.clear_first_set_bit(bits)
    strays.add(u16(number * lanes + lane), block.pixel_at(before, depth, step.steady_weight, lane))
    block.vacate(edit after, next_depth, step.next_steady_weight(), lane)
  }
}

// Fetches as many rows as a block of this depth has. The counts are constant, so no loop is left.
inline fn prefetch_block(page: [u8], row: Size, depth: Depth) {
  for next in 0..2 { page.prefetch((row + next) * lanes) }
  if depth == calm { return }
  for next in 2..6 { page.prefetch((row + next) * lanes) }
  if depth == 2 { return }
  for next in 6..9 { page.prefetch((row + next) * lanes) }
  if depth == 3 { return }
  for next in 9..12 { page.prefetch((row + next) * lanes) }
}

pub fn Band.pixel(self, index: Size, steady_weight: u8) -> Pixel {
  proved require steady_weight == @steady_weight
  claim index < @plain.size and pixel.is_same(result, @plain[index])

  number = index / lanes
  page = @pages.partition_point(each => each.end <= number)
  start = if page == 0 { 0 } else { @pages[page - 1].end }
  row = @depths[start..number].sum(depth => Int(block.row_count(depth)))
  values = block.pixel_at(@pages[page].rows[row..], @depths[number], steady_weight, index % lanes)
  spec contents = Contents {
    plain: @plain,
    steady_weight,
    depths: @depths,
    strays: @strays.positions,
  }

  prove row == rows_between(@depths, start, number)
  prove block_holds(@pages[page].rows[row..row + max_rows], @depths[number], number, contents)
  if values[0].spread == block.vacant_spread { @strays.pixel(u16(index)) } else { values }
}

fn blank_rows(count: Size) -> List<Row> { List.filled(count, [u8(0); lanes]) }
