// The vector version of pixel.stet, for a block of 64 consecutive pixels. Each field of each slot
// is a row of bytes, which is one vector with AVX-512, or two with AVX2.
//
// Memory is slower than the arithmetic, so a block only stores the slots that it uses. Slot n has
// its brightness in row 3n, its spread in row 3n + 1 and its weight in row 3n + 2.

part proofs/block

import masks
import ./pixel { Pace, Pixel, TypicalValue, slots }

pub const lanes = 64
pub const max_rows = 3 * slots

pub type Lane = Int where 0 <= it < lanes
pub type Row = [u8; lanes]

// How many slots a block stores. The others are empty in every lane.
pub type Depth = u8 where 1 <= it <= slots

// In a calm block, each pixel has one value, of the steady weight, so no weights are stored.
pub const calm: Depth = 1

// A lane whose pixel is kept elsewhere is vacant. It has one value, of the steady weight and this
// spread, so it matches every brightness, and is never unusual or in need of another slot.
pub const vacant_spread = 255

// How one frame is learned. The steady weight is what a value would have had before this frame, if
// it had been the best match in every earlier one. Only a tidying frame looks for blocks to shrink.
pub data Step { pace: Pace, steady_weight: u8, is_tidying: Bool, is_learning: Bool = false }

// Calm blocks and vacant lanes rely on a first value of the steady weight being background.
pub spec fn Step.is_steady_usual(self) -> Bool {
  @steady_weight >= if @is_learning { 1 } else { pixel.background_weight }
}

pub inline fn Step.next_steady_weight(self) -> u8 { @steady_weight.saturating_add(@pace.gain) }

pub inline fn row_count(depth: Depth) -> Size {
  if depth == calm { 2 } else { 3 * depth }
}

// The pixels of the block with this number.
pub inline fn row_at(pixels: [u8], number: Size) -> Row {
  require (number + 1) * lanes <= pixels.size
  claim every lane in 0..lanes { result[lane] == pixels[number * lanes + lane] }

  var row: Row = [0; lanes]
  for lane in 0..lanes { row[lane] = pixels[number * lanes + lane] }
  row
}

// A lane's values. An empty slot's brightness and spread mean nothing.
pub inline fn pixel_at(rows: [Row], depth: Depth, steady_weight: u8, lane: Lane) -> Pixel {
  require rows.size >= max_rows

  first = value_at(rows, 0, lane)
  [
    if depth == calm { TypicalValue { ..first, weight: steady_weight } } else { first },
    if depth > 1 { value_at(rows, 1, lane) } else { TypicalValue {} },
    if depth > 2 { value_at(rows, 2, lane) } else { TypicalValue {} },
    if depth > 3 { value_at(rows, 3, lane) } else { TypicalValue {} },
  ]
}

// Stores as much of a pixel as a block of this depth holds.
pub inline fn set_pixel(edit rows: [Row], depth: Depth, lane: Lane, values: Pixel) {
  require rows.size >= max_rows
  claim every steady_weight: u8 {
    if fits(values, depth, steady_weight) {
      is_copy(pixel_at(rows, depth, steady_weight, lane), values)
    }
  }

  claim if depth == slots { pixel_at(rows, slots, 0, lane) == values }
  claim every row in 0..rows.size {
    every other in 0..lanes {
      (row < row_count(depth) and other == lane) or rows[row][other] == old rows[row][other]
    }
  }

  (rows[0][lane], rows[1][lane]) = (values[0].brightness, values[0].spread)
  if depth == calm { return }
  rows[2][lane] = values[0].weight
  store(edit rows, 1, lane, values[1])
  if depth > 2 { store(edit rows, 2, lane, values[2]) }
  if depth > 3 { store(edit rows, 3, lane, values[3]) }
}

pub inline fn vacate(edit rows: [Row], depth: Depth, steady_weight: u8, lane: Lane) {
  (anything, empty) =
    (TypicalValue { spread: vacant_spread, weight: steady_weight }, TypicalValue {})
  set_pixel(edit rows, depth, lane, [anything, empty, empty, empty])
}

pub inline fn vacant_lanes(rows: [Row]) -> u64 {
  require rows.size >= max_rows

  masks.bitmask_x64(lane => rows[1][lane] == vacant_spread)
}

// For each lane of a block with every slot, the least depth that would hold it.
pub inline fn needed_depths(rows: [Row; max_rows], steady_weight: u8) -> Row {
  claim every lane in 0..lanes {
    fits(pixel_at(rows, slots, 0, lane), result[lane], steady_weight)
  }

  var needed: Row = [0; lanes]
  for lane in 0..lanes {
    [a, b, c, d] = pixel_at(rows, slots, 0, lane)
    shallow: u8 = if (a.weight == steady_weight) & (b.weight == 0) { calm } else { 2 }
    needed[lane] = if d.weight != 0 { 4 } else if c.weight != 0 { 3 } else { shallow }
  }

  needed
}

// A bit for each lane that wouldn't fit in a shallower block.
pub inline fn deepest_lanes(rows: [Row], depth: Depth, steady_weight: u8) -> u64 {
  require rows.size >= max_rows, depth > calm
  claim every lane in 0..lanes {
    has_bit(result, lane)
      == not fits(pixel_at(rows, depth, steady_weight, lane), depth - 1, steady_weight)
  }

  occupied = masks.bitmask_x64(lane => rows[3 * Int(depth) - 1][lane] != 0)
  if depth > 2 { return occupied }
  occupied | masks.bitmask_x64(lane => rows[2][lane] != steady_weight)
}

// Compares 64 pixels with a block, and writes the updated block to `after`. Returns a bit for each
// pixel that was unusual, and the block's new depth.
pub inline fn learn(
  before: [Row],
  edit after: [Row],
  depth: Depth,
  seen: Row,
  step: Step,
) -> (u64, Depth) {
  require before.size >= max_rows, after.size >= max_rows
  claim result.1 >= depth
  claim if step.is_steady_usual() {
    every lane in 0..lanes {
      is_plain_step(
        pixel_at(before, depth, step.steady_weight, lane),
        pixel_at(after, result.1, step.next_steady_weight(), lane),
        seen[lane],
        step,
        has_bit(result.0, lane),
      )
    }
  }

  if depth == calm { return learn_calm(before, edit after, seen, step) }

  heaviest_match = match depth {
    2 => reinforce<2>(before, edit after, seen, step.pace)
    3 => reinforce<3>(before, edit after, seen, step.pace)
    else => reinforce<4>(before, edit after, seen, step.pace)
  }

  var unusual = masks.bitmask_x64(lane => heaviest_match[lane] < pixel.background_weight)
  if unusual == 0 { return (0, depth) }
  if step.is_learning {
    unusual &= masks.bitmask_x64(
      lane => matching_weight(value_at(before, 0, lane), seen[lane]) == 0
    )
  }

  if masks.bitmask_x64(lane => heaviest_match[lane] == 0) == 0 { return (unusual, depth) }
  (unusual, replace_stalest(before, edit after, depth, seen, step.pace, heaviest_match))
}

// Whether a lane was judged and updated just as the plain version would, or else stayed vacant.
pub spec fn is_plain_step(
  before: Pixel,
  after: Pixel,
  seen: u8,
  step: Step,
  is_unusual: Bool,
) -> Bool {
  is_unusual == pixel.is_unusual(before, seen, step.is_learning)
    and follows(before, after, seen, step.pace)
}

// Whether a real pixel took the plain version's step, and a vacant lane only gained weight.
pub spec fn follows(before: Pixel, after: Pixel, seen: u8, pace: Pace) -> Bool {
  opaque

  (if is_real(before) { stands_for(after, pixel.learn(before, seen, pace)) })
    and (if is_vacant(before, before[0].weight) and before[0].weight > 0 {
      is_vacant(after, before[0].weight.saturating_add(pace.gain))
    })
}

// No real value is as wide as a vacant lane's, so the two can't be confused.
spec fn is_real(values: Pixel) -> Bool {
  [a, b, c, d] = values
  max(max(a.spread, b.spread), max(c.spread, d.spread)) < vacant_spread
}

pub spec fn stands_for(stored: Pixel, plain: Pixel) -> Bool {
  is_real(stored) and pixel.is_same(stored, plain)
}

// Whether a block of this depth can store all of a pixel's values.
pub spec fn fits(values: Pixel, depth: Int, steady_weight: u8) -> Bool {
  [a, b, c, d] = values
  (depth > 3 or d.weight == 0)
    and (depth > 2 or c.weight == 0)
    and (depth > calm or (b.weight == 0 and a.weight == steady_weight))
}

// The first slot has to be exact even if it's empty, since its spread says whether a lane is
// vacant.
pub spec fn is_copy(stored: Pixel, values: Pixel) -> Bool {
  stored[0] == values[0]
    and pixel.is_same(stored, values)
    and (is_real(stored) or not is_real(values))
}

pub spec fn is_vacant(stored: Pixel, steady_weight: u8) -> Bool {
  [a, b, c, d] = stored
  a.spread == vacant_spread
    and a.weight == steady_weight
    and b.weight == 0
    and c.weight == 0
    and d.weight == 0
}

inline fn learn_calm(before: [Row], edit after: [Row], seen: Row, step: Step) -> (u64, Depth) {
  proved require before.size >= max_rows, after.size >= max_rows
  claim if step.is_steady_usual() {
    every lane in 0..lanes {
      is_plain_step(
        pixel_at(before, calm, step.steady_weight, lane),
        pixel_at(after, result.1, step.next_steady_weight(), lane),
        seen[lane],
        step,
        has_bit(result.0, lane),
      )
    }
  }

  for lane in 0..lanes {
    invariant every done in 0..lane { has_moved(before, after, seen, done) }

    (after[0][lane], after[1][lane]) = moved(before[0][lane], before[1][lane], seen[lane])
  }

  unusual = masks.bitmask_x64(lane => distance(seen[lane], before[0][lane]) > before[1][lane])
  if unusual == 0 { return (0, calm) }

  for lane in 0..lanes {
    invariant every later in lane..lanes { has_moved(before, after, seen, later) }
    invariant every done in 0..lane {
      step.steady_weight == 0
        or follows(
          pixel_at(before, calm, step.steady_weight, done),
          pixel_at(after, 2, 0, done),
          seen[done],
          step.pace,
        )
    }

    is_match = distance(seen[lane], before[0][lane]) <= before[1][lane]
    missed = TypicalValue { ..value_at(before, 0, lane), weight: step.steady_weight }
    matched = TypicalValue { ..value_at(after, 0, lane), weight: step.next_steady_weight() }
    store(edit after, 0, lane, either(is_match, matched, faded(missed, step.pace)))
    store(
      edit after,
      1,
      lane,
      first_sighting(seen[lane], if is_match { 0 } else { step.pace.gain }),
    )
  }

  (unusual, 2)
}

// Updates each lane's best match, and fades its other values. Returns the weight that each lane's
// heaviest match had, which may not be the value that got the sighting. A lane with no match gets
// 0, and what's written for it is left to replace_stalest to mend.
inline fn reinforce<depth>(before: [Row], edit after: [Row], seen: Row, pace: Pace) -> Row {
  proved require before.size >= max_rows, after.size >= max_rows
  claim every lane in 0..lanes {
    is_reinforced(
      pixel_at(before, u8(depth), 0, lane),
      pixel_at(after, u8(depth), 0, lane),
      seen[lane],
      pace,
      result[lane],
    )
  }

  var heaviest_match: Row = [0; lanes]
  for lane in 0..lanes {
    invariant every done in 0..lane {
      is_reinforced(
        pixel_at(before, u8(depth), 0, done),
        pixel_at(after, u8(depth), 0, done),
        seen[done],
        pace,
        heaviest_match[done],
      )
    }

    [a, b, c, d] = pixel_at(before, u8(depth), 0, lane)
    var best = Best { value: a, gap: gap(a, seen[lane]), heaviest: matching_weight(a, seen[lane]) }
    b_lost = challenge(edit best, b, seen[lane])
    c_lost = if depth > 2 { challenge(edit best, c, seen[lane]) } else { true }
    d_lost = if depth > 3 { challenge(edit best, d, seen[lane]) } else { true }

    (brightness, spread) = moved(best.value.brightness, best.value.spread, seen[lane])
    next = TypicalValue { brightness, spread, weight: best.value.weight.saturating_add(pace.gain) }
    store(edit after, 0, lane, either(b_lost & (c_lost & d_lost), next, faded(a, pace)))
    store(edit after, 1, lane, either((not b_lost) & (c_lost & d_lost), next, faded(b, pace)))
    if depth > 2 {
      store(edit after, 2, lane, either((not c_lost) & d_lost, next, faded(c, pace)))
    }

    if depth > 3 {
      store(edit after, 3, lane, either(not d_lost, next, faded(d, pace)))
    }

    heaviest_match[lane] = best.heaviest
  }

  heaviest_match
}

// Rewrites the lanes that had no match, and returns the depth that the block now needs. It's one
// piece of code for every depth, since a copy beside each `reinforce` makes AVX2 spill registers.
inline fn replace_stalest(
  before: [Row],
  edit after: [Row],
  depth: Depth,
  seen: Row,
  pace: Pace,
  heaviest_match: Row,
) -> Depth {
  proved require before.size >= max_rows, after.size >= max_rows, depth > calm
  claim result >= depth
  claim every lane in 0..lanes {
    is_mended(
      pixel_at(before, depth, 0, lane),
      pixel_at(old after, depth, 0, lane),
      pixel_at(after, result, 0, lane),
      seen[lane],
      pace,
      heaviest_match[lane],
    )
  }

  var (stalest, lightest) = stalest_slots(before, depth)
  spec first_lightest = stalest
  var next_depth = depth
  if depth < slots
      and masks.bitmask_x64(lane => (heaviest_match[lane] == 0) & (lightest[lane] != 0)) != 0 {
    next_depth = depth + 1
    for lane in 0..lanes {
      invariant every row in 0..3 * Int(depth) { after[row] == old after[row] }
      invariant every done in 0..lane {
        is_new = heaviest_match[done] == 0 and lightest[done] != 0
        stalest[done] == (if is_new { slots } else { first_lightest[done] })
          and value_at(after, depth, done)
            == first_sighting(seen[done], if is_new { pace.gain } else { 0 })
      }

      needs_slot = (heaviest_match[lane] == 0) & (lightest[lane] != 0)
      stalest[lane] = if needs_slot { slots } else { stalest[lane] }
      store(
        edit after,
        depth,
        lane,
        first_sighting(seen[lane], if needs_slot { pace.gain } else { 0 }),
      )
    }
  }

  mend(before, edit after, depth, seen, pace, heaviest_match, stalest)
  prove every lane in 0..lanes {
    is_mended(
      pixel_at(before, depth, 0, lane),
      pixel_at(old after, depth, 0, lane),
      pixel_at(after, next_depth, 0, lane),
      seen[lane],
      pace,
      heaviest_match[lane],
    )
  } by {
    replacing_is_plain(
      pixel_at(before, depth, 0, lane),
      pixel_at(old after, depth, 0, lane),
      pixel_at(after, next_depth, 0, lane),
      seen[lane],
      pace,
      heaviest_match[lane],
      if stalest[lane] == slots { depth } else { stalest[lane] },
    )
  }

  next_depth
}

// For each lane, the first of the lightest slots that the block stores, and its weight.
inline fn stalest_slots(rows: [Row], depth: Depth) -> (Row, Row) {
  proved require rows.size >= max_rows
  claim every lane in 0..lanes {
    is_stalest(pixel_at(rows, slots, 0, lane), depth, result.0[lane], result.1[lane])
  }

  var lightest = rows[2], stalest: Row = [0; lanes]
  for slot in 1..Int(depth) {
    for lane in 0..lanes {
      weight = min(rows[3 * slot + 2][lane], lightest[lane])
      stalest[lane] = if weight == lightest[lane] { stalest[lane] } else { u8(slot) }
      lightest[lane] = weight
    }
  }

  (stalest, lightest)
}

// In each lane that had no match, puts what's seen in the chosen slot, and fades the others.
inline fn mend(
  before: [Row],
  edit after: [Row],
  depth: Depth,
  seen: Row,
  pace: Pace,
  heaviest_match: Row,
  chosen: Row,
) {
  proved require before.size >= max_rows, after.size >= max_rows
  claim every row in 3 * Int(depth)..max_rows { after[row] == old after[row] }
  claim every slot in 0..Int(depth) {
    every lane in 0..lanes {
      value_at(after, slot, lane)
        == if heaviest_match[lane] == 0 {
          replaced(value_at(before, slot, lane), chosen[lane] == slot, seen[lane], pace)
        } else {
          value_at(old after, slot, lane)
        }
    }
  }

  for slot in 0..Int(depth) {
    invariant every row in 3 * slot..max_rows { after[row] == old after[row] }

    spec start = after
    for lane in 0..lanes {
      invariant every row in 0..max_rows {
        3 * slot <= row < 3 * slot + 3 or after[row] == start[row]
      }

      invariant every other in 0..lanes {
        value_at(after, slot, other)
          == if other < lane and heaviest_match[other] == 0 {
            replaced(value_at(before, slot, other), chosen[other] == slot, seen[other], pace)
          } else {
            value_at(start, slot, other)
          }
      }

      kept = faded(value_at(before, slot, lane), pace)
      mended = either(chosen[lane] == u8(slot), first_sighting(seen[lane], pace.gain), kept)
      store(
        edit after,
        slot,
        lane,
        either(heaviest_match[lane] == 0, mended, value_at(after, slot, lane)),
      )
    }
  }
}

// The loops over lanes become vector instructions, and each `if` inside them becomes a blend. From
// here down, everything has to stay in bytes and free of branches, or they won't be vectorized.

inline fn value_at(rows: [Row], slot: Int, lane: Lane) -> TypicalValue {
  TypicalValue {
    brightness: rows[3 * slot][lane],
    spread: rows[3 * slot + 1][lane],
    weight: rows[3 * slot + 2][lane],
  }
}

inline fn store(edit rows: [Row], slot: Int, lane: Lane, value: TypicalValue) {
  rows[3 * slot][lane] = value.brightness
  rows[3 * slot + 1][lane] = value.spread
  rows[3 * slot + 2][lane] = value.weight
}

// Unlike an `if`, this has both values worked out first, so neither is behind a branch.
inline fn either(is_first: Bool, first: TypicalValue, second: TypicalValue) -> TypicalValue {
  if is_first { first } else { second }
}

// A lane's nearest match so far, and the weight of its heaviest, which may be another value.
data Best { value: TypicalValue, gap: u8, heaviest: u8 }

// Makes `value` the best if it's a nearer match. Returns true if it isn't one.
inline fn challenge(edit best: Best, value: TypicalValue, seen: u8) -> Bool {
  least = min(gap(value, seen), best.gap)
  has_lost = least == best.gap
  heaviest = max(matching_weight(value, seen), best.heaviest)
  best = Best { value: either(has_lost, best.value, value), gap: least, heaviest }
  has_lost
}

// It's 255 if the value doesn't match, which is further than any real one's spread.
inline fn gap(value: TypicalValue, seen: u8) -> u8 {
  lead: u8 = if value.weight >= pixel.background_weight { pixel.background_lead } else { 0 }
  apart = distance(seen, value.brightness).saturating_sub(lead)
  if matching_weight(value, seen) == 0 { 255 } else { apart }
}

inline fn matching_weight(value: TypicalValue, seen: u8) -> u8 {
  if distance(seen, value.brightness) <= value.spread { value.weight } else { 0 }
}

inline fn distance(a: u8, b: u8) -> u8 { max(a, b) - min(a, b) }

inline fn first_sighting(seen: u8, weight: u8) -> TypicalValue {
  TypicalValue { brightness: seen, spread: pixel.first_spread, weight }
}

inline fn faded(value: TypicalValue, pace: Pace) -> TypicalValue {
  TypicalValue { ..value, weight: value.weight.saturating_sub(pace.fade) }
}

// A matching value's next brightness and spread.
inline fn moved(brightness: u8, spread: u8, seen: u8) -> (u8, u8) {
  spec plain = TypicalValue { brightness, spread }.reinforced(seen, 0)

  claim result.0 == plain.brightness
  claim result.1 == if spread == vacant_spread { vacant_spread } else { plain.spread }

  apart = distance(seen, brightness)

  // The first shift is one instruction, for an average, which can't overflow a byte.
  eighth = u8((u16(apart) + 7) >> 1) >> 2
  nearer = min(max(seen, brightness.saturating_sub(eighth)), brightness.saturating_add(eighth))

  // The spread's step is -1, 0 or 1. It's worked out 1 too high, so that it's never negative.
  stepped = spread.saturating_add(min(apart.saturating_add(1).saturating_sub(spread >> 2), 2))
  bounded = min(max(stepped, pixel.min_spread + 1), pixel.max_spread + 1) - 1
  (nearer, if spread == vacant_spread { vacant_spread } else { bounded })
}
