// The vector version of pixel.stet. Each value is one byte, so a row of 64 pixels is one vector
// with AVX-512, or two with AVX2.

import masks
import ./pixel { Pace, Pixel, TypicalValue, slots }

pub const lanes = 64

pub type Lane = Int where 0 <= it < lanes
pub type Row = [u8; lanes]

// What 64 consecutive pixels have learned. Each row is one field of one slot, for all of them.
pub data Block {
  brightness: [Row; slots] = [[0; lanes]; slots],
  spread: [Row; slots] = [[0; lanes]; slots],
  weight: [Row; slots] = [[0; lanes]; slots],
}

pub fn Block.pixel(self, lane: Lane) -> Pixel {
  [@value(0, lane), @value(1, lane), @value(2, lane), @value(3, lane)]
}

inline fn Block.value(self, slot: Int, lane: Lane) -> TypicalValue {
  TypicalValue {
    brightness: @brightness[slot][lane],
    spread: @spread[slot][lane],
    weight: @weight[slot][lane],
  }
}

// Compares pixels with the blocks, and updates them. Bit i % 64 of word i / 64 of `unusual` says
// whether pixel i was unusual. Lanes past the last pixel see black, and their bits mean nothing.
pub simd fn learn_frame(edit blocks: [Block], frame: [u8], pace: Pace, edit unusual: [u64]) {
  require blocks.size == frame.size.ceil_div(lanes), unusual.size == blocks.size
  tested claim every index in 0..blocks.size {
    is_plain_step(
      old blocks[index],
      blocks[index],
      row_at(frame, index * lanes),
      pace,
      unusual[index],
    )
  }

  for index in 0..blocks.size {
    unusual[index] = blocks[index].learn(row_at(frame, index * lanes), pace)
  }
}

inline fn row_at(frame: [u8], start: Size) -> Row {
  claim every lane in 0..lanes { result[lane] == (frame.get(start + lane) else 0) }

  var row: Row = [0; lanes]
  if start + lanes <= frame.size {
    for lane in 0..lanes { row[lane] = frame[start + lane] }
  } else {
    for lane in 0..lanes { row[lane] = frame.get(start + lane) else 0 }
  }

  row
}

spec fn is_plain_step(before: Block, after: Block, seen: Row, pace: Pace, unusual: u64) -> Bool {
  every lane in 0..lanes {
    after.pixel(lane) == pixel.learn(before.pixel(lane), seen[lane], pace)
      and has_bit(unusual, lane) == pixel.is_unusual(before.pixel(lane), seen[lane])
  }
}

// The loop over the lanes becomes vector instructions, and each `if` inside it becomes a blend.
inline fn Block.learn(edit self, seen: Row, pace: Pace) -> u64 {
  claim is_plain_step(old self, self, seen, pace, result)

  var matched_weight: Row = [0; lanes]
  for lane in 0..lanes {
    invariant every done in 0..lane {
      @pixel(done) == pixel.learn((old self).pixel(done), seen[done], pace)
        and (matched_weight[done] < pixel.background_weight)
          == pixel.is_unusual((old self).pixel(done), seen[done])
    }

    invariant every later in lane..lanes { @pixel(later) == (old self).pixel(later) }

    (next, weight) = learn_lane(@pixel(lane), seen[lane], pace)
    @store(0, lane, next[0])
    @store(1, lane, next[1])
    @store(2, lane, next[2])
    @store(3, lane, next[3])
    matched_weight[lane] = weight
  }

  masks.bitmask_x64(lane => matched_weight[lane] < pixel.background_weight)
}

inline fn Block.store(edit self, slot: Int, lane: Lane, value: TypicalValue) {
  @brightness[slot][lane] = value.brightness
  @spread[slot][lane] = value.spread
  @weight[slot][lane] = value.weight
}

// Returns the pixel's next values, and the weight that its best match had, or 0 if there was none.
// From here down, everything has to stay in bytes and free of branches, or it won't be vectorized.
inline fn learn_lane(values: Pixel, seen: u8, pace: Pace) -> (Pixel, u8) {
  claim result.0 == pixel.learn(values, seen, pace)
  claim (result.1 < pixel.background_weight) == pixel.is_unusual(values, seen)

  choice = Choice { slot: stalest(values) }
    .or_better(0, values[0], seen)
    .or_better(1, values[1], seen)
    .or_better(2, values[2], seen)
    .or_better(3, values[3], seen)

  chosen = updated(choice.value, seen, pace.gain)
  next = [
    if choice.slot == 0 { chosen } else { faded(values[0], pace.fade) },
    if choice.slot == 1 { chosen } else { faded(values[1], pace.fade) },
    if choice.slot == 2 { chosen } else { faded(values[2], pace.fade) },
    if choice.slot == 3 { chosen } else { faded(values[3], pace.fade) },
  ]

  (next, choice.value.weight)
}

// The one slot of a pixel that a frame rewrites, with its value, which is empty if nothing matched.
// Picking it out first means that the update is worked out once, and not for every slot.
data Choice { slot: u8, value: TypicalValue = TypicalValue {} }

inline fn Choice.or_better(self, slot: u8, value: TypicalValue, seen: u8) -> Choice {
  distance = max(seen, value.brightness) - min(seen, value.brightness)
  if (distance <= value.spread) & (value.weight > @value.weight) {
    Choice { slot, value }
  } else {
    self
  }
}

inline fn stalest(values: Pixel) -> u8 {
  (a, b, c, d) = (values[0].weight, values[1].weight, values[2].weight, values[3].weight)
  left: u8 = if a <= b { 0 } else { 1 }
  right: u8 = if c <= d { 2 } else { 3 }
  if min(a, b) <= min(c, d) { left } else { right }
}

inline fn faded(value: TypicalValue, fade: u8) -> TypicalValue {
  TypicalValue { ..value, weight: value.weight.saturating_sub(fade) }
}

inline fn updated(value: TypicalValue, seen: u8, gain: u8) -> TypicalValue {
  // At most one of these isn't 0.
  above = seen.saturating_sub(value.brightness)
  below = value.brightness.saturating_sub(seen)
  moved = value.brightness + eighth_rounded_up(above) - eighth_rounded_up(below)

  distance = max(above, below)
  expected = value.spread >> 2
  wider = min(distance.saturating_sub(expected), 1)
  narrower = min(expected.saturating_sub(distance), 1)
  stepped = value.spread.saturating_add(wider).saturating_sub(narrower)
  spread = min(max(stepped, pixel.min_spread), pixel.max_spread)

  is_match = value.weight != 0
  TypicalValue {
    brightness: if is_match { moved } else { seen },
    spread: if is_match { spread } else { pixel.first_spread },
    weight: value.weight.saturating_add(gain),
  }
}

// Adding 7 before the shift could overflow a byte.
inline fn eighth_rounded_up(n: u8) -> u8 { (n >> 3) + min(n & 7, 1) }
