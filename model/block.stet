// The vector version of pixel.stet. Each value is one byte, so a row of 64 pixels is one vector
// with AVX-512, or two with AVX2.

import ./pixel { Pace, Pixel, TypicalValue, slots }

pub const lanes = 64

pub type Lane = Int where 0 <= it < lanes
pub type Row = [u8; lanes]

// What 64 consecutive pixels have learned. Each row is one field of one slot, for all of them.
pub data Block {
  brightness: [Row; slots] = [[0; lanes]; slots],
  spread: [Row; slots] = [[0; lanes]; slots],
  weight: [Row; slots] = [[0; lanes]; slots],
}

pub fn Block.pixel(self, lane: Lane) -> Pixel {
  [@value(0, lane), @value(1, lane), @value(2, lane), @value(3, lane)]
}

inline fn Block.value(self, slot: Int, lane: Lane) -> TypicalValue {
  TypicalValue {
    brightness: @brightness[slot][lane],
    spread: @spread[slot][lane],
    weight: @weight[slot][lane],
  }
}

// Compares a frame with the blocks, and updates them. Bit i % 64 of the result's word i / 64 is set
// if pixel i was unusual. Lanes past the end of the frame see black, and their bits mean nothing.
pub simd fn learn_frame(edit blocks: [Block], frame: [u8], pace: Pace) -> List<u64> {
  require blocks.size == frame.size.ceil_div(lanes)

  var unusual = List.filled(blocks.size, u64(0))
  for index in 0..blocks.size {
    unusual[index] = blocks[index].learn(row_at(frame, index * lanes), pace)
  }

  unusual
}

inline fn row_at(frame: [u8], start: Size) -> Row {
  var row: Row = [0; lanes]
  if start + lanes <= frame.size {
    for lane in 0..lanes { row[lane] = frame[start + lane] }
  } else {
    for lane in 0..lanes { row[lane] = frame.get(start + lane) else 0 }
  }

  row
}

// Each loop over the lanes becomes a few vector instructions, and each `if` in one is a blend.
inline fn Block.learn(edit self, seen: Row, pace: Pace) -> u64 {
  choice = @choose(seen)
  next = choice.updated(seen, pace.gain)
  for slot in 0..slots {
    for lane in 0..lanes {
      is_chosen = choice.slot[lane] == u8(slot)
      brightness = @brightness[slot][lane]
      spread = @spread[slot][lane]
      faded = @weight[slot][lane].saturating_sub(pace.fade)
      @brightness[slot][lane] = if is_chosen { next.brightness[lane] } else { brightness }
      @spread[slot][lane] = if is_chosen { next.spread[lane] } else { spread }
      @weight[slot][lane] = if is_chosen { next.weight[lane] } else { faded }
    }
  }

  var unusual: u64 = 0
  for lane in 0..lanes {
    unusual |= if choice.weight[lane] < pixel.background_weight { u64(1) << lane } else { 0 }
  }

  unusual
}

// The one slot of each lane that a frame rewrites, with its value. Picking it out first means that
// the update is worked out once, and not for every slot. The weight is 0 if nothing matched.
data Choice {
  slot: Row = [0; lanes],
  brightness: Row = [0; lanes],
  spread: Row = [0; lanes],
  weight: Row = [0; lanes],
}

// Starts with the stalest slot, and lets each heavier match take its place.
inline fn Block.choose(self, seen: Row) -> Choice {
  var choice = Choice {}, lightest = @weight[0]
  for slot in 1..slots {
    for lane in 0..lanes {
      weight = @weight[slot][lane]
      choice.slot[lane] = if weight < lightest[lane] { u8(slot) } else { choice.slot[lane] }
      lightest[lane] = min(weight, lightest[lane])
    }
  }

  for slot in 0..slots {
    for lane in 0..lanes {
      brightness = @brightness[slot][lane]
      spread = @spread[slot][lane]
      weight = @weight[slot][lane]
      distance = max(seen[lane], brightness) - min(seen[lane], brightness)
      is_best = (distance <= spread) & (weight > choice.weight[lane])
      choice.slot[lane] = if is_best { u8(slot) } else { choice.slot[lane] }
      choice.brightness[lane] = if is_best { brightness } else { choice.brightness[lane] }
      choice.spread[lane] = if is_best { spread } else { choice.spread[lane] }
      choice.weight[lane] = if is_best { weight } else { choice.weight[lane] }
    }
  }

  choice
}

inline fn Choice.updated(self, seen: Row, gain: u8) -> Choice {
  var next = self
  for lane in 0..lanes {
    // At most one of these isn't 0.
    above = seen[lane].saturating_sub(@brightness[lane])
    below = @brightness[lane].saturating_sub(seen[lane])
    moved = @brightness[lane] + eighth_rounded_up(above) - eighth_rounded_up(below)

    distance = max(above, below)
    expected = @spread[lane] >> 2
    wider = min(distance.saturating_sub(expected), 1)
    narrower = min(expected.saturating_sub(distance), 1)
    stepped = @spread[lane].saturating_add(wider).saturating_sub(narrower)
    spread = min(max(stepped, pixel.min_spread), pixel.max_spread)

    is_match = @weight[lane] != 0
    next.brightness[lane] = if is_match { moved } else { seen[lane] }
    next.spread[lane] = if is_match { spread } else { pixel.first_spread }
    next.weight[lane] = @weight[lane].saturating_add(gain)
  }

  next
}

// Adding 7 before the shift could overflow a byte.
inline fn eighth_rounded_up(n: u8) -> u8 { (n >> 3) + min(n & 7, 1) }
