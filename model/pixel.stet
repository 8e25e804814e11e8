// What one pixel has learned, and the plain integer version of how it learns. This file defines the
// answers that the vector code has to give.

// How many typical values a pixel keeps.
pub const slots = 4

// The narrowest spread allows for sensor noise. The widest keeps a restless pixel from growing so
// tolerant that it would hide a visitor.
pub const min_spread = 8
pub const first_spread = 12
pub const max_spread = 24

// A value with at least this weight is part of the background.
pub const background_weight = 128
const max_weight = 255

// A background value counts as this many levels nearer to what's seen than it is.
pub const background_lead = 3

// A brightness that a pixel has seen. It matches anything within `spread` of it. Its weight rises
// when it's the best match and fades when it isn't, and a weight of 0 marks an empty slot.
pub data TypicalValue { brightness: u8 = 0, spread: u8 = 0, weight: u8 = 0 }

pub type Pixel = [TypicalValue; slots]

pub const blank: Pixel = [TypicalValue {}; slots]

// How much weight one frame adds to the value that it shows, and takes from each of the others.
pub data Pace { gain: u8, fade: u8 }

// Whether no background value of the pixel matches the brightness that's seen. While learning, the
// first slot counts as one too, so that early frames have something to be compared with. Giving it
// the weight for that would outlast the learning, and the first frame often shows a visitor.
pub fn is_unusual(pixel: Pixel, seen: u8, is_learning: Bool) -> Bool {
  if is_learning and pixel[0].matches(seen) { return false }
  not pixel.any(value => value.weight >= background_weight and value.matches(seen))
}

// The pixel after one more frame. The best match moves toward what's seen, or if nothing matches,
// what's seen replaces the stalest value.
pub fn learn(pixel: Pixel, seen: u8, pace: Pace) -> Pixel {
  claim never panics

  [a, b, c, d] = pixel
  var next = [a.faded(pace.fade), b.faded(pace.fade), c.faded(pace.fade), d.faded(pace.fade)]
  if best_match(pixel, seen) is some(slot) {
    next[slot] = pixel[slot].reinforced(seen, pace.gain)
  } else {
    next[stalest(pixel)] = TypicalValue {
      brightness: seen,
      spread: first_spread,
      weight: pace.gain,
    }
  }

  next
}

// A pixel after its first frame.
pub spec fn first_seen(seen: u8, weight: u8) -> Pixel {
  claim result == learn(blank, seen, Pace { gain: weight, fade: 0 })

  empty = TypicalValue {}
  [TypicalValue { brightness: seen, spread: first_spread, weight }, empty, empty, empty]
}

// A picture's pixels after one more frame.
pub spec fn learn_each(pixels: [Pixel], frame: [u8], pace: Pace) -> List<Pixel> {
  opaque

  require frame.size == pixels.size
  claim result.size == pixels.size
  claim every i in 0..pixels.size { result[i] == learn(pixels[i], frame[i], pace) }

  range_list(0, pixels.size).map(i => learn(pixels[i], frame[i], pace))
}

// Whether two pixels have the same values in the same slots. What's left in an empty slot is never
// used or shown.
pub fn is_same(a: Pixel, b: Pixel) -> Bool {
  [0, 1, 2, 3].all(slot => a[slot] == b[slot] or (a[slot].weight == 0 and b[slot].weight == 0))
}

pub proof fn empty_slots_are_ignored(a: Pixel, b: Pixel, seen: u8, pace: Pace) {
  require is_same(a, b)
  claim every is_learning: Bool {
    is_unusual(a, seen, is_learning) == is_unusual(b, seen, is_learning)
  }

  claim is_same(learn(a, seen, pace), learn(b, seen, pace))
}

pub fn TypicalValue.matches(self, seen: u8) -> Bool {
  @weight > 0 and (Int(seen) - @brightness).abs() <= @spread
}

fn TypicalValue.faded(self, fade: u8) -> TypicalValue {
  TypicalValue { ..self, weight: u8(max(Int(@weight) - fade, 0)) }
}

// The first of the nearest values that match. Choosing the heaviest would let the ground take a
// faint frond's sightings, or the frond the ground's, and drag one value onto the other.
fn best_match(pixel: Pixel, seen: u8) -> Int? {
  claim if result is some(found) {
    0 <= found < slots and pixel[found].matches(seen) and every slot in 0..slots {
      not pixel[slot].matches(seen)
        or pixel[slot].gap(seen) > pixel[found].gap(seen)
        or (pixel[slot].gap(seen) == pixel[found].gap(seen) and slot >= found)
    }
  } else {
    every value in pixel { not value.matches(seen) }
  }

  var best: Int? = none, least = Int.max_value()
  for slot in 0..slots {
    if pixel[slot].matches(seen) and pixel[slot].gap(seen) < least {
      best = slot
      least = pixel[slot].gap(seen)
    }
  }

  best
}

// How far a value counts as being from what's seen. The lead keeps a value that came from noise
// from taking the sightings of the real one beside it, which would fill slots with one surface.
fn TypicalValue.gap(self, seen: u8) -> Int {
  lead = if @weight >= background_weight { background_lead } else { 0 }
  max((Int(seen) - @brightness).abs() - lead, 0)
}

// The first of the lightest values.
fn stalest(pixel: Pixel) -> Int {
  claim 0 <= result < slots
  claim every slot in 0..slots { pixel[result].weight <= pixel[slot].weight }
  claim every slot in 0..result { pixel[result].weight < pixel[slot].weight }

  var lightest = 0
  for slot in 1..slots {
    if pixel[slot].weight < pixel[lightest].weight { lightest = slot }
  }

  lightest
}

// The brightness moves an eighth of the way, rounded up so that it gets there. The spread takes one
// step toward four times the distance, and so settles near three standard deviations of the noise.
pub fn TypicalValue.reinforced(self, seen: u8, gain: u8) -> TypicalValue {
  difference = Int(seen) - @brightness
  distance = difference.abs()
  widening = (distance - Int(@spread) / 4).sign()

  TypicalValue {
    brightness: u8(@brightness + difference.sign() * distance.ceil_div(8)),
    spread: u8((@spread + widening).clamp(min_spread, max_spread)),
    weight: u8(min(Int(@weight) + gain, max_weight)),
  }
}
