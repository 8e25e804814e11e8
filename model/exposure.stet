// Measures how much brighter or darker a frame is than a reference, as a percentage, and corrects
// its pixels for that.

pub type Limit = Int where 100 <= it <= 200
pub type Exposure = Int where 50 <= it <= 200

// The exposure of the reference itself, which needs no correction.
pub const normal = 100

const points_across = 32
const point_count = points_across * points_across

// With fewer points than this, their median says too little about the frame.
const fewest_points = 128

// What a frame shows at an even grid of points, row by row.
pub fn points_of(frame: [u8], width: Size, height: Size) -> List<u8> {
  require frame.size == width * height, frame.size > 0

  List.filled_by(point_count, point => {
    (x, y) = (middle(point % points_across, width), middle(point / points_across, height))
    frame[y * width + x]
  })
}

// The middle of one of the grid's cells, along a side of this length.
fn middle(cell: Int, length: Size) -> Int { (2 * cell + 1) * length / (2 * points_across) }

// The exposure of a frame that shows these points. It's a median, so a visitor or a fern that
// covers fewer than half of them hardly moves it.
pub fn measure(reference: [u8], points: [u8], limit: Limit) -> Exposure {
  require reference.size == points.size

  var ratios = List<Int>()
  for point, seen in points {
    usual = reference[point]
    if is_measurable(usual) and is_measurable(seen) {
      ratios.push((100 * Int(seen) + usual / 2) / usual)
    }
  }

  if ratios.size < fewest_points { return normal }
  ratios.sort()
  ratios[(ratios.size - 1) / 2].clamp(Int(10_000).ceil_div(limit), limit)
}

// A darker point is mostly noise, and a white one may have been brighter than the sensor can show.
fn is_measurable(brightness: u8) -> Bool { 16 <= brightness <= 254 }

// What a brightness would have been at the normal exposure. A blown-out sky is white at any. This
// is the plain version, which defines the answers that the vector code has to give.
pub fn corrected(seen: u8, exposure: Exposure) -> u8 {
  claim never panics
  claim if exposure == 100 { result == seen }
  claim if seen == 255 or 100 * seen >= 255 * exposure {
    result == 255
  } else {
    is_nearest(result, 100 * seen, exposure)
  }

  if seen == 255 { 255 } else { u8(min((200 * Int(seen) + exposure) / (2 * exposure), 255)) }
}

// Whether this is the nearest whole number to a fraction, with halves going up.
spec fn is_nearest(whole: Int, numerator: Int, denominator: Int) -> Bool {
  0 - denominator < 2 * (whole * denominator - numerator) <= denominator
}

pub spec fn corrected_frame(frame: [u8], exposure: Exposure) -> List<u8> {
  opaque

  claim result.size == frame.size
  claim every i in 0..frame.size { result[i] == corrected(frame[i], exposure) }
  claim if exposure == 100 { result == frame }

  frame.map(seen => corrected(seen, exposure))
}

// Calls `work` with the corrected pixels. They're a copy, so pass few enough to stay in the cache.
pub inline fn with_corrected<R: Owned>(pixels: [u8], exposure: Exposure, work: fn([u8]) -> R) -> R {
  if exposure == normal { work(pixels) } else { work(correct_all(pixels, exposure)) }
}

simd fn correct_all(pixels: [u8], exposure: Exposure) -> List<u8> {
  claim result == corrected_frame(pixels, exposure)

  divisor = Divisor.new(exposure)
  pixels.map(seen => divisor.correct(seen))
}

// The sum of the corrected pixels.
pub simd fn total(pixels: [u8], exposure: Exposure) -> Int {
  claim result == corrected_frame(pixels, exposure).sum()

  if exposure == normal { return pixels.sum(seen => Int(seen)) }

  divisor = Divisor.new(exposure)
  pixels.sum(seen => Int(divisor.correct(seen)))
}

// Vectors can't divide, so they multiply by an exposure's reciprocal, in 16-bit lanes. The shift
// leaves the reciprocal as many bits as fit, which is enough to be exact.
type Divisor { exposure: Exposure, reciprocal: u16, shift: Shift }
  claim is_reciprocal(@reciprocal, @exposure, 1 << (16 + @shift))

type Shift = Int where 5 <= it <= 7

inline fn Divisor.new(exposure: Exposure) -> Divisor {
  claim result.exposure == exposure

  shift = if exposure <= 64 { 5 } else if exposure <= 128 { 6 } else { 7 }
  Divisor { exposure, reciprocal: u16((1 << (16 + shift)).ceil_div(exposure)), shift }
}

inline fn Divisor.correct(self, seen: u8) -> u8 {
  claim result == corrected(seen, @exposure)

  scaled = 100 * u16(seen) + u16(@exposure / 2)
  quotient = u16((u32(scaled) * u32(@reciprocal)) >> 16) >> @shift
  proof multiplying_divides(scaled, @reciprocal, @exposure, 1 << (16 + @shift))
  prove quotient == scaled / @exposure by { cases @shift }
  prove is_nearest(quotient, 100 * seen, @exposure)
  if seen == 255 { 255 } else { u8(min(quotient, 255)) }
}

const max_scaled = 100 * 255 + 200 / 2

// Whether `reciprocal / one` is 1 / divisor, or over by too little to alter a quotient.
spec fn is_reciprocal(reciprocal: Int, divisor: Int, one: Int) -> Bool {
  0 <= (reciprocal * divisor - one) * max_scaled < one
}

proof fn multiplying_divides(scaled: Int, reciprocal: Int, divisor: Int, one: Int) {
  require 0 <= scaled <= max_scaled, divisor > 0, is_reciprocal(reciprocal, divisor, one)
  claim scaled * reciprocal / one == scaled / divisor

  (quotient, excess) = (scaled / divisor, reciprocal * divisor - one)
  prove 0 <= scaled * excess < one
  prove scaled * reciprocal * divisor == scaled * one + scaled * excess
  prove quotient * divisor * one <= scaled * one
  prove (scaled + 1) * one <= (quotient + 1) * divisor * one
  prove quotient * one <= scaled * reciprocal < (quotient + 1) * one
}
