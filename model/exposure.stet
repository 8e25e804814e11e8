// Measures how much brighter or darker a frame is than a reference, as a percentage, and corrects
// its pixels for that.

part proofs/exposure

pub type Limit = Int where 100 <= it <= 200
pub type Exposure = Int where 50 <= it <= 200

// The exposure of the reference itself, which needs no correction.
pub const normal = 100

const points_across = 32
const point_count = points_across * points_across

// With fewer points than this, their median says too little about the frame.
const fewest_points = 128

// What a frame shows at an even grid of points, row by row.
pub fn points_of(frame: [u8], width: Size, height: Size) -> List<u8> {
  require frame.size == width * height, frame.size > 0
  claim result == plain_points(frame, width, height)

  List.filled_by(point_count, point => {
    (x, y) = (middle(point % points_across, width), middle(point / points_across, height))
    frame[y * width + x]
  })
}

// The middle of one of the grid's cells, along a side of this length.
fn middle(cell: Int, length: Size) -> Int { (2 * cell + 1) * length / (2 * points_across) }

// The exposure of a frame that shows these points. It's a median, so a visitor or a fern that
// covers fewer than half of them hardly moves it.
pub fn measure(reference: [u8], points: [u8], limit: Limit) -> Exposure {
  require reference.size == point_count, points.size == point_count
  claim result == plain_exposure(reference, points, limit)

  var ratios = List<Int>()
  for point, seen in points {
    invariant ratios == ratios_of(reference, points, point)

    usual = reference[point]
    if is_measurable(usual) and is_measurable(seen) {
      ratios.push((100 * Int(seen) + usual / 2) / usual)
    }
  }

  if ratios.size < fewest_points { return normal }
  ratios.sort()
  ratios[(ratios.size - 1) / 2].clamp(Int(10_000).ceil_div(limit), limit)
}

// A darker point is mostly noise, and a white one may have been brighter than the sensor can show.
fn is_measurable(brightness: u8) -> Bool { 16 <= brightness <= 254 }

// The claims' own words for the points and the exposure, which share nothing with the code above.
pub spec fn plain_points(frame: [u8], width: Int, height: Int) -> List<u8> {
  opaque

  range_list(0, 1024).map(point => {
    (i, j) = (point % 32, point / 32)
    frame.get((2 * j + 1) * height / 64 * width + (2 * i + 1) * width / 64) else 0
  })
}

pub spec fn plain_exposure(reference: [u8], points: [u8], limit: Limit) -> Int {
  opaque

  claim 10_000 <= result * limit, result <= limit

  ratios = ratios_of(reference, points, 1024)
  if ratios.size < 128 {
    100
  } else {
    min(max(median(ratios), (10_000 + limit - 1) / limit), limit)
  }
}

// The ratios of the points that count, among the first `end`.
pub spec fn ratios_of(reference: [u8], points: [u8], end: Int) -> List<Int> {
  claim result.size <= max(end, 0), every ratio in result { 0 <= ratio <= 1600 }

  range_list(0, end)
    .filter(point => counts(reference, points, point))
    .map(point => ratio_at(reference, points, point))
}

pub spec fn counts(reference: [u8], points: [u8], point: Int) -> Bool {
  16 <= (reference.get(point) else 0) <= 254 and 16 <= (points.get(point) else 0) <= 254
}

pub spec fn ratio_at(reference: [u8], points: [u8], point: Int) -> Int {
  claim 0 <= result <= 1600
  claim if counts(reference, points, point) {
    is_nearest(result, 100 * points[point], reference[point])
  }

  if not counts(reference, points, point) { return 0 }
  (200 * points[point] + reference[point]) / (2 * reference[point])
}

// Fewer than half are below it, and at least half aren't above it.
pub spec fn median(ratios: [Int]) -> Int {
  require ratios.size <= 1024, every ratio in ratios { 0 <= ratio <= 1600 }
  claim if ratios.size > 0 {
    2 * ratios.count(ratio => ratio < result)
      < ratios.size
      <= 2 * ratios.count(ratio => ratio <= result)
  }

  ratios.sorted().get((ratios.size - 1) / 2) else 0
}

// What a brightness would have been at the normal exposure. A blown-out sky is white at any. This
// is the plain version, which defines the answers that the vector code has to give.
pub fn corrected(seen: u8, exposure: Exposure) -> u8 {
  claim never panics
  claim if exposure == 100 { result == seen }
  claim if seen == 255 or 100 * seen >= 255 * exposure {
    result == 255
  } else {
    is_nearest(result, 100 * seen, exposure)
  }

  if seen == 255 { 255 } else { u8(min((200 * Int(seen) + exposure) / (2 * exposure), 255)) }
}

// Whether this is the nearest whole number to a fraction, with halves going up.
spec fn is_nearest(whole: Int, numerator: Int, denominator: Int) -> Bool {
  0 - denominator < 2 * (whole * denominator - numerator) <= denominator
}

pub spec fn corrected_frame(frame: [u8], exposure: Exposure) -> List<u8> {
  opaque

  claim result.size == frame.size
  claim every i in 0..frame.size { result[i] == corrected(frame[i], exposure) }
  claim if exposure == 100 { result == frame }

  frame.map(seen => corrected(seen, exposure))
}

// The result is a copy, so pass few enough pixels for it to stay in the cache.
pub simd fn correct_all(pixels: [u8], exposure: Exposure) -> List<u8> {
  claim result == corrected_frame(pixels, exposure)

  divisor = Divisor.new(exposure)
  pixels.map(seen => divisor.correct(seen))
}

pub simd fn total(pixels: [u8]) -> Int {
  claim result == pixels.sum()

  pixels.sum(seen => Int(seen))
}

// Vectors can't divide, so they multiply by an exposure's reciprocal, in 16-bit lanes. The shift
// leaves the reciprocal as many bits as fit, which is enough to be exact.
type Divisor { exposure: Exposure, reciprocal: u16, shift: Shift }
  claim is_reciprocal(@reciprocal, @exposure, 1 << (16 + @shift))

type Shift = Int where 5 <= it <= 7

inline fn Divisor.new(exposure: Exposure) -> Divisor {
  claim result.exposure == exposure

  shift = if exposure <= 64 { 5 } else if exposure <= 128 { 6 } else { 7 }
  Divisor { exposure, reciprocal: u16((1 << (16 + shift)).ceil_div(exposure)), shift }
}

inline fn Divisor.correct(self, seen: u8) -> u8 {
  claim result == corrected(seen, @exposure)

  scaled = 100 * u16(seen) + u16(@exposure / 2)
  quotient = u16((u32(scaled) * u32(@reciprocal)) >> 16) >> @shift
  proof multiplying_divides(scaled, @reciprocal, @exposure, 1 << (16 + @shift))
  prove quotient == scaled / @exposure
  if seen == 255 { 255 } else { u8(min(quotient, 255)) }
}
