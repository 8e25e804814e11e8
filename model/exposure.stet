// Measures how much brighter or darker a frame is than a reference, as a percentage, and corrects
// its pixels for that.

pub type Limit = Int where 100 <= it <= 200
pub type Exposure = Int where 50 <= it <= 200

// The exposure of the reference itself, which needs no correction.
pub const normal = 100

const points_across = 32
const point_count = points_across * points_across

// With fewer points than this, their median says too little about the frame.
const fewest_points = 128

// What a frame shows at an even grid of points, row by row.
pub fn points_of(frame: [u8], width: Size, height: Size) -> List<u8> {
  require frame.size == width * height, frame.size > 0

  List.filled_by(point_count, point => {
    (x, y) = (middle(point % points_across, width), middle(point / points_across, height))
    frame[y * width + x]
  })
}

// The middle of one of the grid's cells, along a side of this length.
fn middle(cell: Int, length: Size) -> Int { (2 * cell + 1) * length / (2 * points_across) }

// The exposure of a frame that shows these points. It's a median, so a visitor or a fern that
// covers fewer than half of them hardly moves it.
pub fn measure(reference: [u8], points: [u8], limit: Limit) -> Exposure {
  require reference.size == points.size

  var ratios = List<Int>()
  for point, seen in points {
    usual = reference[point]
    if is_measurable(usual) and is_measurable(seen) {
      ratios.push((100 * Int(seen) + usual / 2) / usual)
    }
  }

  if ratios.size < fewest_points { return normal }
  ratios.sort()
  ratios[(ratios.size - 1) / 2].clamp(Int(10_000).ceil_div(limit), limit)
}

// A darker point is mostly noise, and a white one may have been brighter than the sensor can show.
fn is_measurable(brightness: u8) -> Bool { 16 <= brightness <= 254 }

// What a brightness would have been at the normal exposure. A blown-out sky is white at any. This
// is the plain version, which defines the answers that the vector code has to give.
pub fn corrected(seen: u8, exposure: Exposure) -> u8 {
  if seen == 255 { 255 } else { u8(min((200 * Int(seen) + exposure) / (2 * exposure), 255)) }
}

pub spec fn corrected_frame(frame: [u8], exposure: Exposure) -> List<u8> {
  frame.map(seen => corrected(seen, exposure))
}

// Calls `work` with the corrected pixels. They're a copy, so pass few enough to stay in the cache.
pub inline fn with_corrected<R: Owned>(pixels: [u8], exposure: Exposure, work: fn([u8]) -> R) -> R {
  if exposure == normal { work(pixels) } else { work(correct_all(pixels, exposure)) }
}

simd fn correct_all(pixels: [u8], exposure: Exposure) -> List<u8> {
  divisor = Divisor.new(exposure)
  pixels.map(seen => divisor.correct(seen))
}

// The sum of the corrected pixels.
pub simd fn total(pixels: [u8], exposure: Exposure) -> Int {
  if exposure == normal { return pixels.sum(seen => Int(seen)) }

  divisor = Divisor.new(exposure)
  pixels.sum(seen => Int(divisor.correct(seen)))
}

// Vectors can't divide, so they multiply by an exposure's reciprocal, in 16-bit lanes. The shift
// leaves the reciprocal as many bits as fit, which is enough to be exact.
data Divisor { half: u8, reciprocal: u16, shift: Shift }

type Shift = Int where 5 <= it <= 7

inline fn Divisor.new(exposure: Exposure) -> Divisor {
  shift = if exposure <= 64 { 5 } else if exposure <= 128 { 6 } else { 7 }
  Divisor { half: u8(exposure / 2), reciprocal: u16((1 << (16 + shift)).ceil_div(exposure)), shift }
}

inline fn Divisor.correct(self, seen: u8) -> u8 {
  scaled = 100 * u16(seen) + @half
  quotient = u16((u32(scaled) * u32(@reciprocal)) >> 16) >> @shift
  if seen == 255 { 255 } else { u8(min(quotient, 255)) }
}
