// Measures how much brighter or darker a frame is than a reference, as a percentage.

pub type Limit = Int where 100 <= it <= 200
pub type Exposure = Int where 50 <= it <= 200

// The exposure of the reference itself, which needs no correction.
pub const normal = 100

const points_across = 32
const point_count = points_across * points_across

// With fewer points than this, their median says too little about the frame.
const fewest_points = 128

// What a frame shows at an even grid of points, row by row.
pub fn points_of(frame: [u8], width: Size, height: Size) -> List<u8> {
  require frame.size == width * height, frame.size > 0

  List.filled_by(point_count, point => {
    (x, y) = (middle(point % points_across, width), middle(point / points_across, height))
    frame[y * width + x]
  })
}

// The middle of one of the grid's cells, along a side of this length.
fn middle(cell: Int, length: Size) -> Int { (2 * cell + 1) * length / (2 * points_across) }

// The exposure of a frame that shows these points. It's a median, so a visitor or a fern that
// covers fewer than half of them hardly moves it.
pub fn measure(reference: [u8], points: [u8], limit: Limit) -> Exposure {
  require reference.size == points.size

  var ratios = List<Int>()
  for point, seen in points {
    usual = reference[point]
    if is_measurable(usual) and is_measurable(seen) {
      ratios.push((100 * Int(seen) + usual / 2) / usual)
    }
  }

  if ratios.size < fewest_points { return normal }
  ratios.sort()
  ratios[(ratios.size - 1) / 2].clamp(Int(10_000).ceil_div(limit), limit)
}

// A darker point is mostly noise, and a white one may have been brighter than the sensor can show.
fn is_measurable(brightness: u8) -> Bool { 16 <= brightness <= 254 }
