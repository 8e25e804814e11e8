// Walks the smallest visitors down a 20-megapixel frame. It's run by test/large.sh.

import trailcam { Camera, Settings }

const width = 5472
const height = 3648
const side = 114  // The default for this size.

fn main() -> u8 {
  var trained = Camera.new(width, height, Settings { learning_frames: 1 })
  _ = trained.observe(List.filled(width * height, u8(100)), :infrared)

  // The first three lie in one patch, and the others are only found as groups.
  for (wide, tall, stride) in [
    (side, side, 186),
    (side / 2, 2 * side, 342),
    (2 * side, side / 2, 342),
    (side / 19, 19 * side, 371),
    (19 * side, side / 19, 659),
  ] {
    for top in 0..=height - tall by stride {
      var frame = List.filled(width * height, u8(100))
      left = width - wide - top
      for y in top..top + tall {
        for x in left..left + wide { frame[y * width + x] = 30 }
      }

      is_whole_kept = keeps(trained, frame)
      frame[top * width + left] = 100
      if not is_whole_kept or keeps(trained, frame) {
        Log.line("a visitor of {wide} by {tall} at ({left}, {top}) isn't the smallest that's kept")
        return 1
      }
    }
  }

  0
}

fn keeps(trained: Camera, frame: [u8]) -> Bool {
  var camera = copy trained
  camera.observe(frame, :infrared).reason is :visitor(_)
}
