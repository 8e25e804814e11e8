// Shows a camera black frames of 20 megapixels, and ones with a single lit pixel. It's run by
// test/large.sh.

import trailcam { Camera, Settings }

const width = 5472
const height = 3648

fn main() -> u8 {
  var trained = Camera.new(width, height, Settings { learning_frames: 1, skip_black_frames: true })
  _ = trained.observe(List.filled(width * height, u8(100)), :infrared)

  var frame = List.filled_by(width * height, i => u8(i % 16))
  verdict = trained.observe(frame, :infrared)
  if verdict.reason != :black or verdict.mask.to_bytes() != List.filled(frame.size, u8(0)) {
    Log.line("a black frame wasn't skipped with an empty mask")
    return 1
  }

  for lit in [0, 1, 31, 64, frame.size / 2 + 17, frame.size - 1] {
    for brightness in [u8(16), 128] {
      var camera = copy trained
      frame[lit] = brightness
      if camera.observe(frame, :infrared).reason != :lighting_change {
        Log.line("a brightness of {brightness} at pixel {lit} was missed")
        return 1
      }
    }

    frame[lit] = 15
  }

  0
}
