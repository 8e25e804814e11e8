// Compares a Camera with a slow one, on frames that have several bands and so are sampled. It's run
// by test/slow_camera.sh.

import ./slow_camera

// One pixel in the second band, exactly two bands, and enough bands to be searched by threads. The
// next two correct for exposure. A limit of 200 absorbs the run's lighting changes, and 150
// doesn't. The last skips black frames.
const cameras = [
  (1, 65_537, 1, 100, false),
  (512, 256, 3, 100, false),
  (1031, 449, 40, 100, false),
  (1, 65_537, 1, 200, false),
  (521, 257, 9, 150, false),
  (521, 257, 9, 150, true),
]

fn main() -> u8 {
  for seed, (width, height, side, exposure_limit, skip_black_frames) in cameras {
    reasons =
      slow_camera.compare_long_run(width, height, side, seed, exposure_limit, skip_black_frames)

    // Where one pixel is a visitor, the specks leave no frame empty.
    if side > 1 and not slow_camera.is_eventful(reasons) {
      Log.line("the run of {width} by {height} missed something that it's meant to try")
      return 1
    }
  }

  0
}
