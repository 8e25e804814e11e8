// Compares a Camera with a slow one. large_frames.stet does the same for frames of several bands.

import random
import trailcam { Light, Settings }
import ./slow_camera { Comparison }

type Side = Int where 1 <= it <= 14
type Percent = Int where 1 <= it <= 100

test "reasons, masks and stored values match a slow camera's" (
  width: Side,
  height: Side,
  percent: Percent,
  seed: u32,
) {
  var rng = random.new(seed)
  settings = Settings {
    learning_frames: rng.between(1, 10),
    visitor_side: rng.between(1, min(width, height)),
    lighting_change_percent: percent,
    still_frames: [16, 32, 64][rng.below(3)],
  }

  var cameras = Comparison.new(width, height, settings)
  var levels = [150, 40]
  for _ in 0..40 {
    which = rng.below(2)
    if rng.chance(0.05) { levels[which] = rng.between(0, 245) }
    clutter = if rng.chance(0.3) { rng.float() } else { 0.0 }
    frame = List.filled_by(width * height, _ => {
      u8(if rng.chance(clutter) { rng.below(256) } else { levels[which] + rng.between(0, 10) })
    })

    expect cameras.observe(frame, Light.all[which]) succeeds
  }

  expect cameras.check_values() succeeds
}

test "they still match when the ground goes stale, in a frame that needs several pages" {
  expect slow_camera.is_eventful(slow_camera.compare_long_run(101, 61, 7, 1))
}

type Length = Int where 1 <= it <= 150

// The lines are about as long as a visitor, so they often tie, fall just short or need each other.
test "they name the same visitor among thin lines and specks" (width: Length, seed: u32) {
  var rng = random.new(seed)
  height = rng.between(1, 3000 / max(width, 30))
  side = rng.between(1, min(min(width, height), 12))
  var cameras = Comparison.new(width, height, Settings { learning_frames: 1, visitor_side: side })
  _ = cameras.observe(List.filled(width * height, u8(100)), :infrared)

  for _ in 0..4 {
    specks = rng.float() * 0.1
    var frame = List.filled_by(width * height, _ => if rng.chance(specks) { u8(30) } else { 100 })
    for _ in 0..rng.below(8) {
      (start, step) = (rng.below(frame.size), [1, width][rng.below(2)])
      length = side * side / rng.between(1, 2) + rng.between(-1, 1)
      for i in start..min(start + length * step, frame.size) by step { frame[i] = 30 }
    }

    expect cameras.observe(frame, :infrared) succeeds
  }
}
