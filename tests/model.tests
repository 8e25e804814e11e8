// Compares a Camera with a slow one. large_frames.stet does the same for frames of several bands.

import random
import trailcam { Camera, Light, Settings }
import ./slow_camera { Comparison }

type Side = Int where 1 <= it <= 14
type Percent = Int where 1 <= it <= 100

test "reasons, masks and stored values match a slow camera's" (
  width: Side,
  height: Side,
  percent: Percent,
  seed: u32,
) {
  var rng = random.new(seed)
  settings = Settings {
    learning_frames: rng.between(1, 10),
    visitor_side: rng.between(1, min(width, height)),
    lighting_change_percent: percent,
    still_frames: [16, 32, 64][rng.below(3)],
  }

  var cameras = Comparison.new(width, height, settings)
  var levels = [150, 40]
  for _ in 0..40 {
    which = rng.below(2)
    if rng.chance(0.05) { levels[which] = rng.between(0, 245) }
    clutter = if rng.chance(0.3) { rng.float() } else { 0.0 }
    frame = List.filled_by(width * height, _ => {
      u8(if rng.chance(clutter) { rng.below(256) } else { levels[which] + rng.between(0, 10) })
    })

    expect cameras.observe(frame, Light.all[which]) succeeds
  }

  expect cameras.check_values() succeeds
}

test "the slow camera agrees when the ground goes stale, in a frame that needs several pages" {
  expect slow_camera.is_eventful(slow_camera.compare_long_run(101, 61, 7, 1))
}

type Limit = Int where 100 <= it <= 200

// Some scenes are mostly too dark or too bright to measure, and some exposures are past the limit.
test "the slow camera agrees when the exposure varies" (
  width: Side,
  exposure_limit: Limit,
  seed: u32,
) {
  var rng = random.new(seed)
  height = rng.between(1, 40)
  settings = Settings {
    learning_frames: rng.between(1, 10),
    visitor_side: rng.between(1, min(width, height)),
    lighting_change_percent: rng.between(1, 100),
    exposure_limit,
  }

  var cameras = Comparison.new(width, height, settings)
  scenes = List.filled_by(2, _ => {
    (darkest, contrast) = (rng.between(-40, 240), rng.between(1, 150))
    List.filled_by(width * height, _ => u8((darkest + rng.below(contrast)).clamp(0, 255)))
  })

  swing = rng.between(0, 70)
  for _ in 0..30 {
    which = rng.below(2)
    clutter = if rng.chance(0.3) { rng.float() } else { 0.0 }
    var frame =
      scenes[which].map(seen => if rng.chance(clutter) { u8(rng.below(256)) } else { seen })
    slow_camera.expose(edit frame, rng.between(100 - swing, 100 + 2 * swing))
    expect cameras.observe(frame, Light.all[which]) succeeds
  }

  expect cameras.check_values() succeeds
}

// Runs of extreme exposures end just either side of 64 frames, at every stage of learning and of a
// retry, and may have gusts in them.
test "the slow camera agrees when the exposure sticks" (seed: u32) {
  var rng = random.new(seed)
  var cameras = Comparison.new(4, 3, Settings {
    learning_frames: [1, 8, 100][rng.below(3)],
    visitor_side: 2,
    lighting_change_percent: 30,
    exposure_limit: [150, 151, 200, 200][rng.below(4)],
  })

  var pose = List.filled_by(12, i => u8([100, 100, 100, 60, 120, 100][i % 6]))
  for _ in 0..3 {
    expect cameras.observe(pose, :infrared) succeeds
    exposures = List.filled_by(2, _ => [50, 66, 67, 150, 151, 200][rng.below(6)])
    for _ in 0..rng.between(62, 66) {
      if rng.chance(0.02) { pose.reverse() }
      var frame = copy pose
      slow_camera.expose(edit frame, exposures[rng.below(2)])
      expect cameras.observe(frame, :infrared) succeeds
    }
  }

  expect cameras.check_values() succeeds
}

// The lighting changes often, so black frames come at every stage of learning and of a retry. Some
// frames are one pixel short of black. A third camera has the setting off, and sees no black ones.
test "the slow camera agrees when the flash fails, and so does a card without those frames" (
  width: Side,
  height: Side,
  seed: u32,
) {
  var rng = random.new(seed)
  settings = Settings {
    learning_frames: rng.between(1, 10),
    visitor_side: rng.between(1, min(width, height)),
    lighting_change_percent: rng.between(1, 100),
    still_frames: [16, 32, 64][rng.below(3)],
    exposure_limit: [100, 125, 200][rng.below(3)],
  }

  var cameras = Comparison.new(width, height, Settings { ..settings, skip_black_frames: true })
  var spared = Camera.new(width, height, settings), levels = [150, 20]
  for _ in 0..60 {
    light = Light.all[rng.below(2)]
    if rng.chance(0.1) { levels[Int(light)] = rng.between(0, 240) }
    level = if rng.chance(0.3) { 0 } else { levels[Int(light)] }
    var frame = List.filled_by(width * height, _ => u8(level + rng.below(16)))
    if rng.chance(0.1) { frame[rng.below(frame.size)] = 16 }

    reason = cameras.observe(frame, light)
    if frame.any(seen => seen >= 16) { expect reason == spared.observe(frame, light).reason }
  }

  expect cameras.check_values() succeeds
}

// Every pose is about as bright, and the light sometimes jumps or fades. Some lulls are just either
// side of the longest.
test "the slow camera agrees in gusts" (percent: Percent, seed: u32) {
  var rng = random.new(seed)
  var cameras = Comparison.new(4, 3, Settings {
    learning_frames: rng.between(1, 10),
    visitor_side: 2,
    lighting_change_percent: percent,
    exposure_limit: [100, 200][rng.below(2)],
  })

  var pose = List.filled_by(12, _ => 40 * rng.between(1, 4)), shift = 0
  for _ in 0..12 {
    rng.shuffle(edit pose)
    fade = if rng.chance(0.3) { rng.between(-10, 10) } else { 0 }
    for _ in 0..if rng.chance(0.1) { rng.between(255, 258) } else { rng.between(1, 15) } {
      shift = (shift + fade).clamp(-40, 40)
      expect cameras.observe(pose.map(seen => u8(seen + shift)), :daylight) succeeds
    }

    expect cameras.check_values() succeeds
  }
}

type Length = Int where 1 <= it <= 150

// The lines are about as long as a visitor, so they often tie, fall just short or need each other.
test "the slow camera names the same visitor among thin lines and specks" (
  width: Length,
  seed: u32,
) {
  var rng = random.new(seed)
  height = rng.between(1, 3000 / max(width, 30))
  side = rng.between(1, min(min(width, height), 12))
  var cameras = Comparison.new(width, height, Settings { learning_frames: 1, visitor_side: side })
  _ = cameras.observe(List.filled(width * height, u8(100)), :infrared)

  for _ in 0..4 {
    specks = rng.float() * 0.1
    var frame = List.filled_by(width * height, _ => if rng.chance(specks) { u8(30) } else { 100 })
    for _ in 0..rng.below(8) {
      (start, step) = (rng.below(frame.size), [1, width][rng.below(2)])
      length = side * side / rng.between(1, 2) + rng.between(-1, 1)
      for i in start..min(start + length * step, frame.size) by step { frame[i] = 30 }
    }

    expect cameras.observe(frame, :infrared) succeeds
  }
}
