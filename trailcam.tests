import random
import ./tests/frames { flat, trained }

// A frame this small has rows that straddle blocks, and a last block that isn't full.
const width = 21
const height = 10
const pixels = width * height
const settings = Settings { learning_frames: 5, visitor_side: 3 }

// A frame of brightness 100, with the chosen pixels dark.
fn with_dark(is_dark: fn(Int, Int) -> Bool) -> List<u8> {
  List.filled_by(width * height, i => if is_dark(i % width, i / width) { u8(30) } else { u8(100) })
}

fn trained_camera() -> Camera {
  by_day = trained(Camera.new(width, height, settings), flat(100, pixels), :daylight)
  trained(by_day, flat(100, pixels), :infrared)
}

test "each light's first frames are kept, and then empty ones aren't" {
  var camera = Camera.new(width, height, settings)
  for light in Light.all {
    expect camera.typical_values(light, 0, 0) == []
    for seen in 0..5 {
      expect camera.frames_to_learn(light) == 5 - seen
      verdict = camera.observe(flat(100, pixels), light)
      expect verdict.should_keep() and verdict.reason == :learning
    }

    verdict = camera.observe(flat(100, pixels), light)
    expect not verdict.should_keep() and verdict.mask.count() == 0
  }
}

test "the smallest visitor is kept and masked, wherever it is" {
  ready = trained_camera()
  for left in 0..=width - 3 {
    for top in 0..=height - 3 {
      var camera = copy ready
      frame = with_dark((x, y) => left <= x < left + 3 and top <= y < top + 3)
      verdict = camera.observe(frame, :infrared)
      expect verdict.should_keep() and verdict.reason is :visitor(_)
      expect verdict.mask.to_bytes() == frame.map(seen => if seen == 30 { u8(255) } else { u8(0) })
    }
  }
}

test "scattered specks, and a patch that's one pixel too small, aren't visitors" {
  var camera = trained_camera()
  specks = camera.observe(with_dark((x, y) => x % 3 == 0 and y % 3 == 0), :daylight)
  expect specks.reason == :background and specks.mask.count() == 28

  small = camera.observe(with_dark((x, y) => x < 4 and y < 2), :daylight)
  expect small.reason == :background and small.mask.count() == 8
}

test "a lighting change is kept, and starts that light's learning again" {
  var camera = trained_camera()
  change = camera.observe(flat(180, pixels), :daylight)
  expect change.should_keep() and change.reason == :lighting_change
  expect camera.observe(flat(100, pixels), :infrared).reason == :background

  for _ in 0..5 {
    expect camera.observe(flat(180, pixels), :daylight).reason == :learning
  }

  expect camera.observe(flat(180, pixels), :daylight).reason == :background
}

test "a lighting change while learning starts the learning again" {
  var camera = Camera.new(width, height, settings)
  for _ in 0..each(1..5) { _ = camera.observe(flat(100, pixels), :daylight) }
  expect camera.observe(flat(20, pixels), :daylight).reason == :lighting_change
  expect camera.frames_to_learn(:daylight) == 5
}

test "light that keeps changing starts the learning again each time" {
  var camera = trained_camera()
  for brightness in [u8(113), 100, 113, 126, 113] {
    expect camera.observe(flat(brightness, pixels), :daylight).reason == :lighting_change
    expect camera.observe(flat(brightness, pixels), :daylight).reason == :learning
  }
}

test "a change that leaves the frame as bright as it was is noticed, except during a retry" {
  var camera = trained_camera()
  for (contrast, frames, reason) in [
    (20, 2, Reason.lighting_change),
    (40, 2, Reason.lighting_change),
    (60, 20, Reason.learning),
    (80, 1, Reason.lighting_change),
  ] {
    frame = List.filled_by(width * height, i => u8(100 + [contrast, -contrast][i % 2]))
    expect camera.observe(frame, :daylight).reason == reason
    for _ in 1..frames {
      expect camera.observe(frame, :daylight).reason != :lighting_change
    }
  }
}

test "a lighting change takes half of the pixels" {
  var camera = trained_camera()
  dark = each(104, 105)
  verdict = camera.observe(with_dark((x, y) => y * width + x < dark), :daylight)
  expect verdict.should_keep()
  expect (verdict.reason == :lighting_change) == (dark == 105)
}

test "heavy noise isn't taken for a lighting change" {
  var camera = Camera.new(64, 64), rng = random.new(1)
  for _ in 0..32 {
    frame = List.filled_by(64 * 64, _ => u8(rng.between(85, 115)))
    expect camera.observe(frame, :infrared).reason == :learning
  }
}

test "noise that's taken for a lighting change only starts the learning again once" {
  var camera = Camera.new(width, height), rng = random.new(1)
  for _ in 0..34 {
    _ = camera.observe(List.filled_by(width * height, _ => u8(rng.between(70, 130))), :infrared)
  }

  expect camera.frames_to_learn(:infrared) == 0
}

test "a short spell of learning is enough for a noisy sensor" {
  var camera = Camera.new(64, 16, Settings { learning_frames: each(1..=10) }), rng = random.new(1)
  for _ in 0..16 {
    frame = List.filled_by(64 * 16, _ => u8(rng.between(87, 113)))
    expect camera.observe(frame, :infrared).reason != :lighting_change
  }
}

test "the old lighting doesn't hide a visitor" {
  var camera = Camera.new(width, height, settings)
  for brightness in [u8(30), 100] {
    for _ in 0..10 { _ = camera.observe(flat(brightness, pixels), :daylight) }
  }

  expect camera.observe(with_dark((x, y) => x < 3 and y < 3), :daylight).reason is :visitor(_)
}

test "a pixel's values can be read" {
  var camera = trained_camera()
  _ = camera.observe(with_dark((x, y) => x == 20 and y == 9), :daylight)
  expect camera.typical_values(:daylight, 20, 9) == [
    TypicalValue { brightness: 100, spread: 8, weight: 254 },
    TypicalValue { brightness: 30, spread: 12, weight: 8 },
  ]
}

test "night frames leave the daytime model alone" (shades: [u8]) {
  var camera = trained_camera()
  for shade in shades { _ = camera.observe(flat(shade, pixels), :infrared) }
  expect camera.daylight == trained_camera().daylight
}

test "a frame of the wrong size is refused, and changes nothing" {
  var camera = trained_camera()
  frame = List.filled(each(0, 209, 211), u8(0))
  expect camera.observe(frame, :daylight) fails WrongFrameSize { expected: 210, .. }
  expect camera == trained_camera()
}

test "impossible sizes and settings are refused" {
  expect Camera.new(each(0, -1, 1 << 55, Int.max_value()), 10) fails :bad_size
  expect Camera.new(each(10, -10), each(0, -10)) fails :bad_size
  expect Camera.new(20, 10, Settings { learning_frames: 0 }) fails :bad_learning_frames
  expect Camera.new(20, 10, Settings { visitor_side: each(0, 11) }) fails :bad_visitor_side
  expect Camera.new(20, 10, Settings {
    lighting_change_percent: each(0, 101),
  }) fails :bad_lighting_change_percent

  expect Camera.new(20, 10, Settings { still_frames: each(0, 17, 128) }) fails :bad_still_frames
  expect "{SetupError.bad_still_frames}" == "still_frames has to be 16, 32 or 64"
}

test "the default visitor grows with the frame" {
  expect Camera.new(1, 1).visitor_side == 1
  expect Camera.new(1920, 1080).visitor_side == 34
}

test "a reason says where to look" {
  var camera = trained_camera()
  verdict = camera.observe(with_dark((x, y) => 13 <= x < 17 and 4 <= y < 8), :daylight)
  expect "{verdict.reason}" == "a visitor near (15, 6)"
}

// With these, the sample's guess is right, too low to act on, and too high.
test "a frame that's large enough to be sampled is judged by all of its pixels" {
  (percent, changed) = each((50, 60_000), (50, 33_000), (100, 65_999))
  var camera = Camera.new(300, 220, Settings { lighting_change_percent: percent })
  _ = camera.observe(flat(100, 66_000), :daylight)

  frame = List.filled_by(66_000, i => if i < changed { u8(200) } else { u8(100) })
  guess = camera.daylight.guess_percent_unusual(frame, 100) else panic("there are two bands")
  expect (guess - changed / 660).abs() <= 5

  verdict = camera.observe(frame, :daylight)
  expect verdict.mask.to_bytes() == frame.map(seen => if seen == 200 { u8(255) } else { u8(0) })
  if percent == 50 {
    camera.infrared.start_again(:learning, :uneven)
    expect verdict.reason == :lighting_change and camera.daylight == camera.infrared
  } else {
    expect verdict.reason == :learning
    expect camera.typical_values(:daylight, 0, 0).map(value => value.weight) == [31, 32]
  }
}

test "the sample's guess doesn't alter the answer, even if it's as wrong as it could be" {
  var camera = Camera.new(300, 220, Settings { learning_frames: 1 })
  _ = camera.observe(flat(100, 66_000), :daylight)

  // Either the sampled pixels change and no others, or all of the others do.
  (sampled, others) = each((u8(200), u8(100)), (u8(100), u8(200)))
  var frame = List.filled(66_000, others)
  for lane in 0..64 { frame[lane * 40_260 % 66_000] = sampled }
  guess = camera.daylight.guess_percent_unusual(frame, 100)

  verdict = camera.observe(frame, :daylight)
  weights = camera.typical_values(:daylight, 0, 0).map(value => value.weight)
  expect verdict.mask.to_bytes() == frame.map(seen => if seen == 200 { u8(255) } else { u8(0) })
  if sampled == 200 {
    expect guess == 100 and verdict.reason == :background and weights == [139, 8]
  } else {
    expect guess == 0 and verdict.reason == :lighting_change and weights == []
  }
}

test "the sample is corrected too, so a brighter frame doesn't look like a lighting change" {
  var camera = Camera.new(300, 220, Settings { learning_frames: 1, exposure_limit: 200 })
  _ = camera.observe(flat(100, 66_000), :daylight)

  frame = flat(150, 66_000)
  for _ in 0..20 {
    expect camera.observe(frame, :daylight).reason == :background
  }

  expect camera.daylight.guess_percent_unusual(frame, 150) == 0
  expect camera.daylight.guess_percent_unusual(frame, 100) == 100
}

test "a thin visitor is kept whether or not one patch has enough of it" {
  var camera = trained_camera()
  left = each(2, 3)
  verdict = camera.observe(with_dark((x, y) => left <= x < left + 5 and y < 2), :infrared)
  expect verdict.mask.count() == 10 and verdict.should_keep()
}

test "a visitor that's under half of visitor_side thick is kept if it's long enough" {
  var camera = trained_camera()
  top = each(0..height)
  verdict = camera.observe(with_dark((_, y) => y == top), :infrared)
  expect verdict.mask.count() == width and verdict.should_keep()
}

test "by default, a regular is skipped in the end, if it's in 3 frames of 20 but not of 60" {
  var camera = trained_camera(), kept = 0
  (period, expected) = each((20, 23), (60, 36))
  for number in 0..12 * period {
    frame = with_dark((x, y) => number % period < 3 and x < 3 and y < 3)
    kept += Int(camera.observe(frame, :infrared).should_keep())
  }

  expect kept == expected
}
