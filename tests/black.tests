// Frames where the flash failed, through the public interface.

import trailcam { Light, Patch, Reason, Settings, TypicalValue, WrongFrameSize }
import ./frames { camera_after, flat, height, kept_of, new_camera, painted, show, trained, width }

const skipping = Settings { skip_black_frames: true }
const square = (10, 20, 4, 4)
const kiwi = painted(flat(100), square, 0)
const kiwi_patch = Patch { x: 8, y: 16, width: 8, height: 8, unusual_pixels: 16 }

test "a black frame is skipped, and doesn't wipe the background" {
  var camera = camera_after(flat(100), skipping)
  verdict = camera.observe(flat(0), :infrared)
  expect verdict.reason == :black and not verdict.should_keep()
  expect "{verdict.reason}" == "too dark to show anything"
  expect verdict.exposure == 100 and verdict.mask.count() == 0
  expect verdict.mask.to_bytes() == flat(0)
  expect show(edit camera, flat(100)) == (100, :background, 0)
}

test "by default, a failed flash is a lighting change" {
  var camera = camera_after(flat(100))
  expect show(edit camera, flat(0)) == (100, :lighting_change, 3072)
  expect show(edit camera, flat(100)) == (100, :learning, 3072)
}

test "a frame with one pixel of 16 isn't black" {
  var camera = camera_after(flat(100), skipping), frame = flat(15)
  expect show(edit camera, frame) == (100, :black, 0)
  frame[47 * width + 63] = 16
  expect show(edit camera, frame) == (100, :lighting_change, 3072)
}

test "nothing is learned and nothing fades in a long run of black frames" {
  var camera = camera_after(flat(100), skipping)
  for _ in 0..600 { expect show(edit camera, flat(0)) == (100, :black, 0) }
  expect camera.typical_values(:infrared, 0, 0)
    == [TypicalValue { brightness: 100, spread: 8, weight: 255 }]
  expect show(edit camera, kiwi) == (100, :visitor(kiwi_patch), 16)
}

test "a black frame isn't corrected, and leaves the reference alone" {
  var camera = camera_after(flat(100), Settings { ..skipping, exposure_limit: 200 })
  expect show(edit camera, flat(5)) == (100, :black, 0)
  expect show(edit camera, flat(125)) == (125, :background, 0)
}

test "black frames don't count toward still_frames, or rest the spot" {
  var camera = camera_after(flat(100), skipping)
  for visit in 1..=17 {
    expected: Reason = if visit <= 16 { :visitor(kiwi_patch) } else { :background }
    expect camera.observe(kiwi, :infrared).reason == expected
    expect show(edit camera, flat(0)) == (100, :black, 0)
  }
}

test "a daylight frame can be black, and one of the wrong size is still refused" {
  var camera = trained(camera_after(flat(100), skipping), flat(200), :daylight)
  expect show(edit camera, flat(0), :daylight) == (100, :black, 0)
  expect camera.observe(flat(0)[..3071], :daylight) fails WrongFrameSize { actual: 3071, .. }
  expect camera.observe([], :daylight) fails WrongFrameSize { actual: 0, .. }
  expect show(edit camera, flat(200), :daylight) == (100, :background, 0)
}

test "a black frame is kept during learning, but doesn't count toward it" {
  var camera = camera_after(flat(100), skipping)
  expect show(edit camera, flat(200)) == (100, :lighting_change, 3072)

  // The day has never been learned, and the night is starting again.
  light = each(Light.all)
  for seen in 0..32 {
    expect show(edit camera, flat(0), light) == (100, :learning, 0)
    expect camera.frames_to_learn(light) == 32 - seen
    expect camera.observe(flat(200), light).reason == :learning
  }

  expect show(edit camera, flat(0), light) == (100, :black, 0)
}

test "a black frame is never the first of a spell" {
  var camera = new_camera(Settings { ..skipping, exposure_limit: 200 })
  expect camera.observe(flat(0), :infrared).should_keep()
  expect camera.typical_values(:infrared, 0, 0) == []
  expect show(edit camera, flat(100)) == (100, :learning, 3072)
  expect show(edit camera, flat(125)) == (125, :learning, 0)
}

test "a retry looks past a black frame, to the one before" {
  var camera = new_camera(skipping)
  for brightness in [u8(200), 100, 100, 0] { _ = show(edit camera, flat(brightness)) }
  as_bright = List.filled_by(width * height, i => if i % 2 == 0 { u8(50) } else { 150 })
  expect show(edit camera, as_bright) == (100, :learning, 3072)
}

// The rest are limits that README.md gives.
test "a dark animal that hides everything that's lit is lost" {
  (skip_black_frames, expected) = each((true, Reason.black), (false, Reason.visitor(kiwi_patch)))
  var camera = camera_after(painted(flat(5), square, 100), Settings { skip_black_frames })
  expect camera.observe(painted(flat(5), square, 0), :infrared).reason == expected
}

test "a view that's black when it's empty is never learned" {
  (skip_black_frames, expected) = each((true, Reason.learning), (false, Reason.background))
  var camera = new_camera(Settings { skip_black_frames })
  _ = kept_of(edit camera, flat(5), 40)
  expect show(edit camera, flat(5)) == (100, expected, 0)
}

test "one weak flash before the flash dies has every black frame kept" {
  var camera = camera_after(flat(100), skipping)
  expect camera.observe(flat(50), :infrared).reason == :lighting_change
  for _ in 0..600 {
    expect camera.observe(flat(0), :infrared).reason == :learning
  }

  expect camera.frames_to_learn(:infrared) == 32
}

test "by default, a failed flash is a visitor if under half of the view is lit" {
  patch = Patch { x: 0, y: 28, width: 8, height: 8, unusual_pixels: 64 }
  (skip_black_frames, reason, unusual) =
    each((false, Reason.visitor(patch), 1280), (true, Reason.black, 0))
  var camera = camera_after(painted(flat(5), (0, 28, 64, 20), 100), Settings { skip_black_frames })
  expect show(edit camera, flat(5)) == (100, reason, unusual)
}

test "by default, failed flashes that are learned can hide a dark animal" {
  skip_black_frames = each(false, true)
  view = painted(flat(5), (0, 28, 64, 20), 100)
  var camera = camera_after(view, Settings { skip_black_frames })
  _ = kept_of(edit camera, flat(5), 20) + kept_of(edit camera, view, 1)
  expect kept_of(edit camera, painted(view, (20, 30, 10, 10), 10), 1) == Int(skip_black_frames)
}
