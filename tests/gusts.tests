// A thicket that fills the view, and that the wind only moves now and then.

import random
import trailcam { Camera, Settings }
import ../bench/card { Card, Site }
import ./frames {
  brightnesses_at_corner, camera_after, flat, height, kept_of, new_camera, painted, reasons_of,
  relearning, spot, width,
}

// Upright stripes, 4 pixels wide.
fn stripes(first: u8, second: u8) -> List<u8> {
  List.filled_by(width * height, i => if i % 8 < 4 { first } else { second })
}

const calm = stripes(100, 160)
const gust = stripes(160, 100)

test "a thicket in gusts is learned, and visitors and lighting changes are still noticed" {
  (gusty, still) = each((5, 35), (40, 40))
  var camera = camera_after(calm)
  for start in 0..4000 by gusty + still {
    kept = kept_of(edit camera, gust, gusty) + kept_of(edit camera, calm, still)
    if start >= 2000 { expect kept == 0 }
  }

  expect camera.observe(painted(gust, spot, 30), :infrared).reason is :visitor(_)
  expect camera.observe(flat(220), :infrared).reason == :lighting_change
  for _ in 0..32 {
    expect camera.observe(flat(220), :infrared).reason == :learning
  }

  expect camera.observe(painted(flat(220), spot, 100), :infrared).reason is :visitor(_)
}

test "the benchmark's thicket is learned when it only moves in gusts" {
  var thicket = Card.new(Site { width, height, fern_reach: 100.0, fern_contrast: 25.0 })
  poses = List.filled_by(6, _ => {
    thicket.advance()
    copy thicket.frame
  })

  var camera = Camera.new(width, height, Settings { visitor_side: 8 }), kept = 0
  for number in 0..1000 {
    pose = if number % 20 < 10 { 0 } else { 1 + number % 5 }
    verdict = camera.observe(poses[pose], :daylight)
    if number >= 500 { kept += Int(verdict.should_keep()) }
  }

  expect kept == 0
}

type FramesInGust = Int where 1 <= it <= 200

// The fronds are in each pose often enough for `still_frames`, and no pose is away for so long that
// it goes stale.
test "fronds that only move in gusts are learned, however long the gusts and the lulls" (
  gusty: FramesInGust,
  seed: u32,
) {
  var rng = random.new(seed)
  (still_frames, rarest) = [(16, 15), (32, 7), (64, 3)][rng.below(3)]
  learning_frames = [1, 7, 8, 32, 300][rng.below(5)]
  var camera = Camera.new(16, 4, Settings { learning_frames, still_frames })
  still = rng.between(gusty, min(gusty * (rarest - 1), 200))

  cover = 0.25 + rng.float() / 2.0
  at_rest = List.filled_by(16 * 4, _ => if rng.chance(cover) { u8(160) } else { 100 })
  var blown = copy at_rest
  rng.shuffle(edit blown)

  for _ in 0..learning_frames + rng.below(300) { _ = camera.observe(at_rest, :daylight) }

  // A gust that's too small for a lighting change is learned at the settled pace. Each round then
  // adds a gain for each of its frames, and loses 1 for every other frame of the lull.
  rounds = Int(128).ceil_div(gusty * 128 / still_frames - still.ceil_div(2)) + 6
  settled = rounds * (gusty + still) + 2 * learning_frames
  for number in 0..settled + 2 * (gusty + still) {
    frame = if number % (gusty + still) < gusty { blown[..] } else { at_rest[..] }
    verdict = camera.observe(frame, :daylight)
    if number >= settled { expect verdict.reason == :background }
  }
}

test "a lone change wipes the background, since the camera may have been knocked" {
  var camera = camera_after(calm)
  expect reasons_of(edit camera, gust, 40) == relearning(7)

  verdict = camera.observe(painted(gust, (20, 20, 4, 4), 160), :infrared)
  expect verdict.reason is :visitor(_) and verdict.mask.count() == 16
}

fn was_wiped(camera: Camera) -> Bool { camera.typical_values(:infrared, 0, 0) == [] }

// A camera that has been wiped by one even change, and has learned the gust since.
fn knocked_camera() -> Camera {
  var camera = camera_after(calm)
  _ = kept_of(edit camera, gust, 40)
  camera
}

test "a second change is a gust if it's within 256 frames, and is kept with the next 32 anyway" {
  var camera = camera_after(calm)

  // Calm isn't background yet, so its next frame is a gust too, except in a retry or after a wipe.
  (apart, kept) = each((2, 32), (40, 33), (256, 33), (257, 32))
  _ = kept_of(edit camera, gust, apart)
  expect camera.observe(calm, :infrared).reason == :lighting_change
  expect was_wiped(camera) == (apart > 256)
  expect kept_of(edit camera, calm, 40) == kept
}

test "black frames don't count toward the 256 frames between gusts" {
  var camera = camera_after(calm, Settings { skip_black_frames: true })
  _ = kept_of(edit camera, gust, 40)
  is_black = each(true, false)
  _ = kept_of(edit camera, if is_black { flat(0) } else { copy gust }, 300)
  expect camera.observe(calm, :infrared).reason == :lighting_change
  expect brightnesses_at_corner(camera) == if is_black { [160, 100] } else { [] }
}

test "a change isn't a gust unless the last one was even, and in the same light" {
  var camera = camera_after(flat(50))
  for frame in [gust, calm, calm] { _ = camera.observe(frame, :daylight) }
  _ = kept_of(edit camera, calm, 40)
  expect camera.observe(gust, :infrared).reason == :lighting_change and was_wiped(camera)
}

test "light that changes over the whole frame wipes the background, at once or in a fade" {
  var camera = knocked_camera()
  step = each(-60, -9, -8, -4, 4, 8, 9, 60)
  for shift in 1..=60 / step.abs() {
    frame = gust.map(seen => u8(seen + shift * step))
    if camera.observe(frame, :infrared).reason == :lighting_change { break }
  }

  expect was_wiped(camera)
}

test "light that drifts up, and drops back to where it was, wipes the background" {
  var camera = knocked_camera()
  for shift in 0..30 {
    expect kept_of(edit camera, gust.map(seen => u8(seen + shift)), 2) == 0
  }

  expect camera.observe(gust, :infrared).reason == :lighting_change and was_wiped(camera)
}

test "a gust is learned in a frame that's large enough to be sampled" {
  var camera = Camera.new(320, 220, Settings { learning_frames: 8 })
  poses = [calm, gust].map(pose => List.filled_by(320 * 220, i => pose[i % 8]))
  for pose in [0, 1, 0] { _ = kept_of(edit camera, poses[pose], 10) }
  for pose in poses { expect kept_of(edit camera, pose, 1) == 0 }
}

// The rest are limits that README.md gives.
test "a camera that's knocked twice keeps the view in between, which can hide a visitor" {
  var camera = knocked_camera()
  _ = kept_of(edit camera, calm, 40)
  expect camera.observe(painted(calm, (20, 20, 4, 4), 100), :infrared).reason == :background
}

test "correcting exposure takes a gust in regular stripes for a change of light" {
  var camera = camera_after(calm, Settings { exposure_limit: 200 })
  for frame in [gust, calm, gust] {
    verdict = camera.observe(frame, :infrared)
    expect verdict.exposure == 63 and verdict.reason == :lighting_change and was_wiped(camera)
    _ = kept_of(edit camera, frame, 39)
  }
}

test "correcting exposure keeps every frame of stripes that swap in steady light" {
  (exposure_limit, expected) = each((100, 0), (200, 120))
  var camera = new_camera(Settings { exposure_limit }), kept = 0
  turn = each(1, 3)
  for start in 0..240 by 2 * turn {
    in_round = kept_of(edit camera, calm, turn) + kept_of(edit camera, gust, turn)
    if start >= 120 { kept += in_round }
  }

  expect kept == expected
}
