// Fronds that keep waving in steady light, even if they're faint or seldom pass.

import random
import trailcam { Camera, Settings }
import ./frames { camera_after, flat, kept_of, new_camera, painted, rests, spot, tiny_camera }

type PoseCount = Int where 2 <= it <= 4
type FramesInPose = Int where 1 <= it <= 5

test "fronds that keep waving are soon ignored, however much of the view they cover" (
  poses: PoseCount,
  frames_in_pose: FramesInPose,
  seed: u32,
) {
  var rng = random.new(seed)
  var camera = Camera.new(16, 4, Settings { still_frames: each(16, 32, 64) })
  cover = rng.float()
  scene = List.filled_by(16 * 4, _ => if rng.chance(cover) { 160 } else { 100 })
  sways = List.filled_by(poses, _ => rng.below(16))

  for number in 0..100 {
    sway = sways[number / frames_in_pose % poses]
    frame = List.filled_by(scene.size, i => u8(scene[(i + sway) % scene.size] + rng.below(4)))
    verdict = camera.observe(frame, :daylight)
    if number >= 2 * camera.learning_frames() { expect verdict.reason == :background }
  }
}

// A frame as a sensor gives it, with a deviation of 2.
fn noisy(frame: [u8], edit rng: random.Rng) -> List<u8> {
  frame.map(seen => u8((F64(seen) + 2.0 * rng.normal()).round().to_int_clamped(0, 255)))
}

test "a faint frond is learned under ordinary noise, and a visitor in front of it is still kept" {
  set_time_limit(120s)
  var camera = new_camera()
  var rng = random.new(1), kept = 0
  (ground, frond) = (flat(100), painted(flat(100), spot, each(u8(88), 92, 110, 112)))
  for _ in 0..32 { _ = camera.observe(noisy(ground, edit rng), :infrared) }
  for number in 0..8000 {
    frame = noisy(if number % 8 == 7 { frond[..] } else { ground[..] }, edit rng)
    is_kept = camera.observe(frame, :infrared).should_keep()
    if number >= 6400 { kept += Int(is_kept) }
  }

  expect kept <= 2

  for _ in 0..16 {
    frame = noisy(painted(ground, spot, 60), edit rng)
    expect camera.observe(frame, :infrared).reason is :visitor(_)
  }
}

test "a faint frond with two shades is learned" {
  var camera = camera_after(flat(100))
  for round in 0..500 {
    var kept = kept_of(edit camera, flat(100), 10)
    for shade in [u8(83), 90] {
      kept += kept_of(edit camera, painted(flat(100), spot, shade), 3)
    }

    if round >= 400 { expect kept == 0 }
  }
}

test "any shades that take turns often enough are all learned, however close they are" (seed: u32) {
  var rng = random.new(seed)
  (still_frames, one_in) = rests[rng.below(3)]
  (ground, reach) = (u8(rng.between(30, 220)), rng.between(8, 27))
  shades = List.filled_by(rng.between(2, min(4, one_in - 1)), i => {
    if i == 0 { ground } else { u8(ground + rng.between(-reach, reach)) }
  })

  var turns = shades.map(_ => rng.between(1, 12))
  while turns.any(turn => turn * one_in <= turns.sum()) {
    turns = shades.map(_ => rng.between(1, 12))
  }

  var camera = tiny_camera(still_frames, ground)
  _ = kept_of(edit camera, flat(ground, 4), rng.between(0, 1))
  for round in 0..310 {
    for i, shade in shades {
      kept = kept_of(edit camera, [shade, ground, ground, ground], turns[i])
      if round >= 300 { expect kept == 0 }
    }
  }
}

test "a frond is learned under ordinary noise, however faint it is" {
  (still_frames, one_in) = each(rests)
  (contrast, period) = (each(-20..=20), one_in / 2)
  var camera = Camera.new(16, 9, Settings { visitor_side: 4, still_frames })
  var rng = random.new(1), kept = 0
  ground = flat(100, 16 * 9)
  frond = painted(ground, (0, 0, 7, 9), u8(100 + contrast), 16)
  for number in 0..3000 {
    is_frond = number >= 32 and number % period == 0
    frame = noisy(if is_frond { frond[..] } else { ground[..] }, edit rng)
    is_kept = camera.observe(frame, :infrared).should_keep()
    if number >= 2000 { kept += Int(is_kept) }
  }

  expect kept == 0
}

// Returns how many of its last 100 passes were kept.
fn passes(still_frames: Int, first: Int, period: Int) -> Int {
  var camera = camera_after(flat(100), Settings { still_frames }), kept = 0
  _ = kept_of(edit camera, flat(100), first - 32)
  for round in 0..300 {
    passing = kept_of(edit camera, painted(flat(100), spot, 160), 1)
    if round >= 200 { kept += passing }
    expect kept_of(edit camera, flat(100), period - 1) == 0
  }

  kept
}

test "a frond in more than 1 frame in 16, 8 or 4 is learned, and one in 17, 9 or 5 never is" {
  ((still_frames, one_in), first) = (each(rests), each(32, 33))
  expect passes(still_frames, first, one_in - 1) == 0
  expect passes(still_frames, first, one_in + 1) == 100
}

// Weights fade on every other frame, so one that's only ever seen between those gains nothing.
test "a frond in exactly 1 frame in 16, 8 or 4 is learned or not, by which frames those are" {
  (still_frames, one_in) = each(rests)
  expect passes(still_frames, 32, one_in) == 100 and passes(still_frames, 33, one_in) == 0
}

test "a frond that passes just often enough is learned, whichever frames it's in" (seed: u32) {
  var rng = random.new(seed)
  (still_frames, one_in) = rests[rng.below(3)]
  sightings = rng.between(1, 4)
  var frames =
    List.filled_by(sightings * one_in - 1, i => if i < sightings { u8(160) } else { 100 })
  rng.shuffle(edit frames)

  var camera = tiny_camera(still_frames)
  _ = kept_of(edit camera, flat(100, 4), rng.between(0, 1))
  for round in 0..310 {
    for seen in frames {
      kept = kept_of(edit camera, [seen, 100, 100, 100], 1)
      if round >= 300 { expect kept == 0 }
    }
  }
}

// This is a limit that README.md gives. The ground matches 108 just after it has moved up to 100.
test "a shade that the ground matches only some of the time may never get a value of its own" {
  var camera = tiny_camera(64), kept = 0
  for round in 0..400 {
    for shade in [u8(99), 100, 108, 99, 108, 100, 99, 108, 99, 100, 100] {
      is_kept = camera.observe([shade, 100, 100, 100], :infrared).should_keep()
      if round >= 300 { kept += Int(is_kept) }
    }
  }

  expect kept == 100
}
