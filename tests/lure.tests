// Animals that stay at one spot, or keep coming back to it.

import random
import trailcam { Camera, Light, Reason, Settings, TypicalValue }
import ./frames { camera_after, flat, painted, reasons_of, relearning, spot }

const width = 64
const height = 48

// A flat background, with or without a kiwi at the lure.
fn frame(has_kiwi: Bool) -> List<u8> {
  List.filled_by(width * height, i => {
    if has_kiwi and 20 <= i % width < 30 and 20 <= i / width < 30 { u8(30) } else { u8(100) }
  })
}

fn trained_camera(still_frames: Int, light: Light) -> Camera {
  var camera = Camera.new(width, height, Settings { visitor_side: 4, still_frames })
  for _ in 0..32 { _ = camera.observe(frame(false), light) }
  camera
}

test "a kiwi that stands still is kept for still_frames frames" {
  (still_frames, weight) = each((16, u8(8)), (32, u8(4)), (64, u8(2)))
  light = each(Light.all)
  var camera = trained_camera(still_frames, light)
  for number in 0..100 {
    expect camera.observe(frame(true), light).should_keep() == (number < still_frames)
    if number == 0 {
      expect camera.typical_values(light, 20, 20)[1]
        == TypicalValue { brightness: 30, spread: 12, weight }
    }
  }
}

test "a regular in 3 frames of every 20 is always kept by the slowest camera" {
  (still_frames, expected) = each((16, 25), (32, 125), (64, 150))
  var camera = trained_camera(still_frames, :infrared), kept = 0
  for number in 0..1000 {
    has_kiwi = number % 20 < 3
    is_kept = camera.observe(frame(has_kiwi), :infrared).should_keep()
    expect has_kiwi or not is_kept
    kept += Int(is_kept)
  }

  expect kept == expected
}

// For each `still_frames`, how many empty frames make up for one with the animal in it.
const rests = [(16, 16), (32, 8), (64, 4)]

// A camera of four pixels is quick enough for thousands of frames.
const empty: List<u8> = [100, 100, 100, 100]
const visited: List<u8> = [30, 100, 100, 100]

fn tiny_camera(still_frames: Int) -> Camera {
  var camera = Camera.new(2, 2, Settings { still_frames })
  for _ in 0..32 { _ = camera.observe(empty, :infrared) }
  camera
}

// Returns whether all of the visit was kept.
fn visit(edit camera: Camera, stay: Int, absence: Int) -> Bool {
  var kept = 0
  for _ in 0..stay {
    kept += Int(camera.observe(visited, :infrared).should_keep())
  }

  for _ in 0..absence { _ = camera.observe(empty, :infrared) }
  kept == stay
}

test "a regular is never skipped if it stays away for long enough after each visit" (seed: u32) {
  var rng = random.new(seed)
  (still_frames, rest) = rests[rng.below(3)]
  var camera = tiny_camera(still_frames)
  longest = rng.between(1, still_frames)
  for _ in 0..200 / longest {
    stay = rng.between(1, longest)
    expect visit(edit camera, stay, stay * rest + rng.below(2))
  }
}

test "one that comes back any sooner is skipped in the end" {
  (still_frames, rest) = each(rests)
  var camera = tiny_camera(still_frames), kept = 0
  while kept < 300 and visit(edit camera, 2, 2 * rest - 1) { kept += 1 }
  expect kept < 300
}

test "still_frames outlasts a lighting change" {
  var camera = tiny_camera(64)
  expect camera.observe([200, 200, 200, 200], :infrared).reason == :lighting_change
  for _ in 0..32 { _ = camera.observe(empty, :infrared) }
  expect visit(edit camera, 64, 0) and not visit(edit camera, 1, 0)
}

// The rest are limits that README.md gives.
test "an animal that's large enough to be a lighting change is kept for learning_frames + 1" {
  var camera = camera_after(flat(100), Settings { still_frames: 64 }), other = copy camera
  reasons = reasons_of(edit camera, painted(flat(100), (0, 0, 31, 48), 30), 100)
  expect reasons[..64].all(reason => reason is :visitor(_))
  expect reasons[64..] == List.filled(36, Reason.background)

  expect reasons_of(edit other, painted(flat(100), (0, 0, 32, 48), 30), 100) == relearning(67)
}

test "during learning, an animal that takes a pixel's first slot drops out of the mask" {
  var camera = Camera.new(width, height, Settings { visitor_side: 4, learning_frames: 100 })
  _ = camera.observe(painted(flat(100), spot, 30), :infrared)
  _ = reasons_of(edit camera, flat(100), 70)
  for unusual in [100, 0, 0] {
    verdict = camera.observe(painted(flat(100), spot, 200), :infrared)
    expect verdict.reason == :learning and verdict.mask.count() == unusual
  }
}
