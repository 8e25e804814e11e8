// Animals that stay at one spot, or keep coming back to it.

import random
import trailcam { Camera, Light, Reason, Settings, TypicalValue }
import ./frames {
  camera_after, flat, kept_of, new_camera, painted, reasons_of, relearning, rests, spot,
  tiny_camera, trained,
}

const kiwi = painted(flat(100), spot, 30)

test "a kiwi that stands still is kept for still_frames frames" {
  (still_frames, weight) = each((16, u8(8)), (32, u8(4)), (64, u8(2)))
  light = each(Light.all)
  var camera = trained(new_camera(Settings { still_frames }), flat(100), light)
  for number in 0..100 {
    expect camera.observe(kiwi, light).should_keep() == (number < still_frames)
    if number == 0 {
      expect camera.typical_values(light, 20, 20)[1]
        == TypicalValue { brightness: 30, spread: 12, weight }
    }
  }
}

test "a regular in 3 frames of every 20 is always kept with a still_frames of 64" {
  (still_frames, expected) = each((16, 25), (32, 125), (64, 150))
  var camera = camera_after(flat(100), Settings { still_frames }), kept = 0
  for number in 0..1000 {
    has_kiwi = number % 20 < 3
    is_kept = camera.observe(if has_kiwi { copy kiwi } else { flat(100) }, :infrared).should_keep()
    expect has_kiwi or not is_kept
    kept += Int(is_kept)
  }

  expect kept == expected
}

// Shows a tiny camera a visit and then an absence, and returns whether all of the visit was kept.
fn visit(edit camera: Camera, stay: Int, absence: Int) -> Bool {
  kept = kept_of(edit camera, [30, 100, 100, 100], stay)
  _ = kept_of(edit camera, flat(100, 4), absence)
  kept == stay
}

test "a regular is never skipped if it stays away for long enough after each visit" (seed: u32) {
  var rng = random.new(seed)
  (still_frames, rest) = rests[rng.below(3)]
  var camera = tiny_camera(still_frames)
  longest = rng.between(1, still_frames)
  for _ in 0..200 / longest {
    stay = rng.between(1, longest)
    expect visit(edit camera, stay, stay * rest + rng.below(2))
  }
}

test "a regular that doesn't stay away for long enough is skipped in the end" {
  (still_frames, rest) = each(rests)
  var camera = tiny_camera(still_frames), kept = 0
  while kept < 300 and visit(edit camera, 2, 2 * rest - 1) { kept += 1 }
  expect kept < 300
}

test "still_frames outlasts a lighting change" {
  var camera = tiny_camera(64)
  expect camera.observe(flat(200, 4), :infrared).reason == :lighting_change
  _ = kept_of(edit camera, flat(100, 4), 32)
  expect visit(edit camera, 64, 0) and not visit(edit camera, 1, 0)
}

// The rest are limits that README.md gives.
test "an animal that's large enough to be a lighting change is kept for learning_frames + 1" {
  var camera = camera_after(flat(100), Settings { still_frames: 64 }), other = copy camera
  reasons = reasons_of(edit camera, painted(flat(100), (0, 0, 31, 48), 30), 100)
  expect reasons[..64].all(reason => reason is :visitor(_))
  expect reasons[64..] == List.filled(36, Reason.background)

  expect reasons_of(edit other, painted(flat(100), (0, 0, 32, 48), 30), 100) == relearning(67)
}

test "during learning, an animal that takes a pixel's first slot drops out of the mask" {
  var camera = new_camera(Settings { learning_frames: 100 })
  _ = camera.observe(kiwi, :infrared)
  _ = kept_of(edit camera, flat(100), 70)
  for unusual in [100, 0, 0] {
    verdict = camera.observe(painted(flat(100), spot, 200), :infrared)
    expect verdict.reason == :learning and verdict.mask.count() == unusual
  }
}

test "an animal that stayed can hide the next, after 200 empty frames" {
  var camera = camera_after(flat(100), Settings { still_frames: each(16, 64) })
  _ = kept_of(edit camera, kiwi, 300) + kept_of(edit camera, flat(100), 200)
  expect kept_of(edit camera, painted(flat(100), (22, 22, 6, 6), 35), 1) == 0
}

test "an animal that's in six frames of learning is skipped when it comes back" {
  var camera = new_camera()
  for (frame, times) in [(flat(100), 10), (copy kiwi, 6), (flat(100), 100)] {
    _ = kept_of(edit camera, frame, times)
  }

  expect kept_of(edit camera, kiwi, 1) == 0
}

test "with learning_frames under 8, an animal in the first frame is background at once" {
  (learning_frames, kept) = each((7, 0), (8, 1))
  var camera = new_camera(Settings { learning_frames })
  _ = kept_of(edit camera, kiwi, 1) + kept_of(edit camera, flat(100), learning_frames - 1)
  expect kept_of(edit camera, kiwi, 1) == kept
}

test "shade that has gone can hide a kiwi, until it goes stale" {
  (absence, kept) = each((250, 0), (260, 1))
  var camera = camera_after(painted(flat(160), (0, 0, 28, 48), 40))
  _ = kept_of(edit camera, flat(160), absence)
  expect kept_of(edit camera, painted(flat(160), (10, 20, 10, 10), 40), 1) == kept
}

test "a retry that carries on learns both lightings, and the old one can hide a kiwi" {
  var camera = new_camera()
  is_retry = each(true, false)
  if is_retry {
    _ = kept_of(edit camera, flat(100), 3) + kept_of(edit camera, flat(200), 1)
  }

  (before, after) = (painted(flat(160), (0, 0, 32, 48), 40), painted(flat(40), (0, 0, 32, 48), 160))
  _ = kept_of(edit camera, before, 8) + kept_of(edit camera, after, 200)
  expect kept_of(edit camera, painted(after, (10, 20, 10, 10), 40), 1) == Int(not is_retry)
}
