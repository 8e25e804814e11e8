// Fronds that are faint, or that seldom pass.

import random
import trailcam { Camera, Settings }
import ./frames { camera_after, flat, height, kept_of, painted, spot, width }

// A frame as a sensor gives it, with a deviation of 2.
fn noisy(frame: [u8], edit rng: random.Rng) -> List<u8> {
  frame.map(seen => u8((F64(seen) + 2.0 * rng.normal()).round().to_int_clamped(0, 255)))
}

test "a faint frond is learned under ordinary noise, and a visitor in front of it is still kept" {
  set_time_limit(120s)
  var camera = Camera.new(width, height, Settings { visitor_side: 4 })
  var rng = random.new(1), kept = 0
  (ground, frond) = (flat(100), painted(flat(100), spot, each(u8(88), 92, 110, 112)))
  for _ in 0..32 { _ = camera.observe(noisy(ground, edit rng), :infrared) }
  for number in 0..8000 {
    frame = noisy(if number % 8 == 7 { frond[..] } else { ground[..] }, edit rng)
    is_kept = camera.observe(frame, :infrared).should_keep()
    if number >= 6400 { kept += Int(is_kept) }
  }

  expect kept <= 2

  for _ in 0..16 {
    frame = noisy(painted(ground, spot, 60), edit rng)
    expect camera.observe(frame, :infrared).reason is :visitor(_)
  }
}

test "so is a faint frond with two shades" {
  var camera = camera_after(flat(100))
  for round in 0..500 {
    var kept = kept_of(edit camera, flat(100), 10)
    for shade in [u8(83), 90] {
      kept += kept_of(edit camera, painted(flat(100), spot, shade), 3)
    }

    if round >= 400 { expect kept == 0 }
  }
}
