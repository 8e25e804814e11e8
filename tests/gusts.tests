// A thicket that fills the view, and that the wind only moves now and then.

import trailcam { Reason }
import ./frames { camera_after, flat, height, kept_of, painted, spot, width }

// Upright stripes, 4 pixels wide.
fn stripes(first: u8, second: u8) -> List<u8> {
  List.filled_by(width * height, i => if i % 8 < 4 { first } else { second })
}

const calm = stripes(100, 160)
const gust = stripes(160, 100)

test "a thicket in gusts is learned, and visitors and lighting changes are still noticed" {
  (gusty, still) = each((5, 35), (40, 40))
  var camera = camera_after(calm)
  for start in 0..4000 by gusty + still {
    kept = kept_of(edit camera, gust, gusty) + kept_of(edit camera, calm, still)
    if start >= 2000 { expect kept == 0 }
  }

  expect camera.observe(painted(gust, spot, 30), :infrared).reason is :visitor(_)
  expect camera.observe(flat(220), :infrared).reason == :lighting_change
  for _ in 0..32 {
    expect camera.observe(flat(220), :infrared).reason == :learning
  }

  expect camera.observe(painted(flat(220), spot, 100), :infrared).reason is :visitor(_)
}

test "a lone change wipes the background, since the camera may have been knocked" {
  var camera = camera_after(calm)
  reasons = List.filled_by(40, _ => camera.observe(gust, :infrared).reason)
  expect reasons
    == [Reason.lighting_change]
      + List.filled(32, Reason.learning)
      + List.filled(7, Reason.background)

  verdict = camera.observe(painted(gust, (20, 20, 4, 4), 160), :infrared)
  expect verdict.reason is :visitor(_) and verdict.mask.count() == 16
}
