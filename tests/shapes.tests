// Visitors that are too thin for any one patch to have enough of them.

import random
import trailcam { Camera, Patch, Reason, Settings }
import ./frames { Rectangle, camera_after, flat, painted, trained }

fn camera_for(width: Int, height: Int, visitor_side: Int? = none) -> Camera {
  trained(Camera.new(width, height, Settings { visitor_side }), flat(100, width * height))
}

// A camera's reason for a frame of dark shapes on flat ground.
fn reason_from(take camera: Camera, shapes: [Rectangle]) -> Reason {
  var frame = flat(100, camera.width * camera.height)
  for shape in shapes { frame = painted(frame, shape, 30, camera.width) }
  camera.observe(frame, :infrared).reason
}

fn reason_for(shapes: [Rectangle]) -> Reason { reason_from(camera_after(flat(100)), shapes) }

fn visitor(rectangle: Rectangle, unusual_pixels: Int) -> Reason {
  (x, y, width, height) = rectangle
  :visitor(Patch { x, y, width, height, unusual_pixels })
}

test "a distant stoat is kept by a default camera" {
  reason = reason_from(camera_for(1920, 1080), [(900, 500, 120, 16)])
  expect reason == visitor((900, 500, 120, 16), 1920)
  expect "{reason}" == "a visitor near (960, 508)"
}

test "a line is a visitor if it has visitor_side squared pixels" {
  expect reason_for([(10, 20, 16, 1)]) == visitor((10, 20, 16, 1), 16)
  expect reason_for([(10, 20, 15, 1)]) == :background
}

test "pixels aren't joined around the end of a row, or at their corners" {
  expect reason_for([(56, 20, 8, 1), (0, 21, 8, 1)]) == :background
  expect reason_for(List.filled_by(40, i => (i, i, 1, 1))) == :background
}

test "the largest group is named, or on a tie the one that starts first" {
  expect reason_for([(2, 5, 16, 1), (50, 10, 1, 20)]) == visitor((50, 10, 1, 20), 20)
  expect reason_for([(2, 5, 16, 1), (50, 4, 1, 16)]) == visitor((50, 4, 1, 16), 16)
}

test "a patch that has a visitor is named before a larger group" {
  expect reason_for([(2, 5, 40, 1), (40, 32, 4, 4)]) == visitor((36, 28, 8, 8), 16)
}

test "every unusual pixel in a group's rectangle is counted" {
  expect reason_for([(10, 10, 10, 1), (10, 10, 1, 10), (18, 18, 1, 1)])
    == visitor((10, 10, 10, 10), 20)
}

type Side = Int where 1 <= it <= 6

test "a visitor that's all in one piece is kept, whatever its shape or place" (
  side: Side,
  seed: u32,
) {
  var rng = random.new(seed), shape = Set<Rectangle>()
  (width, height) = (rng.between(side, 70), rng.between(side, 20))
  var x = rng.below(width), y = rng.below(height), heading = (0, 0)
  while shape.size < side * side {
    shape.add((x, y, 1, 1))
    if rng.chance(0.3) { heading = [(1, 0), (-1, 0), (0, 1), (0, -1)][rng.below(4)] }
    (x, y) = ((x + heading.0).clamp(0, width - 1), (y + heading.1).clamp(0, height - 1))
  }

  camera = camera_for(width, height, side)
  expect reason_from(camera, shape.keys()) != :background
}

// The search only starts from every third row here, and every 48th column.
test "the smallest visitor is found wherever it lies on the search's grid" {
  (width, height) = each((144, 1), (72, 2), (48, 3))
  camera = camera_for(200, 12, 12)
  for left in 0..=50 {
    for top in 0..=3 {
      shape = (left, top, width, height)
      expect reason_from(camera, [shape]) == visitor(shape, 144)
    }
  }
}

test "a tie goes to the group that starts first, even if it's found second" {
  camera = camera_for(200, 12, 12)
  hook: List<Rectangle> = [(1, 1, 1, 2), (1, 3, 142, 1)]
  expect reason_from(camera, hook + [(52, 1, 144, 1)]) == visitor((1, 1, 142, 3), 144 + 91)
}

// This is a limit that README.md gives.
test "a stem across a thin animal can leave two pieces that are each too small" {
  var camera = camera_after(flat(100)), other = copy camera
  animal = painted(flat(100), (10, 20, 31, 1), 30)
  whole = camera.observe(animal, :infrared)
  expect whole.reason == visitor((10, 20, 31, 1), 31) and whole.mask.count() == 31

  crossed = other.observe(painted(animal, (25, 20, 1, 1), 100), :infrared)
  expect crossed.reason == :background and crossed.mask.count() == 30
}
