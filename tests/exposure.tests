// Frames whose exposure varies, through the public interface.

import trailcam { Camera, Patch, Reason, Settings, SetupError, TypicalValue }
import ./frames {
  brightnesses_at_corner, camera_after, flat, height, kept_of, outcome, painted, relearning, show,
  width,
}

// A frame with one brightness in its left half, and another in its right.
fn halves(left: u8, right: u8) -> List<u8> {
  List.filled_by(width * height, i => if i % width < width / 2 { left } else { right })
}

fn trained_on(frame: [u8], exposure_limit: Int = 200) -> Camera {
  camera_after(frame, Settings { exposure_limit })
}

test "a brighter frame is background, unless nothing is corrected" {
  var camera = trained_on(halves(80, 160))
  expect show(edit camera, halves(100, 200)) == (125, :background, 0)
  expect brightnesses_at_corner(camera) == [80]

  var uncorrected = trained_on(halves(80, 160), Settings {}.exposure_limit)
  expect show(edit uncorrected, halves(100, 200)) == (100, :lighting_change, 3072)
}

test "an exposure_limit that's out of range is refused" {
  expect Camera.new(width, height, Settings {
    exposure_limit: each(99, 201),
  }) fails :bad_exposure_limit

  expect "{SetupError.bad_exposure_limit}" == "exposure_limit has to be from 100 to 200"
}

test "a visitor in a brighter frame is found, and learned as corrected" {
  var camera = trained_on(halves(80, 160))
  patch = Patch { x: 8, y: 16, width: 8, height: 8, unusual_pixels: 16 }
  expect show(edit camera, painted(halves(100, 200), (10, 20, 4, 4), 30))
    == (125, :visitor(patch), 16)
  expect camera.typical_values(:infrared, 10, 20)[1]
    == TypicalValue { brightness: 24, spread: 12, weight: 8 }
}

test "a frame that's half as bright is background" {
  var camera = trained_on(halves(80, 160))
  expect show(edit camera, halves(40, 80)) == (50, :background, 0)
}

test "a change beyond exposure_limit is a lighting change, and the next frame is the reference" {
  var camera = trained_on(halves(80, 160), 150)
  expect show(edit camera, halves(40, 80)) == (67, :lighting_change, 3072)
  expect show(edit camera, halves(48, 96)) == (100, :learning, 3072)
  expect show(edit camera, halves(60, 120)) == (125, :learning, 0)
}

test "when half of the view changes, the darker ratio is the exposure" {
  (left, right, exposure) = each((u8(80), u8(200), 100), (u8(60), u8(160), 75))
  var camera = trained_on(halves(80, 160))
  verdict = camera.observe(halves(left, right), :infrared)
  expect outcome(verdict) == (exposure, :lighting_change, 1536)
  expect verdict.mask.to_bytes() == halves(0, 255)
}

test "an exposure's half is rounded up" {
  var camera = trained_on(flat(200))
  expect show(edit camera, flat(201)) == (101, :background, 0)
  expect brightnesses_at_corner(camera) == [199]
}

test "a blown-out sky is neither measured nor corrected" {
  var camera = trained_on(halves(255, 100))
  expect show(edit camera, halves(255, 150)) == (150, :background, 0)
}

test "a dark frame is only corrected if 128 points count" {
  patch = Patch { x: 0, y: 0, width: 8, height: 8, unusual_pixels: 56 }
  (lit, expected) = each((8, (150, Reason.background, 0)), (7, (100, Reason.visitor(patch), 336)))
  var camera = trained_on(painted(flat(10), (0, 0, lit, height), 100))
  expect show(edit camera, painted(flat(10), (0, 0, lit, height), 150)) == expected
}

test "each light has its own reference, and a refused frame is never one" {
  var camera = trained_on(halves(80, 160))
  expect camera.observe(List.filled(width * height + 1, u8(100)), :daylight) fails _
  expect show(edit camera, flat(200), :daylight) == (100, :learning, 3072)
  expect show(edit camera, flat(150), :daylight) == (75, :learning, 0)
  expect show(edit camera, halves(100, 200)) == (125, :background, 0)
}

test "cloud and sun in turn are all skipped, or all kept if nothing is corrected" {
  (exposure_limit, expected) = each((200, 0), (100, 960))
  var camera = trained_on(halves(80, 160), exposure_limit), kept = 0
  frames = [halves(100, 200), halves(80, 160)]
  for number in 0..960 {
    kept += Int(camera.observe(frames[number / 24 % 2], :infrared).should_keep())
  }

  expect kept == expected
}

test "a retry has a reference of its own" {
  var camera = Camera.new(width, height, Settings { exposure_limit: 125 })
  expect show(edit camera, halves(40, 80)) == (100, :learning, 3072)
  expect show(edit camera, halves(100, 200)) == (125, :lighting_change, 3072)
  expect show(edit camera, halves(80, 160)) == (100, :learning, 3072)
  expect show(edit camera, halves(88, 176)) == (110, :learning, 0)
}

test "a retry carries on through a change that leaves the corrected frame as bright" {
  var camera = Camera.new(width, height, Settings { exposure_limit: 200 })
  for frame in [halves(200, 40), halves(80, 160), halves(80, 160)] { _ = show(edit camera, frame) }

  // At an exposure of 125, the right edge has darkened as much as the left has brightened.
  frame = painted(painted(halves(100, 200), (0, 0, 20, height), 150), (44, 0, 20, height), 150)
  expect show(edit camera, frame) == (125, :learning, 1920)
}

test "an exposure that a large animal left stuck is freed, and a stoat is kept" {
  var camera = trained_on(flat(100))
  _ = kept_of(edit camera, painted(flat(100), (0, 0, 40, 48), 45), 3)
  for number in 1..=1000 {
    (exposure, reason, _) = show(edit camera, flat(100))
    expect exposure == if number <= 64 { 200 } else { 100 }
    expect (reason == :lighting_change) == (number == 64)
    if number > 64 {
      expect reason == if number <= 96 { :learning } else { :background }
    }
  }

  expect camera.observe(painted(flat(100), (48, 20, 10, 10), 83), :infrared).reason
    is :visitor(Patch { x: 48, y: 20, width: 8, height: 8, .. })
}

test "an exposure from 67 to 150 is never stuck" {
  var camera = trained_on(flat(100))
  expect kept_of(edit camera, flat(each(u8(67), 150)), 200) == 0
}

test "an exposure that's held at a limit of 150 is never stuck" {
  var camera = trained_on(flat(100), 150)
  for _ in 0..100 { expect show(edit camera, flat(160)) == (150, :background, 0) }
}

test "an exposure that's held at a limit of 151 is stuck in its 64th frame" {
  var camera = trained_on(flat(100), 151)
  for number, expected in List.filled(63, Reason.background) + relearning(4) {
    (exposure, reason, _) = show(edit camera, flat(160))
    expect reason == expected and exposure == (if number < 64 { 151 } else { 100 })
  }
}

test "an exposure of 66 or 151 is stuck in its 64th frame, across day, black or refused ones" {
  var camera = camera_after(flat(100), Settings { exposure_limit: 200, skip_black_frames: true })
  brightness = each(u8(66), 151)
  expect kept_of(edit camera, flat(brightness), 30) == 0
  match each("nothing", "daylight", "black", "refused") {
    "daylight" => _ = camera.observe(flat(100), :daylight)
    "black" => expect show(edit camera, flat(0)) == (100, :black, 0)
    "refused" => expect camera.observe([100], :infrared) fails _
    else => {}
  }

  expect kept_of(edit camera, flat(brightness), 33) == 0
  expect show(edit camera, flat(brightness)) == (Int(brightness), :lighting_change, 0)
  expect camera.typical_values(:infrared, 0, 0) == []
}

test "one ordinary exposure breaks a run of extreme ones" {
  var camera = trained_on(flat(100))
  for _ in 0..3 {
    expect kept_of(edit camera, flat(190), 63) + kept_of(edit camera, flat(100), 1) == 0
  }
}

test "a stuck exposure wipes the background during learning, and during a retry" {
  var camera = Camera.new(width, height, Settings { learning_frames: 100, exposure_limit: 200 })
  for _ in 0..2 {
    expect show(edit camera, flat(100)) == (100, :learning, 3072)
    for number in 1..64 {
      expect show(edit camera, flat([u8(60), 160][number % 2])).1 == :learning
    }

    expect show(edit camera, flat(160)) == (160, :lighting_change, 0)
    expect camera.frames_to_learn(:infrared) == 100
  }
}

// The rest are limits that README.md gives.
test "a visitor's 24 levels are counted after correction" {
  var camera = trained_on(halves(40, 80))
  expect show(edit camera, painted(halves(80, 160), (10, 20, 4, 4), 96)) == (200, :background, 0)
}

test "bright ground that's sometimes blown out is kept as a visitor" {
  var camera = trained_on(painted(flat(100), (0, 0, 8, 8), 220))
  patch = Patch { x: 0, y: 0, width: 8, height: 8, unusual_pixels: 64 }
  expect show(edit camera, painted(flat(125), (0, 0, 8, 8), 255)) == (125, :visitor(patch), 64)
}

test "an animal that covers most of a plain view sets the exposure, and one that fills it is lost" {
  var camera = trained_on(flat(100))
  expect show(edit camera, flat(60)) == (60, :background, 0)

  verdict = camera.observe(painted(flat(100), (0, 0, 48, height), 60), :infrared)
  expect verdict.exposure == 60 and verdict.should_keep()
  expect verdict.mask.to_bytes() == painted(flat(255), (0, 0, 48, height), 0)

  var textured = trained_on(halves(80, 160))
  expect textured.observe(flat(60), :infrared).should_keep()
}

test "an animal that covers all that's lit sets the exposure, however small that is" {
  lit = (20, 16, 24, 18)
  patch = Patch { x: 20, y: 16, width: 8, height: 8, unusual_pixels: 64 }
  (exposure_limit, expected) =
    each((100, (100, Reason.visitor(patch), 432)), (200, (50, Reason.background, 0)))
  var camera = trained_on(painted(flat(5), lit, 160), exposure_limit)
  expect show(edit camera, painted(flat(5), lit, 80)) == expected
}

test "an animal that leaves the exposure at 150 or less leaves it there for good" {
  var camera = trained_on(painted(flat(100), (0, 0, 40, 48), 67))
  _ = kept_of(edit camera, flat(100), 1000)
  expect show(edit camera, painted(flat(100), (48, 20, 10, 10), 89)) == (149, :background, 0)
}

test "correction can lose a pale animal on ground that was once blown out" {
  (exposure_limit, kept) = each((100, 1), (200, 0))
  var camera = trained_on(painted(flat(160), (0, 32, 64, 16), 255), exposure_limit)
  dimmed = painted(flat(96), (0, 32, 64, 16), 160)
  _ = kept_of(edit camera, dimmed, 40)
  expect kept_of(edit camera, painted(dimmed, (20, 34, 10, 10), 240), 1) == kept
}
