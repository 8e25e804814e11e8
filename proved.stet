// Rules about runs of frames. This file is only here for its proofs, and users can't import it.

import ./model/pixel { Pace }
import ./trailcam { Camera, Light, Settings }

pub data Shot { frame: List<u8>, light: Light }

// Whether the camera keeps the next `count` shots in this light, with any others among them.
fn keeps_next(edit camera: Camera, shots: [Shot], light: Light, count: Int) -> Bool {
  claim if (old camera).frames_to_learn(light) >= count { result }

  var owed = count
  for shot in shots {
    invariant if (old camera).frames_to_learn(light) >= count {
      camera.frames_to_learn(light) >= owed
    }

    verdict = camera.observe(shot.frame, shot.light) catch _ { continue }
    if shot.light == light and owed > 0 {
      if not verdict.should_keep() { return false }
      owed -= 1
    }
  }

  true
}

pub fn first_frames_are_kept(
  width: Int,
  height: Int,
  settings: Settings,
  shots: [Shot],
  light: Light,
) -> Bool {
  claim if succeeds { result }

  var camera = Camera.new(width, height, settings)
  keeps_next(edit camera, shots, light, settings.learning_frames)
}

pub fn frames_after_a_change_are_kept(edit camera: Camera, change: Shot, shots: [Shot]) -> Bool {
  claim if succeeds { result }

  verdict = camera.observe(change.frame, change.light)
  if verdict.reason is not :lighting_change { return true }
  verdict.should_keep() and keeps_next(edit camera, shots, change.light, camera.learning_frames())
}

// Follows any one pixel of a new camera in the plain version too, and checks after each frame that
// the two agree. The paces are written out, so that this doesn't rest on the camera's own.
pub fn matches_the_plain_version(
  width: Int,
  height: Int,
  settings: Settings,
  shots: [Shot],
  light: Light,
  x: Int,
  y: Int,
) -> Bool {
  require 0 <= x < width, 0 <= y < height
  claim if succeeds { result }

  var camera = Camera.new(width, height, settings), plain = pixel.blank, age: Size = 0
  index = y * width + x
  for shot in shots {
    invariant camera.width == width,
      camera.height == height,
      camera.learning_frames() == settings.learning_frames
    invariant camera.plain(light, index) == plain, camera.age(light) == age

    verdict = camera.observe(shot.frame, shot.light) catch _ { continue }
    if shot.light == light {
      seen = shot.frame[index]
      if verdict.mask.is_unusual(x, y) != pixel.is_unusual(plain, seen) { return false }

      gain: u8 = if age == 0 { 140 } else if age < settings.learning_frames { 32 } else { 8 }
      (plain, age) = (pixel.learn(plain, seen, Pace { gain, fade: u8(age % 2) }), age + 1)
      if verdict.reason is :lighting_change { (plain, age) = (pixel.blank, 0) }
    }

    if camera.typical_values(light, x, y) != plain.filter(value => value.weight > 0) {
      return false
    }
  }

  true
}

pub data Sighting { brightness: u8, pace: Pace }

// However restless its past, a pixel never grows so tolerant that it hides a visitor more than 24
// levels darker or brighter than everything that it has seen.
pub fn a_clear_visitor_is_unusual(
  past: [Sighting],
  darkest: u8,
  brightest: u8,
  visitor: u8,
) -> Bool {
  require past.all(sighting => darkest <= sighting.brightness <= brightest)
  require Int(visitor) < Int(darkest) - 24 or Int(visitor) > Int(brightest) + 24
  claim result

  var values = pixel.blank
  for sighting in past {
    invariant every value in values {
      value.weight == 0 or (value.spread <= 24 and darkest <= value.brightness <= brightest)
    }

    values = pixel.learn(values, sighting.brightness, sighting.pace)
  }

  pixel.is_unusual(values, visitor)
}
