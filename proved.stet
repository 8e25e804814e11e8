// Rules about runs of frames. This file is only here for its proofs, and users can't import it.

import ./model/pixel { Pace, Pixel, TypicalValue }
import ./trailcam { Camera, Light, Settings }

pub data Shot { frame: List<u8>, light: Light }

// Whether the camera keeps the next `count` shots in this light, with any others among them.
fn keeps_next(edit camera: Camera, shots: [Shot], light: Light, count: Int) -> Bool {
  claim if (old camera).frames_to_learn(light) >= count { result }

  var owed = count
  for shot in shots {
    invariant if (old camera).frames_to_learn(light) >= count {
      camera.frames_to_learn(light) >= owed
    }

    verdict = camera.observe(shot.frame, shot.light) catch _ { continue }
    if shot.light == light and owed > 0 {
      if not verdict.should_keep() { return false }
      owed -= 1
    }
  }

  true
}

pub fn first_frames_are_kept(
  width: Int,
  height: Int,
  settings: Settings,
  shots: [Shot],
  light: Light,
) -> Bool {
  claim if succeeds { result }

  var camera = Camera.new(width, height, settings)
  keeps_next(edit camera, shots, light, settings.learning_frames)
}

pub fn frames_after_a_change_are_kept(edit camera: Camera, change: Shot, shots: [Shot]) -> Bool {
  claim if succeeds { result }

  verdict = camera.observe(change.frame, change.light)
  if verdict.reason is not :lighting_change { return true }
  verdict.should_keep() and keeps_next(edit camera, shots, change.light, camera.learning_frames())
}

pub data Sighting { brightness: u8, pace: Pace }

// However restless its past, a pixel never grows so tolerant that it hides a visitor more than 24
// levels darker or brighter than everything that it has seen.
pub fn a_clear_visitor_is_unusual(
  past: [Sighting],
  darkest: u8,
  brightest: u8,
  visitor: u8,
) -> Bool {
  require past.all(sighting => darkest <= sighting.brightness <= brightest)
  require Int(visitor) < Int(darkest) - 24 or Int(visitor) > Int(brightest) + 24
  claim result

  var values: Pixel = [TypicalValue {}; pixel.slots]
  for sighting in past {
    invariant every value in values {
      value.weight == 0 or (value.spread <= 24 and darkest <= value.brightness <= brightest)
    }

    values = pixel.learn(values, sighting.brightness, sighting.pace)
  }

  pixel.is_unusual(values, visitor)
}
