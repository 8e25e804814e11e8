// No frame is thrown away while its light is learning.

part of proved

// Whether the camera keeps the next `count` shots in this light, with any others among them. Black
// ones have to be kept too, but aren't counted.
fn keeps_next(edit camera: Camera, shots: [Shot], light: Light, count: Int) -> Bool {
  claim if (old camera).frames_to_learn(light) >= count { result }

  var owed = count
  for shot in shots {
    invariant if (old camera).frames_to_learn(light) >= count {
      camera.frames_to_learn(light) >= owed
    }

    verdict = camera.observe(shot.frame, shot.light) catch _ { continue }
    if shot.light == light and owed > 0 {
      if not verdict.should_keep() { return false }
      if not camera.is_black(shot.frame) { owed -= 1 }
    }
  }

  true
}

pub fn first_frames_are_kept(
  width: Int,
  height: Int,
  settings: Settings,
  shots: [Shot],
  light: Light,
) -> Bool {
  claim if succeeds { result }

  var camera = Camera.new(width, height, settings)
  keeps_next(edit camera, shots, light, settings.learning_frames)
}
