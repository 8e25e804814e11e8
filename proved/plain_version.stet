// A camera's masks and stored values are the plain version's.

part of proved

// Follows any one pixel of a new camera in the plain version too, and checks after each frame that
// the two agree. The paces are written out, so that this doesn't rest on the camera's own.
pub fn matches_the_plain_version(
  width: Int,
  height: Int,
  settings: Settings,
  shots: [Shot],
  light: Light,
  x: Int,
  y: Int,
) -> Bool {
  require 0 <= x < width, 0 <= y < height
  claim if succeeds { result }

  var camera = Camera.new(width, height, settings), plain = pixel.blank, age: Size = 0
  var to_learn = settings.learning_frames
  index = y * width + x
  first_gain: u8 = if settings.learning_frames < 8 { 140 } else { 32 }
  settled_gain = u8(128 / settings.still_frames)
  for shot in shots {
    invariant camera.still_frames() == settings.still_frames,
      camera.skip_black_frames == settings.skip_black_frames
    invariant camera.width == width,
      camera.height == height,
      camera.learning_frames() == settings.learning_frames
    invariant camera.plain(light, index) == plain,
      camera.age(light) == age,
      camera.frames_to_learn(light) == to_learn

    verdict = camera.observe(shot.frame, shot.light) catch _ { continue }
    if shot.light == light and not (settings.skip_black_frames and darkness.is_black(shot.frame)) {
      (seen, is_learning) = (corrected(shot.frame[index], verdict.exposure), to_learn > 0)
      if verdict.mask.is_unusual(x, y) != pixel.is_unusual(plain, seen, is_learning) {
        return false
      }

      gain: u8 = if age == 0 { first_gain } else if is_learning { 32 } else { settled_gain }
      (plain, age) = (pixel.learn(plain, seen, Pace { gain, fade: u8(age % 2) }), age + 1)
      to_learn = max(to_learn - 1, 0)
      if verdict.reason is :lighting_change {
        to_learn = settings.learning_frames
        if camera.is_blank(light) { (plain, age) = (pixel.blank, 0) }
      }
    }

    if camera.typical_values(light, x, y) != plain.filter(value => value.weight > 0) {
      return false
    }
  }

  true
}
