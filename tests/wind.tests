// Scenes in which the light is steady, and only the wind moves things.

import random
import trailcam { Camera, Settings }

const width = 16
const height = 4

type PoseCount = Int where 2 <= it <= 4
type FramesInPose = Int where 1 <= it <= 5

test "fronds that keep waving are soon ignored, however much of the view they cover" (
  poses: PoseCount,
  frames_in_pose: FramesInPose,
  seed: u32,
) {
  var rng = random.new(seed)
  var camera = Camera.new(width, height, Settings { still_frames: each(16, 32, 64) })
  cover = rng.float()
  scene = List.filled_by(width * height, _ => if rng.chance(cover) { 160 } else { 100 })
  sways = List.filled_by(poses, _ => rng.below(width))

  for number in 0..100 {
    sway = sways[number / frames_in_pose % poses]
    frame = List.filled_by(scene.size, i => u8(scene[(i + sway) % scene.size] + rng.below(4)))
    verdict = camera.observe(frame, :daylight)
    if number >= 2 * camera.learning_frames() { expect verdict.reason == :background }
  }
}
