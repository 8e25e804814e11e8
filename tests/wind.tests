// Scenes in which the light is steady, and only the wind moves things.

import random
import trailcam { Camera, Settings }

const width = 16
const height = 4

type PoseCount = Int where 2 <= it <= 4
type FramesInPose = Int where 1 <= it <= 5

test "fronds that keep waving are soon ignored, however much of the view they cover" (
  poses: PoseCount,
  frames_in_pose: FramesInPose,
  seed: u32,
) {
  var rng = random.new(seed)
  var camera = Camera.new(width, height, Settings { still_frames: each(16, 32, 64) })
  cover = rng.float()
  scene = List.filled_by(width * height, _ => if rng.chance(cover) { 160 } else { 100 })
  sways = List.filled_by(poses, _ => rng.below(width))

  for number in 0..100 {
    sway = sways[number / frames_in_pose % poses]
    frame = List.filled_by(scene.size, i => u8(scene[(i + sway) % scene.size] + rng.below(4)))
    verdict = camera.observe(frame, :daylight)
    if number >= 2 * camera.learning_frames() { expect verdict.reason == :background }
  }
}

type FramesInGust = Int where 1 <= it <= 200

// The fronds are in each pose often enough for `still_frames`, and no pose is away for so long that
// it goes stale.
test "so are fronds that only move in gusts, however long the gusts and the lulls" (
  gusty: FramesInGust,
  seed: u32,
) {
  var rng = random.new(seed)
  (still_frames, rarest) = [(16, 15), (32, 7), (64, 3)][rng.below(3)]
  learning_frames = [1, 7, 8, 32, 300][rng.below(5)]
  var camera = Camera.new(width, height, Settings { learning_frames, still_frames })
  still = rng.between(gusty, min(gusty * (rarest - 1), 200))

  cover = 0.25 + rng.float() / 2.0
  calm = List.filled_by(width * height, _ => if rng.chance(cover) { u8(160) } else { 100 })
  var gust = copy calm
  rng.shuffle(edit gust)

  for _ in 0..learning_frames + rng.below(300) { _ = camera.observe(calm, :daylight) }

  // A gust that's too small for a lighting change is learned at the settled pace. Each round then
  // adds a gain for each of its frames, and loses 1 for every other frame of the lull.
  rounds = Int(128).ceil_div(gusty * 128 / still_frames - still.ceil_div(2)) + 6
  settled = rounds * (gusty + still) + 2 * learning_frames
  for number in 0..settled + 2 * (gusty + still) {
    frame = if number % (gusty + still) < gusty { gust[..] } else { calm[..] }
    verdict = camera.observe(frame, :daylight)
    if number >= settled { expect verdict.reason == :background }
  }
}
