// Shows a camera gusts and a stuck exposure, in frames of 20 megapixels. It's run by test/large.sh.

import trailcam { Camera, Settings }

const width = 5472
const height = 3648

fn main() -> u8 {
  if not learns_gusts() {
    Log.line("a thicket in gusts wasn't learned")
    return 1
  }

  if not frees_the_exposure() {
    Log.line("a stuck exposure wasn't freed in its 64th frame")
    return 1
  }

  0
}

fn learns_gusts() -> Bool {
  var camera = Camera.new(width, height), kept = 0
  calm = List.filled_by(width * height, i => if i % 8 < 4 { u8(100) } else { 160 })
  gust = calm.reversed()
  for number in 0..320 {
    verdict = camera.observe(if number % 40 < 35 { calm[..] } else { gust[..] }, :infrared)
    if number >= 200 { kept += Int(verdict.should_keep()) }
  }

  kept == 0
}

fn frees_the_exposure() -> Bool {
  var camera = Camera.new(width, height, Settings { learning_frames: 1, exposure_limit: 200 })
  _ = camera.observe(List.filled(width * height, u8(50)), :infrared)

  frame = List.filled(width * height, u8(100))
  for number in 1..=65 {
    verdict = camera.observe(frame, :infrared)
    if verdict.exposure != (if number <= 64 { 200 } else { 100 }) { return false }
    if verdict.should_keep() != (number >= 64) { return false }
  }

  true
}
