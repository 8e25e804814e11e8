// Whole scenes, through the public interface.

import trailcam { Camera, Light, Settings }
import ../bench/card { Card, Site }
import ../demo/forest { Forest, Scene }
import ./frames { height, new_camera, width }

// A camera that has just finished learning a scene.
fn camera_in(edit bush: Forest, scene: Scene, still_frames: Int = 16) -> Camera {
  var camera = new_camera(Settings { still_frames })
  for _ in 0..32 { _ = camera.observe(bush.photograph(scene), scene.light) }
  camera
}

test "waving ferns are skipped, and every frame with a kiwi is kept" {
  scene = Scene { light: each(Light.all), noise: each(2.0, 5.0) }
  var bush = Forest.new(width, height)
  var camera = camera_in(edit bush, scene, each(16, 32, 64))

  var false_alarms = 0
  for _ in 0..4 {
    for _ in 0..25 {
      false_alarms += Int(camera.observe(bush.photograph(scene), scene.light).should_keep())
    }

    // The kiwi takes the same path on each visit, in front of both ferns.
    for at in [0.2, 0.5, 0.8] {
      frame = bush.photograph(Scene { ..scene, kiwi_at: at })
      expect camera.observe(frame, scene.light).reason is :visitor(_)
    }
  }

  // The strongest gusts put fronds where they've seldom been.
  expect false_alarms <= 5
}

test "a kiwi that stands still among ferns is kept for 16 frames" {
  var bush = Forest.new(width, height)
  var camera = camera_in(edit bush, Scene { light: :infrared })
  for _ in 0..16 {
    frame = bush.photograph(Scene { light: :infrared, kiwi_at: 0.5 })
    expect camera.observe(frame, :infrared).should_keep()
  }
}

test "ferns that fill the view are learned" {
  var thicket = Card.new(Site { width, height, fern_reach: 100.0, fern_contrast: 25.0 })
  var camera = Camera.new(width, height, Settings { visitor_side: 8 }), skipped = 0
  for _ in 0..99 {
    thicket.advance()
    skipped += Int(not camera.observe(thicket.frame, :daylight).should_keep())
  }

  expect skipped >= 50

  // The card's 100th frame has a visitor.
  thicket.advance()
  expect camera.observe(thicket.frame, :daylight).reason is :visitor(_)
}

test "a kiwi that set off the camera's first burst is kept when it comes back" {
  (empty, kiwi) = (Scene { light: :infrared }, Scene { light: :infrared, kiwi_at: 0.5 })
  var camera = new_camera()
  var bush = Forest.new(width, height)
  burst = each(1..=3)
  for number in 0..32 {
    _ = camera.observe(bush.photograph(if number < burst { kiwi } else { empty }), :infrared)
  }

  for _ in 0..5 {
    expect camera.observe(bush.photograph(kiwi), :infrared).reason is :visitor(_)
  }
}

test "correcting exposure skips the forest under clouds, and every frame with a kiwi is kept" {
  var bush = Forest.new(width, height), false_alarms = 0
  var camera = new_camera(Settings { exposure_limit: 200 })
  light = each(Light.all)
  for number in 0..200 {
    scene = Scene { light, exposure: [1.0, 0.9, 1.25, 1.1, 0.8][number / 3 % 5] }
    if number % 20 == 19 {
      expect camera.observe(bush.photograph(Scene { ..scene, kiwi_at: 0.5 }), light).should_keep()
    } else {
      false_alarms += Int(
        camera.observe(bush.photograph(scene), light).reason is :visitor(_) | :lighting_change
      )
    }
  }

  expect false_alarms <= 5
}
