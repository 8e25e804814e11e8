// Sifts a made-up day and night in the forest, and draws the mask of a frame with a kiwi in it.

import trailcam { Camera, Mask }
import ./forest { Forest, Scene }

const width = 320
const height = 240

fn main() {
  var camera = Camera.new(width, height), bush = Forest.new(width, height)
  var kept = 0, previous = ""

  scenes = day_and_night()
  for number, scene in scenes {
    verdict = camera.observe(bush.photograph(scene), scene.light)
    kept += Int(verdict.should_keep())

    // A frame is only listed if its line differs from the one before.
    line = "{scene.light}  {if verdict.should_keep() { "keep" } else { "skip" }}  {verdict.reason}"
    if line != previous { Console.print("{number.zero_pad(3)}  {line}") }
    previous = line

    if scene.kiwi_at == 0.5 { draw(verdict.mask) }
  }

  Console.print("Kept {kept} of {scenes.size} frames.")
}

fn day_and_night() -> List<Scene> {
  night = Scene { light: :infrared }
  var scenes = List.filled(200, Scene {})
  scenes.grow_by(200, Scene { exposure: 1.4 })  // The sun comes out.
  scenes.grow_by(200, night)
  for step in 1..=5 { scenes.push(Scene { ..night, kiwi_at: F64(step) / 6.0 }) }
  scenes.grow_by(195, night)
  scenes.grow_by(200, Scene { exposure: 1.4 })
  scenes
}

fn draw(mask: Mask) {
  for y in mask.height / 2..mask.height by 8 {
    var line = ""
    for x in 0..mask.width by 4 {
      line.add(if mask.is_unusual(x, y) { "#" } else { "." })
    }

    Console.print(line)
  }
}
