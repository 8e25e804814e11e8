// Times a whole card of frames through the public interface: camera WIDTH HEIGHT FRAMES.

import trailcam { Camera }
import ../demo/forest { Forest, Scene }

fn main() -> u8 {
  [some(width), some(height), some(frames)] = Env.args().map(arg => arg.to_int()) else {
    Log.line("usage: camera WIDTH HEIGHT FRAMES")
    return 2
  }

  // Drawing a frame takes far longer than judging it, so a few are used in turn.
  var camera = Camera.new(width, height), bush = Forest.new(width, height)
  empty = List.filled_by(5, _ => bush.photograph(Scene {}))
  kiwi = bush.photograph(Scene { kiwi_at: 0.5 })

  var kept = 0
  start = Clock.monotonic()
  for number in 0..frames {
    frame = if number % 100 == 99 { kiwi[..] } else { empty[number % empty.size][..] }
    kept += Int(camera.observe(frame, :daylight).should_keep())
  }

  Console.print("Kept {kept} of {frames} frames in {(Clock.monotonic() - start).ms()} ms.")
  0
}
