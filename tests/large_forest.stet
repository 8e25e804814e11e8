// Shows a default camera the demo's forest, in frames of 20 megapixels. It's run by test/large.sh.

import trailcam { Camera }
import ../demo/forest { Forest, Scene }

const width = 5472
const height = 3648

fn main() -> u8 {
  // Drawing a frame takes far longer than judging it, so a few are used in turn.
  var camera = Camera.new(width, height), bush = Forest.new(width, height)
  empty = List.filled_by(5, _ => bush.photograph(Scene {}))
  kiwi = bush.photograph(Scene { kiwi_at: 0.5 })

  for number in 0..100 {
    has_kiwi = number == 99
    frame = if has_kiwi { kiwi[..] } else { empty[number % empty.size][..] }
    if camera.observe(frame, :daylight).should_keep() != (number < 32 or has_kiwi) {
      Log.line("frame {number} is wrong: only the first 32 and the kiwi's should be kept")
      return 1
    }
  }

  0
}
