// Times the vector code against the plain version on HD frames, and checks that they agree. An
// optimized build of this runs the processor's real vector instructions.

import random
import ../model/block { Block, lanes }
import ../model/pixel { Pace, TypicalValue }

const size = 1920 * 1080 + 5  // The last block isn't full.
const frames = 40

fn main() -> u8 {
  var rng = random.new(1)
  var blocks = List.filled(size.ceil_div(lanes), Block {})
  var plain = List.filled(size, [TypicalValue {}; pixel.slots])
  var plain_mask = List.filled(size, false)
  var vector_time = 0s, plain_time = 0s

  for number in 0..frames {
    frame = rng.bytes(size)
    pace = Pace { gain: 48, fade: u8(number % 2 * 5) }

    start = Clock.monotonic()
    var mask = List.filled(blocks.size, u64(0))
    block.learn_frame(edit blocks, frame, pace, edit mask)
    middle = Clock.monotonic()
    for i, seen in frame {
      plain_mask[i] = pixel.is_unusual(plain[i], seen)
      plain[i] = pixel.learn(plain[i], seen, pace)
    }

    vector_time += middle - start
    plain_time += Clock.monotonic() - middle

    for i in 0..size {
      is_unusual = (mask[i / lanes] >> (i % lanes)) & 1 == 1
      if is_unusual != plain_mask[i] or blocks[i / lanes].pixel(i % lanes) != plain[i] {
        Log.line("the versions differ at pixel {i} of frame {number}")
        return 1
      }
    }
  }

  Console.print(
    "The versions agree. A frame takes {vector_time / frames}, or {plain_time / frames} in plain code."
  )
  0
}
