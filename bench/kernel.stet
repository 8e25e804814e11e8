// Times the vector code against the plain version, and checks that they agree on every pixel of
// every frame. An optimized build of this runs the real vector instructions, on several cores.

import ../model/background { Background, StillFrames }
import ../model/exposure { correct_all, corrected, total }
import ../model/pixel { Pace, TypicalValue }
import ./card { Card, Site }

// There are several bands, and the last block isn't full.
const width = 1001
const height = 301
const frames = 140  // Night falls at 125, which one background sees as a change in every pixel.

fn main() -> u8 {
  forest = Site { width, height }
  sites = [
    forest,
    Site { ..forest, noise: 4.0, fern_contrast: 40.0 },
    Site { ..forest, noise: 80.0 },
  ]
  is_right = sites.all(site => versions_agree(site, 16))
    and versions_agree(sites[1], 32)
    and versions_agree(sites[1], 64)
    and corrections_agree()
  if is_right { 0 } else { 1 }
}

// Tries every brightness in every lane, at every exposure.
fn corrections_agree() -> Bool {
  pixels = List.filled_by(257 * 64 + 31, i => u8(i % 257 % 256))
  for exposure in 50..=200 {
    plain = pixels.map(seen => corrected(seen, exposure))
    if correct_all(pixels, exposure) != plain or total(plain) != plain.sum(seen => Int(seen)) {
      Log.line("the versions differ at an exposure of {exposure}")
      return false
    }
  }

  true
}

fn versions_agree(site: Site, still_frames: StillFrames) -> Bool {
  var shots = Card.new(site), learned = Background.new(32, still_frames)
  var plain = List.filled(width * height, [TypicalValue {}; pixel.slots])
  var plain_mask = List.filled(width * height, false)
  var vector_time = 0s, plain_time = 0s

  for number in 0..frames {
    shots.advance()
    gain: u8 = if number < 32 { 32 } else { u8(128 / still_frames) }

    start = Clock.monotonic()
    mask = learned.learn(shots.frame, width, height).unusual
    middle = Clock.monotonic()
    for i, seen in shots.frame {
      plain_mask[i] = pixel.is_unusual(plain[i], seen, number < 32)
      plain[i] = pixel.learn(plain[i], seen, Pace { gain, fade: u8(number % 2) })
    }

    vector_time += middle - start
    plain_time += Clock.monotonic() - middle

    for i in 0..width * height {
      values = learned.pixel(i) else panic("a frame has been learned")
      if mask.is_unusual(i % width, i / width) != plain_mask[i]
          or not pixel.is_same(values, plain[i]) {
        Log.line("the versions differ at pixel {i} of frame {number}")
        return false
      }
    }
  }

  Console.print(
    "The versions agree. A frame takes {vector_time / frames}, or {plain_time / frames} in plain code."
  )
  true
}
