import random
import ./pixel { Pace, TypicalValue }

type BlockCount = Int where 1 <= it <= 3

// Shows a band and plain pixels the same frames, in which each block has its own amount of clutter,
// in spells. The values are short-lived, so blocks keep growing and shrinking.
fn compare_with_plain(blocks: Size, frames: Int, seed: u32) -> Band {
  var rng = random.new(seed)
  scene = rng.bytes(blocks * lanes)
  var band = Band.new(scene, 32), steady_weight: u8 = 32, clutter = List.filled(blocks, 0.0)
  var plain = scene.map(seen => pixel.learn([TypicalValue {}; 4], seen, Pace { gain: 32, fade: 0 }))

  for number in 0..frames {
    for edit share in clutter {
      if number == 0 or rng.chance(0.15) { share = [0.0, 0.0, 0.01, 0.05, 0.3, 1.0][rng.below(6)] }
    }

    frame = List.filled_by(scene.size, i => {
      if rng.chance(clutter[i / lanes]) { u8(rng.below(256)) } else { scene[i] ^ u8(rng.below(4)) }
    })

    pace = Pace { gain: u8(rng.between(20, 60)), fade: u8(rng.below(20)) }
    step = Step { pace, steady_weight, is_tidying: rng.chance(0.5), is_learning: number < 5 }
    unusual = mask.from_strips(frame.size, 1, [band.learn(frame, step)])
    steady_weight = step.next_steady_weight()

    for i, seen in frame {
      expect unusual.is_unusual(i, 0) == pixel.is_unusual(plain[i], seen, step.is_learning)
      plain[i] = pixel.learn(plain[i], seen, pace)
      expect pixel.is_same(band.pixel(i, steady_weight), plain[i])
    }
  }

  band
}

test "a band's masks and values match the plain version's" (blocks: BlockCount, seed: u32) {
  _ = compare_with_plain(blocks, 30, seed)
}

test "a band matches the plain version across pages" {
  expect compare_with_plain(130, 16, 1).pages.size > 3
}

test "the memory that a commotion took is given back" {
  flat = List.filled(40 * lanes, u8(100))
  var band = Band.new(flat, 255)
  step = Step { pace: Pace { gain: 8, fade: 2 }, steady_weight: 255, is_tidying: true }
  for brightness in [u8(0), 50, 200] { _ = band.learn(List.filled(flat.size, brightness), step) }

  expect band.depths.all(depth => depth == 4) and band.pages.size == 3

  // The last value fades in 4 frames, and a block gives up one slot at a time.
  for _ in 0..6 { _ = band.learn(flat, step) }
  expect band.depths.all(depth => depth == calm) and band.pages.size == 1
}

test "a few specks become strays, and more take a slot, until they've faded" {
  flat = List.filled(lanes, u8(100))
  var band = Band.new(flat, 255)
  step = Step { pace: Pace { gain: 8, fade: 2 }, steady_weight: 255, is_tidying: true }

  specks = each(1, max_strays, max_strays + 1)
  speckled = List.filled_by(lanes, lane => if lane < specks { u8(0) } else { u8(100) })
  expect band.learn(speckled, step).count == specks
  expect (band.depths[0] == calm) == (specks <= max_strays)

  for _ in 0..4 { _ = band.learn(flat, step) }
  expect band.depths[0] == calm and band.strays == Strays.new()
}
