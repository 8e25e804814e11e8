import random

// Favors the bytes at which a comparison or a saturating sum changes, which also makes ties common.
fn awkward_byte(edit rng: random.Rng) -> u8 {
  edges: [u8; 12] = [0, 1, 7, 8, 9, 24, 25, 127, 128, 129, 254, 255]
  if rng.chance(0.6) { edges[rng.below(12)] } else { u8(rng.below(256)) }
}

fn awkward_block(edit rng: random.Rng) -> Block {
  var block = Block {}
  for slot in 0..slots {
    for lane in 0..lanes {
      block.brightness[slot][lane] = awkward_byte(edit rng)
      block.spread[slot][lane] = awkward_byte(edit rng)
      block.weight[slot][lane] = awkward_byte(edit rng)
    }
  }

  block
}

test "masks and stored values match the plain version's, from any state" (
  seed: u32,
  size: u8,
  pace: Pace,
) {
  var rng = random.new(seed)
  var blocks = List.filled_by(Int(size).ceil_div(lanes), _ => awkward_block(edit rng))
  var plain = List.filled_by(size, i => blocks[i / lanes].pixel(i % lanes))

  for _ in 0..4 {
    frame = List.filled_by(size, _ => awkward_byte(edit rng))
    var unusual = List.filled(blocks.size, u64(0))
    learn_frame(edit blocks, frame, pace, edit unusual)
    for i, seen in frame {
      expect ((unusual[i / lanes] >> (i % lanes)) & 1 == 1) == pixel.is_unusual(plain[i], seen)
      plain[i] = pixel.learn(plain[i], seen, pace)
      expect blocks[i / lanes].pixel(i % lanes) == plain[i]
    }
  }
}
