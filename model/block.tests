import random

// Favors the bytes at which a comparison or a saturating sum changes, which also makes ties common.
fn awkward_byte(edit rng: random.Rng) -> u8 {
  edges: [u8; 14] = [0, 1, 3, 4, 7, 8, 9, 24, 25, 127, 128, 129, 254, 255]
  if rng.chance(0.6) { edges[rng.below(14)] } else { u8(rng.below(256)) }
}

fn awkward_row(edit rng: random.Rng) -> Row {
  var row: Row = [awkward_byte(edit rng); lanes]

  // Some paths are only taken if every lane agrees.
  for _ in 0..[0, 1, 200][rng.below(3)] { row[rng.below(lanes)] = awkward_byte(edit rng) }
  row
}

type Weight = u8 where it >= 1

// The steady weight can only be light while learning.
fn any_step(edit rng: random.Rng, pace: Pace, steady_weight: Weight) -> Step {
  is_learning = steady_weight < pixel.background_weight or rng.chance(0.2)
  Step { pace, steady_weight, is_tidying: false, is_learning }
}

test "masks and stored values match the plain version's, from any state" (
  seed: u32,
  first_depth: Depth,
  steady_weight: Weight,
  pace: Pace,
) {
  var rng = random.new(seed)
  var rows = List.filled_by(max_rows, _ => awkward_row(edit rng)), depth = first_depth
  for slot in 0..slots {
    for edit spread in rows[3 * slot + 1] { spread = min(spread, vacant_spread - 1) }
  }

  var step = any_step(edit rng, pace, steady_weight)
  var plain = List.filled_by(lanes, lane => pixel_at(rows, depth, steady_weight, lane))

  for _ in 0..4 {
    seen = if rng.chance(0.2) { rows[0] } else { awkward_row(edit rng) }
    var after = List.filled_by(max_rows, _ => awkward_row(edit rng))
    (unusual, next_depth) = learn(rows, edit after, depth, seen, step)
    (rows, depth, step.steady_weight) = (after, next_depth, step.next_steady_weight())
    for lane in 0..lanes {
      expect ((unusual >> lane) & 1 == 1)
        == pixel.is_unusual(plain[lane], seen[lane], step.is_learning)
      plain[lane] = pixel.learn(plain[lane], seen[lane], pace)
      expect pixel.is_same(pixel_at(rows, depth, step.steady_weight, lane), plain[lane])
    }
  }
}

test "a vacant lane stays vacant, and is never unusual" (
  seed: u32,
  depth: Depth,
  lane: Lane,
  steady_weight: Weight,
  pace: Pace,
) {
  var rng = random.new(seed)
  var before = List.filled_by(max_rows, _ => awkward_row(edit rng))
  var after = List.filled_by(max_rows, _ => awkward_row(edit rng))
  vacate(edit before, depth, steady_weight, lane)

  step = any_step(edit rng, pace, steady_weight)
  (unusual, next_depth) = learn(before, edit after, depth, awkward_row(edit rng), step)
  expect (unusual >> lane) & 1 == 0 and (vacant_lanes(after) >> lane) & 1 == 1
  expect pixel_at(after, next_depth, step.next_steady_weight(), lane).map(value => value.weight)
    == [step.next_steady_weight(), 0, 0, 0]
}
