// What each stage of the vector code does to one lane, and why that's the plain version's step.

part of block

// Whether a lane's first value has been updated as if it had matched.
spec fn has_moved(before: [Row], after: [Row], seen: Row, lane: Lane) -> Bool {
  require before.size >= max_rows, after.size >= max_rows

  (after[0][lane], after[1][lane]) == moved(before[0][lane], before[1][lane], seen[lane])
}

spec fn has_match(values: Pixel, seen: u8) -> Bool {
  [a, b, c, d] = values
  a.matches(seen) or b.matches(seen) or c.matches(seen) or d.matches(seen)
}

// A lane after `reinforce`, which has finished with it unless nothing matched.
spec fn is_reinforced(
  before: Pixel,
  after: Pixel,
  seen: u8,
  pace: Pace,
  heaviest_match: u8,
) -> Bool {
  opaque

  (heaviest_match < pixel.background_weight) == pixel.is_unusual(before, seen, false)
    and if heaviest_match == 0 {
      not has_match(before, seen)
    } else {
      follows(before, after, seen, pace)
    }
}

// Whether a slot, of this weight, is the first of the lightest among a pixel's first few.
spec fn is_stalest(values: Pixel, among: Int, slot: Int, weight: u8) -> Bool {
  0 <= slot < min(among, slots)
    and values[slot].weight == weight
    and [0, 1, 2, 3].all(
      other => other >= among or values[other].weight >= weight + Int(other < slot)
    )
}

// A value of a lane in which nothing matched.
spec fn replaced(value: TypicalValue, is_chosen: Bool, seen: u8, pace: Pace) -> TypicalValue {
  if is_chosen { first_sighting(seen, pace.gain) } else { faded(value, pace) }
}

// A lane after `replace_stalest`, which finishes whatever `reinforce` left.
spec fn is_mended(
  before: Pixel,
  reinforced: Pixel,
  after: Pixel,
  seen: u8,
  pace: Pace,
  heaviest_match: u8,
) -> Bool {
  opaque

  if is_reinforced(before, reinforced, seen, pace, heaviest_match) {
    follows(before, after, seen, pace)
  }
}

// A slot that the block has only just begun to store may differ in what's left in it.
spec fn is_stored_as(stored: TypicalValue, value: TypicalValue) -> Bool {
  stored == value or (stored.weight == 0 and value.weight == 0 and stored.spread < vacant_spread)
}

proof fn replacing_is_plain(
  before: Pixel,
  reinforced: Pixel,
  after: Pixel,
  seen: u8,
  pace: Pace,
  heaviest_match: u8,
  chosen: Int,
) {
  require if heaviest_match == 0 {
    0 <= chosen < slots and is_stalest(before, slots, chosen, before[chosen].weight)
  }

  require every slot in 0..slots {
    is_stored_as(
      after[slot],
      if heaviest_match == 0 {
        replaced(before[slot], slot == chosen, seen, pace)
      } else {
        reinforced[slot]
      },
    )
  }

  claim is_mended(before, reinforced, after, seen, pace, heaviest_match)
}

pub proof fn keeps_standing_for(before: Pixel, after: Pixel, plain: Pixel, seen: u8, pace: Pace) {
  about stands_for(before, plain), follows(before, after, seen, pace)
  claim if stands_for(before, plain) and follows(before, after, seen, pace) {
    stands_for(after, pixel.learn(plain, seen, pace)) and every is_learning: Bool {
      pixel.is_unusual(before, seen, is_learning) == pixel.is_unusual(plain, seen, is_learning)
    }
  } by {
    pixel.empty_slots_are_ignored(before, plain, seen, pace)
  }
}
