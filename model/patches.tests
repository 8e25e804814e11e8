import random
import ./mask { draw }

type Side = Int where 1 <= it <= 140

test "a square the size of a cell is counted whole, wherever it is" {
  for left in 0..=32 {
    for top in 0..=8 {
      mask = draw(37, 13, (x, y) => left <= x < left + 5 and top <= y < top + 5)
      patch = busiest_patch(mask, 5)
      expect patch.unusual_pixels == 25
      expect patch.x <= left and left + 5 <= patch.x + patch.width <= 37
      expect patch.y <= top and top + 5 <= patch.y + patch.height <= 13
    }
  }
}

test "a mask and its busiest patch agree with a plain list of points" (
  width: Side,
  height: Side,
  side: Side,
  seed: u32,
) {
  var rng = random.new(seed)
  density = rng.float()
  is_set = List.filled_by(width * height, _ => rng.chance(density))
  mask = draw(width, height, (x, y) => is_set[y * width + x])
  expect mask.count() == is_set.count(bit => bit)
  expect List.filled_by(width * height, i => mask.is_unusual(i % width, i / width)) == is_set

  var best: Patch? = none
  for top in 0..height by side {
    for left in 0..width by side {
      (right, bottom) = (min(left + 2 * side, width), min(top + 2 * side, height))
      var patch = Patch {
        x: left,
        y: top,
        width: right - left,
        height: bottom - top,
        unusual_pixels: 0,
      }

      for y in top..bottom {
        for x in left..right { patch.unusual_pixels += Int(is_set[y * width + x]) }
      }

      if patch.unusual_pixels > (best?.unusual_pixels else -1) { best = patch }
    }
  }

  expect best == busiest_patch(mask, side)
}

test "a patch is found across two batches of a mask that's large enough for threads" {
  mask = draw(1030, 520, (x, y) => 1022 <= x < 1026 and 254 <= y < 258)
  expect mask.strips.size >= strips_worth_threads
  expect busiest_patch(mask, 4)
    == Patch { x: 1020, y: 252, width: 8, height: 8, unusual_pixels: 16 }
}

test "patch_limit counts a patch that lies across strips, but not one that's far off" {
  top = each(61..=64)  // The second strip starts at row 64.
  mask = draw(1024, 256, (x, y) => x < 4 and (top <= y < top + 4 or y == 255))
  expect patch_limit(mask, 4) == 16
}

// A wide mask has few rows in a strip, so a patch lies across many. Here that's up to 21.
test "patch_limit allows for a visitor of any shape, in a 20-megapixel camera's rows" {
  (wide, tall, top) = each((114, 114, 11), (57, 228, 0), (57, 228, 114), (228, 57, 113))
  mask = draw(5472, top + tall, (x, y) => x < wide and y >= top)
  expect busiest_patch(mask, 114).unusual_pixels == 114 * 114
  expect patch_limit(mask, 114) == 114 * 114
}

test "patch_limit allows for both far corners of a patch, wherever the strips end" {
  (width, side) = each((181, 181), (182, 181), (256, 128), (257, 128))
  top = each(0..3) * side
  right = min(2 * side, width) - 1
  mask =
    draw(width, 4 * side, (x, y) => (x, y) == (0, top) or (x, y) == (right, top + 2 * side - 1))
  expect busiest_patch(mask, side).unusual_pixels == 2 and patch_limit(mask, side) == 2
}
