const pace = Pace { gain: 8, fade: 1 }
const empty = TypicalValue {}

fn value(brightness: u8, spread: u8, weight: u8) -> TypicalValue {
  TypicalValue { brightness, spread, weight }
}

fn only(first: TypicalValue) -> Pixel { [first, empty, empty, empty] }

test "a brightness is usual up to the edge of a background value's spread" {
  pixel = only(value(100, 10, 128))
  seen = each(0..256)
  expect is_unusual(pixel, u8(seen), false) == (seen < 90 or seen > 110)
}

test "a value that's too light isn't background" {
  expect is_unusual(only(value(100, 10, 127)), 100, false)
}

test "while learning, the first slot's value is background however light it is" {
  pixel = [value(100, 10, 1), value(30, 10, 127), empty, empty]
  expect not is_unusual(pixel, 100, true) and is_unusual(pixel, 30, true)
}

test "an empty slot doesn't match black" {
  expect is_unusual(only(empty), 0, each(false, true))
  expect learn(only(empty), 0, pace) == only(value(0, 12, 8))
}

test "the nearest match is updated, and the others fade" {
  pixel = [value(100, 12, 200), value(110, 12, 20), value(30, 8, 250), empty]
  expect learn(pixel, 109, pace)
    == [value(100, 12, 199), value(109, 11, 28), value(30, 8, 249), empty]
}

test "a background value counts as 3 levels nearer" {
  (weight, last_won) = each((u8(127), 105), (u8(128), 106))
  pixel = [value(100, 12, weight), value(110, 12, 20), empty, empty]
  seen = each(100..=110)
  expect (learn(pixel, u8(seen), pace)[0].weight > weight) == (seen <= last_won)
}

test "a brightness is usual if a background value matches, even if a lighter one is nearer" {
  expect not is_unusual([value(108, 12, 8), value(100, 8, 255), empty, empty], 108, false)
}

test "a new brightness replaces the stalest value" {
  pixel = [value(10, 8, 200), value(50, 8, 90), value(90, 8, 3), value(130, 8, 140)]
  expect learn(pixel, 220, pace)
    == [value(10, 8, 199), value(50, 8, 89), value(220, 12, 8), value(130, 8, 139)]
}

test "a tie between a pixel's values goes to the first slot" {
  pixel = [value(100, 8, 50); slots]
  expect learn(pixel, 100, pace).map(each => each.weight) == [58, 49, 49, 49]
  expect learn(pixel, 200, pace).map(each => each.brightness) == [200, 100, 100, 100]
}

test "values stop at the ends of their ranges" {
  expect learn(only(value(254, 8, 250)), 255, pace) == only(value(255, 8, 255))
  expect learn(only(value(1, 8, 255)), 0, pace) == only(value(0, 8, 255))
  expect learn(only(value(100, 24, 255)), 76, pace) == only(value(97, 24, 255))
}

test "the spread widens with noise, and narrows again without it" {
  var pixel = only(value(100, 12, 255))
  for frame in 0..40 {
    pixel = learn(pixel, if frame % 2 == 0 { 92 } else { 108 }, pace)
  }

  expect pixel[0].spread == 24

  for _ in 0..40 { pixel = learn(pixel, 100, pace) }
  expect pixel == only(value(100, 8, 255))
}
