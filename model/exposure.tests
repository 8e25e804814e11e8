// The exposure of runs of points, each with its length, its reference and what it shows now. Any
// points that are left over are black.
fn exposure_of(runs: [(Int, u8, u8)], limit: Limit = 200) -> Int {
  var reference = List<u8>(), points = List<u8>()
  for (length, usual, seen) in runs {
    reference.grow_by(length, usual)
    points.grow_by(length, seen)
  }

  reference.grow_to(1024, 0)
  points.grow_to(1024, 0)
  measure(reference, points, limit)
}

test "the points are in the middles of a grid's cells, rounded down" {
  columns = points_of(List.filled_by(100 * 50, i => u8(i % 100)), 100, 50)
  rows = points_of(List.filled_by(100 * 50, i => u8(i / 100)), 100, 50)
  expect columns.size == 1024
  for (point, x, y) in [(0, 1, 0), (1, 4, 0), (31, 98, 0), (32, 1, 2), (1023, 98, 49)] {
    expect columns[point] == x and rows[point] == y
  }
}

test "in a small frame, several points share a pixel" {
  expect points_of([7], 1, 1) == List.filled(1024, u8(7))
  expect points_of([1, 2, 3], 3, 1).count(seen => seen == 2) == 10 * 32
}

test "a ratio is rounded to the nearest, with halves going up" {
  expect exposure_of([(1024, 200, 201)]) == 101
  expect exposure_of([(1024, 200, 199)]) == 100
  expect exposure_of([(1024, 201, 202)]) == 100
  expect exposure_of([(1024, 199, 198)]) == 99
}

test "the exposure is the median, or the lower of the middle two" {
  expect exposure_of([(512, 100, 130), (512, 100, 90)]) == 90
  expect exposure_of([(512, 100, 130), (511, 100, 90)]) == 130
  expect exposure_of([(400, 16, 254), (224, 100, 110), (400, 254, 16)]) == 110
}

test "a point counts if it's from 16 to 254 in both frames, and 128 have to" {
  (brightness, counts) = each((u8(15), false), (u8(16), true), (u8(254), true), (u8(255), false))
  expected = if counts { 150 } else { 100 }
  expect exposure_of([(127, 100, 150), (1, brightness, 100), (896, 0, 0)]) == expected
  expect exposure_of([(127, 100, 150), (1, 100, brightness), (896, 255, 255)]) == expected
}

test "the exposure stays within the limit, either way" {
  (limit, lowest) = each((100, 100), (101, 100), (125, 80), (150, 67), (199, 51), (200, 50))
  expect exposure_of([(1024, 16, 254)], limit) == limit
  expect exposure_of([(1024, 254, 16)], limit) == lowest
}

test "a corrected brightness is rounded with halves going up, and white stays white" {
  expect corrected(30, 125) == 24 and corrected(201, 101) == 199 and corrected(40, 67) == 60
  expect corrected(1, 200) == 1 and corrected(1, 199) == 1 and corrected(0, 50) == 0
  expect corrected(127, 50) == 254 and corrected(128, 50) == 255
  expect corrected(254, 200) == 127 and corrected(255, 200) == 255
}

test "the vector code gives the plain version's answer for every brightness and exposure" {
  pixels = List.filled_by(256, seen => u8(seen))
  for exposure in 50..=200 {
    expected = pixels.map(seen => corrected(seen, exposure))
    expect correct_all(pixels, exposure) == expected
    expect total(expected) == expected.sum(seen => Int(seen))
  }
}
