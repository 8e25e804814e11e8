// Shows a background of one pixel the same brightness several times, and counts the unusual ones.
fn Background.show(edit self, brightness: u8, times: Int = 1) -> Int {
  var unusual = 0
  for _ in 0..times { unusual += @learn([brightness], 1, 1).unusual.count() }
  unusual
}

fn settled_on(brightness: u8) -> Background {
  var background = Background.new(32, 16)
  _ = background.show(brightness, 32)
  background
}

test "only the first frame of a still scene is unusual" (brightness: u8) {
  var background = Background.new(32, 16)
  expect background.show(brightness) == 1
  expect background.show(brightness, 600) == 0
}

test "a new brightness takes 4 sightings while learning, and 16 afterward" {
  var background = Background.new(32, 16)
  _ = background.show(50)
  expect background.show(100, 31) == 4
  expect background.spell.frames_to_learn == 0
  expect background.show(150, 50) == 16
}

test "a leaf in one frame of ten is learned, and a visitor in one of twenty never is" {
  var leafy = settled_on(50), visited = settled_on(50)
  for round in 0..100 {
    expect leafy.show(50, 9) == 0 and visited.show(50, 19) == 0
    expect leafy.show(200) == Int(round < 32)  // It gains 8 and loses 4 in each round.
    expect visited.show(200) == 1
  }
}

test "a value that's no longer seen goes stale" {
  var background = settled_on(50)
  absence = each(254, 256)
  _ = background.show(200, absence)
  expect background.show(50) == Int(absence == 256)
}

test "a slow dawn is followed" {
  var background = settled_on(0)
  for brightness in 0..=255 by 2 { expect background.show(u8(brightness)) == 0 }
}

test "a wiped background is the same as a new one" {
  var background = settled_on(50)
  background.start_again(:settled, :uneven)
  expect background == Background.new(32, 16)
  expect background.pixel(0) is none
}
