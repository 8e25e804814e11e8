// Compares a Camera with a slow one, which has a list of plain pixels and no vectors or bit sets.

import random
import trailcam { Camera, Light, Settings }
import ../model/pixel { Pace, Pixel, TypicalValue }

type Side = Int where 1 <= it <= 14
type Percent = Int where 1 <= it <= 100
type Outcome = learning | lighting_change | visitor | background

type SlowModel {
  width: Int,
  height: Int,
  settings: Settings,
  age: Int = 0,
  pixels: List<Pixel> = [],
}

fn SlowModel.observe(edit self, frame: [u8]) -> (Outcome, List<Bool>) {
  if @age == 0 { @pixels = List.filled(frame.size, [TypicalValue {}; 4]) }
  is_learning = @age < @settings.learning_frames
  gain: u8 = if @age == 0 { 140 } else if is_learning { 32 } else { 8 }

  mask = List.filled_by(frame.size, i => pixel.is_unusual(@pixels[i], frame[i]))
  for i, seen in frame {
    @pixels[i] = pixel.learn(@pixels[i], seen, Pace { gain, fade: u8(@age % 2) })
  }

  if @age > 0 and mask.count(bit => bit) * 100 / frame.size >= @settings.lighting_change_percent {
    @age = 0
    @pixels = []
    return (:lighting_change, mask)
  }

  @age += 1
  (if is_learning { :learning } else if @has_visitor(mask) { :visitor } else { :background }, mask)
}

fn SlowModel.has_visitor(self, mask: [Bool]) -> Bool {
  side = @settings.visitor_side else panic("the test always chooses a side")
  for top in 0..@height by side {
    for left in 0..@width by side {
      var count = 0
      for i, is_unusual in mask {
        count += Int(
          is_unusual and 0 <= i % @width - left < 2 * side and 0 <= i / @width - top < 2 * side
        )
      }

      if count >= side * side { return true }
    }
  }

  false
}

fn SlowModel.values(self, index: Int) -> List<TypicalValue> {
  if @age == 0 { [] } else { @pixels[index].filter(value => value.weight > 0) }
}

table outcome(reason: trailcam.Reason) -> Outcome {
  :learning        => :learning
  :lighting_change => :lighting_change
  :visitor(_)      => :visitor
  :background      => :background
}

test "reasons, masks and stored values match a slow camera's" (
  width: Side,
  height: Side,
  percent: Percent,
  seed: u32,
) {
  var rng = random.new(seed)
  settings = Settings {
    learning_frames: rng.between(1, 5),
    visitor_side: rng.between(1, min(width, height)),
    lighting_change_percent: percent,
  }

  var camera = Camera.new(width, height, settings)
  var models = List.filled(2, SlowModel { width, height, settings })
  var levels = [150, 40]
  for _ in 0..40 {
    which = rng.below(2)
    if rng.chance(0.05) { levels[which] = rng.between(0, 245) }
    clutter = if rng.chance(0.3) { rng.float() } else { 0.0 }
    frame = List.filled_by(width * height, _ => {
      u8(if rng.chance(clutter) { rng.below(256) } else { levels[which] + rng.between(0, 10) })
    })

    verdict = camera.observe(frame, Light.all[which])
    (expected, mask) = models[which].observe(frame)
    expect outcome(verdict.reason) == expected
    expect verdict.mask.to_bytes().map(byte => byte == 255) == mask
  }

  for which, light in Light.all {
    for i in 0..width * height {
      expect camera.typical_values(light, i % width, i / width) == models[which].values(i)
    }
  }
}
