// A slow camera, which has a list of plain pixels and no vectors, pages or bit sets, and a way to
// compare a real one with it.

import graph { UnionFind }
import random
import trailcam { Camera, Light, Patch, Reason, Settings }
import ../model/pixel { Pace, Pixel, TypicalValue }

// What the slow camera has learned in one light.
type SlowModel {
  width: Int,
  height: Int,
  settings: Settings,
  age: Int = 0,
  frames_in_spell: Int = 0,
  pixels: List<Pixel> = [],
  was_cut_short: Bool = false,
  first_frame: List<u8> = [],
  last_frame: List<u8> = [],

  // The sum of each frame from the last lighting change on, and whether that change was even.
  sums: List<Int> = [],
  was_even: Bool = false,
  exposures: List<Int> = [],
}

// Returns the frame's exposure, its reason and its mask.
fn SlowModel.observe(edit self, frame: [u8]) -> (Int, Reason, List<Bool>) {
  if @settings.skip_black_frames and frame.all(seen => seen < 16) {
    is_learning = @frames_in_spell < @settings.learning_frames
    return (100, if is_learning { :learning } else { :black }, List.filled(frame.size, false))
  }

  if @age == 0 { @first_frame = copy frame }
  exposure = if @age == 0 { 100 } else { @exposure(frame) }
  @exposures.push(exposure)
  (reason, mask) = @judge(frame.map(seen => {
    if seen == 255 { seen } else { u8(min(percentage(seen, exposure), 255)) }
  }))

  (exposure, reason, mask)
}

fn SlowModel.exposure(self, frame: [u8]) -> Int {
  var ratios = List<Int>()
  for i in 0..32 {
    for j in 0..32 {
      at = (2 * j + 1) * @height / 64 * @width + (2 * i + 1) * @width / 64
      if frame[at] is 16..=254 and @first_frame[at] is 16..=254 {
        ratios.push(percentage(frame[at], @first_frame[at]))
      }
    }
  }

  if ratios.size < 128 { return 100 }
  (median, limit) = (ratios.sorted()[ratios.size.ceil_div(2) - 1], @settings.exposure_limit)
  if median > limit { limit } else { max(median, (10_000 + limit - 1) / limit) }
}

fn percentage(amount: Int, whole: Int) -> Int {
  (100 * amount) / whole + Int(2 * (100 * amount % whole) >= whole)
}

fn SlowModel.judge(edit self, frame: [u8]) -> (Reason, List<Bool>) {
  if @age == 0 { @pixels = List.filled(frame.size, [TypicalValue {}; 4]) }
  is_learning = @frames_in_spell < @settings.learning_frames
  first_gain: u8 = if @settings.learning_frames < 8 { 140 } else { 32 }
  settled_gain = u8(128 / @settings.still_frames)
  gain: u8 = if @age == 0 { first_gain } else if is_learning { 32 } else { settled_gain }

  mask = List.filled_by(frame.size, i => pixel.is_unusual(@pixels[i], frame[i], is_learning))
  for i, seen in frame {
    @pixels[i] = pixel.learn(@pixels[i], seen, Pace { gain, fade: u8(@age % 2) })
  }

  var shift = 0
  for i, earlier in @last_frame { shift += Int(frame[i]) - earlier }
  @last_frame = copy frame

  changed = mask.count(bit => bit)
  is_stuck = @exposures.last_items(64).count(each => each is not 67..=150) == 64
  (sum, is_even) = (frame.sum(seen => Int(seen)), shift.abs() <= 8 * changed and not is_stuck)
  is_wind = is_learning and @was_cut_short and is_even
  is_large = changed * 100 / frame.size >= @settings.lighting_change_percent
  if is_stuck or (@age > 0 and is_large and not is_wind) {
    is_gust = not is_stuck
      and @was_even
      and @sums.size <= 256
      and @sums.all(each => (each - sum).abs() <= 8 * changed)
    (@sums, @was_even, @was_cut_short, @frames_in_spell) = ([sum], is_even, is_learning, 0)
    @age = if is_gust { @age + 1 } else { 0 }
    return (:lighting_change, mask)
  }

  @age += 1
  @frames_in_spell += 1
  @sums.push(sum)
  if is_learning { return (:learning, mask) }
  (if @visitor(mask) is some(patch) { :visitor(patch) } else { :background }, mask)
}

fn SlowModel.visitor(self, mask: [Bool]) -> Patch? {
  side = @settings.visitor_side else panic("the tests always choose a side")
  var busiest: Patch? = none
  for y in 0..@height by side {
    for x in 0..@width by side {
      (width, height) = (min(2 * side, @width - x), min(2 * side, @height - y))
      var count = 0
      for row in y..y + height { count += mask[row * @width + x..][..width].count(bit => bit) }
      if count >= side * side and count > (busiest?.unusual_pixels else 0) {
        busiest = Patch { x, y, width, height, unusual_pixels: count }
      }
    }
  }

  if busiest is not none { return busiest }

  group = @largest_group(mask)
  if group.size < side * side { return none }
  (columns, rows) = (group.map(i => i % @width).sorted(), group.map(i => i / @width).sorted())
  (x, y) = (columns[0], rows[0])
  (width, height) = (columns[group.size - 1] - x + 1, rows[group.size - 1] - y + 1)
  var count = 0
  for row in y..y + height { count += mask[row * @width + x..][..width].count(bit => bit) }
  Patch { x, y, width, height, unusual_pixels: count }
}

// This joins pixels in pairs, and so has nothing in common with the real camera's flood.
fn SlowModel.largest_group(self, mask: [Bool]) -> List<Int> {
  var sets = UnionFind.new(), groups = Map<Int, List<Int>>()
  for i, is_unusual in mask {
    if is_unusual and i % @width > 0 and mask[i - 1] { _ = sets.union(i, i - 1) }
    if is_unusual and i >= @width and mask[i - @width] { _ = sets.union(i, i - @width) }
  }

  for i, is_unusual in mask {
    if is_unusual { groups.get_or_insert(sets.find(i), []).push(i) }
  }

  groups.values().min_by(group => (-group.size, group[0])) else []
}

fn SlowModel.values(self, index: Int) -> List<TypicalValue> {
  if @age == 0 { [] } else { @pixels[index].filter(value => value.weight > 0) }
}

// A real camera and a slow one, which are shown the same frames.
pub type Comparison { camera: Camera, models: List<SlowModel> }

pub type Difference = exposures(Int, Int) | reasons(Reason, Reason) | masks | values_at(Int)

pub fn Comparison.new(width: Int, height: Int, settings: Settings) -> Comparison {
  Comparison {
    camera: Camera.new(width, height, settings),
    models: List.filled(2, SlowModel { width, height, settings }),
  }
}

// Returns the reason that both cameras gave.
pub fn Comparison.observe(edit self, frame: [u8], light: Light) -> Reason {
  verdict = @camera.observe(frame, light)
  (exposure, reason, mask) = @models[Int(light)].observe(frame)
  if verdict.exposure != exposure { fail Difference.exposures(verdict.exposure, exposure) }
  if verdict.mask.to_bytes() != mask.map(bit => u8(255 * Int(bit))) { fail Difference.masks }
  if verdict.mask.count() != mask.count(bit => bit) { fail Difference.masks }
  if verdict.reason != reason { fail Difference.reasons(verdict.reason, reason) }
  reason
}

pub fn Comparison.check_values(self) {
  width = @camera.width
  for light in Light.all {
    for i in 0..width * @camera.height {
      if @camera.typical_values(light, i % width, i / width) != @models[Int(light)].values(i) {
        fail Difference.values_at(i)
      }
    }
  }
}

// Compares the cameras over 600 frames, and returns their reasons. A branch lies in the daytime
// view for long enough that the ground behind it goes stale. There are also specks of noise and
// rectangles of clutter, and at night the lighting changes, over all of the view or most of it.
// If the cameras correct for exposure, that varies too, by up to a tenth either way. If they skip
// black frames, they're shown some as well, whose reasons aren't returned.
pub fn compare_long_run(
  width: Int,
  height: Int,
  side: Int,
  seed: Int,
  exposure_limit: Int = 100,
  skip_black_frames: Bool = false,
) -> List<Reason> {
  var rng = random.new(seed), reasons = List<Reason>()
  var cameras = Comparison.new(width, height, Settings {
    learning_frames: 8,
    visitor_side: side,
    exposure_limit,
    skip_black_frames,
  })

  ground = List.filled_by(width * height, _ => rng.between(60, 120))
  for number in 0..600 {
    light: Light = if number % 5 == 4 { :infrared } else { :daylight }
    bright_rows = match light {
      :daylight => if 100 <= number < 500 { height.ceil_div(4) } else { 0 }
      :infrared => [0, height, height / 3, height, 0, 0][number / 100]
    }

    var frame = List.filled_by(ground.size, i => {
      u8(ground[i] + rng.below(6) + if i < bright_rows * width { 100 } else { 0 })
    })

    for _ in 0..frame.size / 200 { frame[rng.below(frame.size)] = u8(rng.below(256)) }
    if number % 100 != 0 and rng.chance(0.3) { add_clutter(edit frame, width, edit rng) }
    if exposure_limit > 100 { expose(edit frame, rng.between(90, 110)) }
    if skip_black_frames and number % 13 == 0 {
      _ = cameras.observe(frame.map(seen => seen / 16), light)
    }

    reasons.push(cameras.observe(frame, light))
    if number % 25 == 24 { cameras.check_values() }
  }

  reasons
}

pub fn expose(edit frame: [u8], exposure: Int) {
  for edit seen in frame { seen = u8(min(seen * exposure / 100, 255)) }
}

fn add_clutter(edit frame: [u8], width: Int, edit rng: random.Rng) {
  height = frame.size / width
  (left, top, density) = (rng.below(width), rng.below(height), rng.float())
  for y in top..min(top + height.ceil_div(3), height) {
    for x in left..min(left + width.ceil_div(2), width) {
      if rng.chance(density) { frame[y * width + x] = u8(rng.below(256)) }
    }
  }
}

// Whether a long run met what it's meant to. In frame 500, the stale ground looks like a visitor.
pub fn is_eventful(reasons: [Reason]) -> Bool {
  reasons[500] is :visitor(_)
    and reasons.has(:background)
    and reasons.count(reason => reason is :lighting_change) >= 4
}
