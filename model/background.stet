// What a camera normally sees in one kind of light, and how quickly it's learned.

part proofs/background

import parallel
import ./band { Band }
import ./block { Step, lanes }
import ./exposure {
  Exposure, Limit, correct_all, corrected, corrected_frame, measure, normal, plain_exposure,
  plain_points, points_of, total,
}
import ./mask { Mask, Strip }
import ./pixel { Pace, Pixel }
import ./spell { Change, Findings, FrameCount, Spell, Stage }

// A new brightness joins the background after 4 sightings while learning, and after `still_frames`
// later on.
const learning_gain = 32

// A shorter spell of learning would leave noisy ground without its 4 sightings, so there the first
// frame is background at once, with a margin for a few misses.
const shortest_even_spell = 8
const head_start = pixel.background_weight + 12

const frames_between_tidying = 4

pub type StillFrames = Int where it is 16 | 32 | 64

// The bands are made by the first frame since the start or the last wipe, so a camera that only
// works at night needs no memory for the day.
pub type Background {
  pub readonly still_frames: StillFrames,
  pub readonly exposure_limit: Limit,
  pub readonly spell: Spell,
  steady_weight: u8 = 0,
  bands: List<Band> = [],

  // A second copy of 64 scattered pixels, if there's more than one band.
  sample: Band? = none,

  // What the points showed in the frame that made the bands, unless the limit corrects nothing.
  pub readonly reference: List<u8> = [],
}
  claim every each in @bands { each.steady_weight == @steady_weight }
  claim if @sample is some(sample) { sample.steady_weight == @steady_weight }
  claim if @spell.age > 0 {
    @steady_weight >= min(
      first_gain(@spell.learning_frames) + learning_gain * (@spell.age - 1),
      pixel.background_weight,
    )
  }

// What the plain version has learned of a pixel from the same frames.
pub spec fn Background.plain(self, index: Int) -> Pixel {
  if @spell.age == 0 { pixel.blank } else { plain_in(@bands, index) }
}

spec fn plain_in(bands: [Band], index: Int) -> Pixel {
  each = bands.get(index / band.max_pixels) else return pixel.blank
  each.plain.get(index % band.max_pixels) else pixel.blank
}

// Whether a mask has just the pixels that the plain version finds unusual.
pub spec fn Background.finds(self, frame: [u8], unusual: Mask) -> Bool {
  every i, seen in frame {
    unusual.has(i) == pixel.is_unusual(@plain(i), seen, @spell.frames_to_learn > 0)
  }
}

pub fn Background.new(
  learning_frames: FrameCount,
  still_frames: StillFrames,
  exposure_limit: Limit = normal,
) -> Background {
  Background { still_frames, exposure_limit, spell: Spell.new(learning_frames) }
}

pub fn Background.exposure_of(self, frame: [u8], width: Size, height: Size) -> Exposure {
  require frame.size == width * height, frame.size > 0
  claim result
    == if @spell.age == 0 or @exposure_limit == 100 {
      100
    } else {
      plain_exposure(@reference, plain_points(frame, width, height), @exposure_limit)
    }

  if @spell.age == 0 or @exposure_limit == normal { return normal }
  measure(@reference, points_of(frame, width, height), @exposure_limit)
}

// Learns a frame as corrected for its exposure, and finds the pixels that were unusual before.
// Each band is corrected as its turn comes, so that the frame is never copied whole.
pub fn Background.learn(
  edit self,
  frame: [u8],
  width: Size,
  height: Size,
  exposure: Exposure = normal,
) -> Findings {
  spec shown = corrected_frame(frame, exposure)

  require frame.size == width * height
  proved require @spell.age > 0 or exposure == normal
  claim result.unusual.width == width, result.unusual.height == height
  claim (old self).finds(shown, result.unusual),
    result.exposure == exposure,
    result.total == shown.sum()
  claim every i, seen in shown {
    @plain(i) == pixel.learn((old self).plain(i), seen, (old self).pace())
  }

  claim @still_frames == old @still_frames, @exposure_limit == old @exposure_limit
  claim @spell == (old @spell).after(exposure, shown.sum())
  claim if @exposure_limit > 100 {
    @reference
      == if old @spell.age == 0 { plain_points(frame, width, height) } else { old @reference }
  }

  if @spell.age == 0 and @exposure_limit > normal { @reference = points_of(frame, width, height) }
  (strips, frame_total) = if @spell.age == 0 {
    @learn_first(frame, @pace().gain)
  } else {
    @learn_next(frame, exposure, @step())
  }

  @spell = @spell.after(exposure, frame_total)
  Findings { unusual: mask.from_strips(width, height, strips), exposure, total: frame_total }
}

// Finds what `learn` would, but stores nothing.
pub fn Background.compare(
  self,
  frame: [u8],
  width: Size,
  height: Size,
  exposure: Exposure,
) -> Findings {
  spec shown = corrected_frame(frame, exposure)

  require @spell.age > 0, frame.size == width * height
  claim result.unusual.width == width, result.unusual.height == height
  claim @finds(shown, result.unusual), result.exposure == exposure, result.total == shown.sum()

  (strips, frame_total) = compare_bands(@bands, frame, exposure, @step())
  Findings { unusual: mask.from_strips(width, height, strips), exposure, total: frame_total }
}

// Returns the strips of the frame's mask, and its total.
fn compare_bands(bands: [Band], frame: [u8], exposure: Exposure, step: Step) -> (List<Strip>, Int) {
  require bands.size == frame.size.ceil_div(band.max_pixels)
  proved require step.is_steady_usual(),
    every each in bands { each.steady_weight == step.steady_weight }
  claim result.0.size == bands.size, result.1 == corrected_frame(frame, exposure).sum()
  claim every number, each in bands {
    each.finds(
      corrected_frame(frame.chunk_up_to(number, band.max_pixels), exposure),
      step,
      result.0[number],
    )
  }

  var strips = List.filled(bands.size, Strip.new(0, [])), totals = List.filled(bands.size, 0)
  parallel.each_index(bands.size, number => {
    (strips[number], totals[number]) =
      compare_band(bands[number], frame.chunk_up_to(number, band.max_pixels), exposure, step)
  })

  proof adding_up_corrected_bands(frame, exposure, totals)
  (strips, totals.sum())
}

fn compare_band(each: Band, pixels: [u8], exposure: Exposure, step: Step) -> (Strip, Int) {
  spec shown = corrected_frame(pixels, exposure)

  require pixels.size.ceil_div(lanes) == each.blocks()
  proved require step.steady_weight == each.steady_weight, step.is_steady_usual()
  claim each.finds(shown, step, result.0), result.1 == shown.sum()

  if exposure == normal { return (each.compare(pixels, step), total(pixels)) }
  seen = correct_all(pixels, exposure)
  (each.compare(seen, step), total(seen))
}

// A quick guess at the percentage of a frame's pixels that are unusual, if there's a sample.
pub fn Background.guess_percent_unusual(self, frame: [u8], exposure: Exposure) -> Int? {
  require frame.size > 0

  if @spell.age == 0 { return none }
  sample = try @sample
  sample.compare(sample_of(frame, exposure), @step()).count * 100 / lanes
}

// Stepping by the golden ratio of the frame spreads the pixels evenly, whatever its width.
fn sample_of(frame: [u8], exposure: Exposure) -> List<u8> {
  require frame.size > 0

  stride = frame.size / 987 * 610
  List.filled_by(lanes, lane => corrected(frame[lane * stride % frame.size], exposure))
}

// This and `learn_next` return the strips of the frame's mask, and its total.
fn Background.learn_first(edit self, frame: [u8], weight: u8) -> (List<Strip>, Int) {
  proved require @spell.age == 0
  claim every i, seen in frame { plain_in(@bands, i) == pixel.first_seen(seen, weight) }
  claim mask.strips_fit(result.0, frame.size), result.1 == frame.sum()
  claim every i in 0..result.0.size * band.max_pixels {
    mask.strips_have(result.0, i) == (i < frame.size)
  }

  count = frame.size.ceil_div(band.max_pixels)
  @bands = parallel.filled_by(
    count,
    number => Band.new(frame.chunk_up_to(number, band.max_pixels), weight),
  )
  prove every number, each in @bands {
    each.has_only_seen(frame.chunk_up_to(number, band.max_pixels), weight)
  }

  @sample = if count > 1 { Band.new(sample_of(frame, normal), weight) } else { none }
  @steady_weight = weight
  strips =
    List.filled_by(count, number => Strip.full(frame.chunk_up_to(number, band.max_pixels).size))
  (strips, total(frame))
}

fn Background.learn_next(
  edit self,
  frame: [u8],
  exposure: Exposure,
  step: Step,
) -> (List<Strip>, Int) {
  spec shown = corrected_frame(frame, exposure)

  require @bands.size == frame.size.ceil_div(band.max_pixels)
  proved require step.steady_weight == @steady_weight, step.is_steady_usual()
  claim every i, seen in shown {
    plain_in(@bands, i) == pixel.learn(plain_in(old @bands, i), seen, step.pace)
  }

  claim mask.strips_fit(result.0, frame.size), result.1 == shown.sum()
  claim every i in 0..result.0.size * band.max_pixels {
    mask.strips_have(result.0, i)
      == (i < frame.size and pixel.is_unusual(plain_in(old @bands, i), shown[i], step.is_learning))
  }

  if edit @sample is some(sample) { _ = sample.learn(sample_of(frame, exposure), step) }

  var strips = List.filled(@bands.size, Strip.new(0, [])), totals = List.filled(@bands.size, 0)
  edit bands = @bands[..]
  parallel.each_index(bands.size, number => {
    (strips[number], totals[number]) =
      learn_band(edit bands[number], frame.chunk_up_to(number, band.max_pixels), exposure, step)
  })

  proof adding_up_corrected_bands(frame, exposure, totals)
  @steady_weight = step.next_steady_weight()
  (strips, totals.sum())
}

// The pixels are added up here, while they're still in the cache.
fn learn_band(edit each: Band, pixels: [u8], exposure: Exposure, step: Step) -> (Strip, Int) {
  spec shown = corrected_frame(pixels, exposure)

  require pixels.size.ceil_div(lanes) == each.blocks()
  proved require step.steady_weight == each.steady_weight, step.is_steady_usual()
  claim (old each).finds(shown, step, result.0), each.follows(old each, shown, step)
  claim result.1 == shown.sum()

  if exposure == normal { return (each.learn(pixels, step), total(pixels)) }
  seen = correct_all(pixels, exposure)
  (each.learn(seen, step), total(seen))
}

// Starts another spell of learning, after a lighting change that came at this stage.
pub fn Background.start_again(edit self, stage: Stage, change: Change) {
  spell = @spell.next(stage, change)
  if change.wipes() {
    self = Background { still_frames: @still_frames, exposure_limit: @exposure_limit, spell }
  } else {
    @spell = spell
  }
}

// None until a frame has been learned.
pub fn Background.pixel(self, index: Size) -> Pixel? {
  claim pixel.is_same(result else pixel.blank, @plain(index))

  if @spell.age == 0 { return none }
  @bands[index / band.max_pixels].pixel(index % band.max_pixels, @steady_weight)
}

fn Background.step(self) -> Step {
  is_tidying = (@spell.age + 1) % frames_between_tidying == 0
  Step {
    pace: @pace(),
    steady_weight: @steady_weight,
    is_tidying,
    is_learning: @spell.stage() is not :settled,
  }
}

// Weights fade on every other frame, so a settled value gains if it's in more than 1 frame in 16,
// 8 or 4, for a `still_frames` of 16, 32 or 64. It never does in 1 frame in 17, 9 or 5.
pub fn Background.pace(self) -> Pace {
  gain: u8 = match @spell.stage() {
    :blank => first_gain(@spell.learning_frames)
    :learning => learning_gain
    :settled => u8(pixel.background_weight / @still_frames)
  }

  Pace { gain, fade: u8(@spell.age % 2) }
}

fn first_gain(learning_frames: Int) -> u8 {
  if learning_frames < shortest_even_spell { head_start } else { learning_gain }
}
