// What a camera normally sees in one kind of light, and how quickly it's learned.

import parallel
import ./band { Band }
import ./block { Step, lanes }
import ./mask { Mask, Strip }
import ./pixel { Pace, Pixel }

// The first frame is background at once, so that the next ones have something to be compared with.
// Without the margin, one miss would undo that, and a noisy sensor would look like a lighting
// change.
const first_gain = pixel.background_weight + 12

// A new brightness joins the background after 4 sightings while learning, and after 16 later on.
const learning_gain = 32
const settled_gain = 8

const frames_between_tidying = 4

pub type FrameCount = Int where it >= 1
pub type Stage = blank | learning | settled

// `age` counts the frames since learning last began. The bands are made by the first of them, so a
// camera that only works at night needs no memory for the day.
pub type Background {
  pub readonly learning_frames: FrameCount,
  pub readonly age: Size = 0,
  steady_weight: u8 = 0,
  bands: List<Band> = [],

  // A second copy of 64 scattered pixels, if there's more than one band.
  sample: Band? = none,
}

pub fn Background.new(learning_frames: FrameCount) -> Background { Background { learning_frames } }

pub fn Background.frames_to_learn(self) -> Int { max(@learning_frames - @age, 0) }

pub fn Background.stage(self) -> Stage {
  if @age == 0 { :blank } else if @age < @learning_frames { :learning } else { :settled }
}

// Returns the pixels that were unusual before this frame was learned.
pub fn Background.learn(edit self, frame: [u8], width: Size, height: Size) -> Mask {
  require frame.size == width * height

  step = @step()
  strips = if @age == 0 { @learn_first(frame) } else { @learn_next(frame, step) }
  @steady_weight = step.next_steady_weight()
  @age += 1
  mask.from_strips(width, height, strips)
}

// Returns the mask that `learn` would, but stores nothing.
pub fn Background.compare(self, frame: [u8], width: Size, height: Size) -> Mask {
  require @age > 0, frame.size == width * height

  strips = parallel.filled_by(@bands.size, number => {
    @bands[number].compare(frame.chunk_up_to(number, band.max_pixels), @step())
  })

  mask.from_strips(width, height, strips)
}

// A quick guess at the percentage of a frame's pixels that are unusual, if there's a sample.
pub fn Background.guess_percent_unusual(self, frame: [u8]) -> Int? {
  require frame.size > 0

  sample = try @sample
  sample.compare(sample_of(frame), @step()).count * 100 / lanes
}

// Stepping by the golden ratio of the frame spreads the pixels evenly, whatever its width.
fn sample_of(frame: [u8]) -> List<u8> {
  require frame.size > 0

  stride = frame.size / 987 * 610
  List.filled_by(lanes, lane => frame[lane * stride % frame.size])
}

fn Background.learn_first(edit self, frame: [u8]) -> List<Strip> {
  parts = frame.chunks(band.max_pixels).list()
  @bands = parallel.map(parts, pixels => Band.new(pixels))
  if @bands.size > 1 { @sample = Band.new(sample_of(frame)) }
  parts.map(
    pixels => Strip.new(pixels.size, List.filled(pixels.size.ceil_div(64), u64.max_value()))
  )
}

fn Background.learn_next(edit self, frame: [u8], step: Step) -> List<Strip> {
  if edit @sample is some(sample) { _ = sample.learn(sample_of(frame), step) }

  var strips = List.filled(@bands.size, Strip.new(0, []))
  edit bands = @bands[..]
  parallel.each_index(bands.size, number => {
    strips[number] = bands[number].learn(frame.chunk_up_to(number, band.max_pixels), step)
  })

  strips
}

pub fn Background.forget(edit self) { self = Background.new(@learning_frames) }

// None until a frame has been learned.
pub fn Background.pixel(self, index: Size) -> Pixel? {
  if @age == 0 { return none }
  @bands[index / band.max_pixels].pixel(index % band.max_pixels, @steady_weight)
}

fn Background.step(self) -> Step {
  is_tidying = (@age + 1) % frames_between_tidying == 0
  Step { pace: @pace(), steady_weight: @steady_weight, is_tidying }
}

// Weights fade on every other frame, so a settled value gains if it's in more than 1 frame in 17.
fn Background.pace(self) -> Pace {
  gain: u8 = match @stage() {
    :blank => first_gain
    :learning => learning_gain
    :settled => settled_gain
  }

  Pace { gain, fade: u8(@age % 2) }
}
