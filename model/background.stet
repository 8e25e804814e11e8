// What a camera normally sees in one kind of light, and how quickly it's learned.

import parallel
import ./band { Band }
import ./block { Step, lanes }
import ./mask { Mask }
import ./pixel { Pace, Pixel }

// The first frame is background at once, so that the next ones have something to be compared with.
// Without the margin, one miss would undo that, and a noisy sensor would look like a lighting
// change.
const first_gain = pixel.background_weight + 12

// A new brightness joins the background after 4 sightings while learning, and after 16 later on.
const learning_gain = 32
const settled_gain = 8

const frames_between_tidying = 4

pub type FrameCount = Int where it >= 1
pub type Stage = blank | learning | settled

// `age` counts the frames since learning last began. The bands are made by the first of them, so a
// camera that only works at night needs no memory for the day.
pub type Background {
  pub readonly learning_frames: FrameCount,
  pub readonly age: Size = 0,
  steady_weight: u8 = 0,
  bands: List<Band> = [],

  // A second copy of 64 scattered pixels, if there's more than one band.
  sample: Band? = none,
}

pub fn Background.new(learning_frames: FrameCount) -> Background { Background { learning_frames } }

pub fn Background.frames_to_learn(self) -> Int { max(@learning_frames - @age, 0) }

pub fn Background.stage(self) -> Stage {
  if @age == 0 { :blank } else if @age < @learning_frames { :learning } else { :settled }
}

// Returns the pixels that were unusual before this frame was learned.
pub fn Background.learn(edit self, frame: [u8], width: Size, height: Size) -> Mask {
  require frame.size == width * height

  step = @step()
  words = if @age == 0 { @learn_first(frame) } else { @learn_next(frame, step) }
  @steady_weight = step.next_steady_weight()
  @age += 1
  mask.from_words(width, height, words)
}

// Returns the mask that `learn` would, but stores nothing.
pub fn Background.compare(self, frame: [u8], width: Size, height: Size) -> Mask {
  require @age > 0, frame.size == width * height

  var words = List.filled(frame.size.ceil_div(lanes), u64(0))
  words.parallel_chunks(band.max_blocks, (start, edit unusual) => {
    number = start / band.max_blocks
    var trial = copy @bands[number]
    with_pixels(frame, number, pixels => trial.learn(pixels, @step(), edit unusual))
  })

  mask.from_words(width, height, words)
}

// A quick guess at the percentage of a frame's pixels that are unusual, if there's a sample.
pub fn Background.guess_percent_unusual(self, frame: [u8]) -> Int? {
  var trial = copy try @sample, unusual = [u64(0)]
  trial.learn(sample_of(frame), @step(), edit unusual)
  unusual[0].count_ones() * 100 / lanes
}

// Stepping by the golden ratio of the frame spreads the pixels evenly, whatever its width.
fn sample_of(frame: [u8]) -> List<u8> {
  require frame.size > 0

  stride = frame.size / 987 * 610
  List.filled_by(lanes, lane => frame[lane * stride % frame.size])
}

fn Background.learn_first(edit self, frame: [u8]) -> List<u64> {
  @bands = parallel.filled_by(frame.size.ceil_div(band.max_pixels), number => {
    with_pixels(frame, number, pixels => Band.new(pixels))
  })

  if @bands.size > 1 { @sample = Band.new(sample_of(frame)) }
  List.filled(frame.size.ceil_div(lanes), u64.max_value())
}

fn Background.learn_next(edit self, frame: [u8], step: Step) -> List<u64> {
  if edit @sample is some(sample) {
    var unused = [u64(0)]
    sample.learn(sample_of(frame), step, edit unused)
  }

  var words = List.filled(frame.size.ceil_div(lanes), u64(0))
  edit bands = @bands[..]
  parallel.each_index(bands.size, number => {
    edit learned = bands[number]
    edit unusual = words.chunk_up_to(number, band.max_blocks)
    with_pixels(frame, number, pixels => learned.learn(pixels, step, edit unusual))
  })

  words
}

// Calls `work` with one band's part of a frame, which is padded with black to whole blocks.
fn with_pixels<R: Owned>(frame: [u8], number: Size, work: fn([u8]) -> R) -> R {
  pixels = frame.chunk_up_to(number, band.max_pixels)
  if pixels.size % lanes == 0 { return work(pixels) }

  var padded = List.filled(pixels.size.round_up(lanes), u8(0))
  padded[..pixels.size].copy_from(pixels)
  work(padded)
}

pub fn Background.forget(edit self) { self = Background.new(@learning_frames) }

// None until a frame has been learned.
pub fn Background.pixel(self, index: Size) -> Pixel? {
  if @age == 0 { return none }
  @bands[index / band.max_pixels].pixel(index % band.max_pixels, @steady_weight)
}

fn Background.step(self) -> Step {
  is_tidying = (@age + 1) % frames_between_tidying == 0
  Step { pace: @pace(), steady_weight: @steady_weight, is_tidying }
}

// Weights fade on every other frame, so a settled value gains if it's in more than 1 frame in 17.
fn Background.pace(self) -> Pace {
  gain: u8 = match @stage() {
    :blank => first_gain
    :learning => learning_gain
    :settled => settled_gain
  }

  Pace { gain, fade: u8(@age % 2) }
}
