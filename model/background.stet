// What a camera normally sees in one kind of light, and how quickly it's learned.

import parallel
import ./band { Band }
import ./block { Step, lanes }
import ./mask { Mask }
import ./pixel { Pace, Pixel }

// The first frame is background at once, so that the next ones have something to be compared with.
// Without the margin, one miss would undo that, and a noisy sensor would look like a lighting
// change.
const first_gain = pixel.background_weight + 12

// A new brightness joins the background after 4 sightings while learning, and after 16 later on.
const learning_gain = 32
const settled_gain = 8

const frames_between_tidying = 4

pub type FrameCount = Int where it >= 1
pub type Stage = blank | learning | settled

// `age` counts the frames since learning last began. The bands are made by the first of them, so a
// camera that only works at night needs no memory for the day.
pub type Background {
  pub readonly learning_frames: FrameCount,
  pub readonly age: Size = 0,
  steady_weight: u8 = 0,
  bands: List<Band> = [],
}

pub fn Background.new(learning_frames: FrameCount) -> Background { Background { learning_frames } }

pub fn Background.frames_to_learn(self) -> Int { max(@learning_frames - @age, 0) }

pub fn Background.stage(self) -> Stage {
  if @age == 0 { :blank } else if @age < @learning_frames { :learning } else { :settled }
}

// Returns the pixels that were unusual before this frame was learned.
pub fn Background.learn(edit self, frame: [u8], width: Size, height: Size) -> Mask {
  require frame.size == width * height

  step = Step {
    pace: @pace(),
    steady_weight: @steady_weight,
    is_tidying: (@age + 1) % frames_between_tidying == 0,
  }

  words = if @age == 0 { @learn_first(frame) } else { @learn_next(frame, step) }
  @steady_weight = step.next_steady_weight()
  @age += 1
  mask.from_words(width, height, words)
}

fn Background.learn_first(edit self, frame: [u8]) -> List<u64> {
  @bands = parallel.filled_by(frame.size.ceil_div(band.max_pixels), number => {
    with_pixels(frame, number, pixels => Band.new(pixels))
  })

  List.filled(frame.size.ceil_div(lanes), u64.max_value())
}

fn Background.learn_next(edit self, frame: [u8], step: Step) -> List<u64> {
  var words = List.filled(frame.size.ceil_div(lanes), u64(0))
  edit bands = @bands[..]
  parallel.each_index(bands.size, number => {
    edit learned = bands[number]
    edit unusual = words.chunk_up_to(number, band.max_blocks)
    with_pixels(frame, number, pixels => learned.learn(pixels, step, edit unusual))
  })

  words
}

// Calls `work` with one band's part of a frame, which is padded with black to whole blocks.
fn with_pixels<R: Owned>(frame: [u8], number: Size, work: fn([u8]) -> R) -> R {
  pixels = frame.chunk_up_to(number, band.max_pixels)
  if pixels.size % lanes == 0 { return work(pixels) }

  var padded = List.filled(pixels.size.round_up(lanes), u8(0))
  padded[..pixels.size].copy_from(pixels)
  work(padded)
}

pub fn Background.forget(edit self) {
  @bands.clear()
  @steady_weight = 0
  @age = 0
}

// None until a frame has been learned.
pub fn Background.pixel(self, index: Size) -> Pixel? {
  if @age == 0 { return none }
  @bands[index / band.max_pixels].pixel(index % band.max_pixels, @steady_weight)
}

// Weights fade on every other frame, so a settled value gains if it's in more than 1 frame in 17.
fn Background.pace(self) -> Pace {
  gain: u8 = match @stage() {
    :blank => first_gain
    :learning => learning_gain
    :settled => settled_gain
  }

  Pace { gain, fade: u8(@age % 2) }
}
