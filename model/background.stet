// What a camera normally sees in one kind of light, and how quickly it's learned.

import parallel
import ./block { Block, lanes }
import ./mask { Mask }
import ./pixel { Pace, Pixel }

// The first frame is background at once, so that the next ones have something to be compared with.
// Without the margin, one miss would undo that, and a noisy sensor would look like a lighting
// change.
const first_gain = pixel.background_weight + 12

// A new brightness joins the background after 4 sightings while learning, and after 16 later on.
const learning_gain = 32
const settled_gain = 8

// A core takes one band of the frame at a time.
const blocks_in_band = 1024

pub type FrameCount = Int where it >= 1
pub type Stage = blank | learning | settled

// `age` counts the frames since learning last began. The blocks are made by the first of them, so a
// camera that only works at night needs no memory for the day.
pub type Background {
  pub readonly learning_frames: FrameCount,
  pub readonly age: Size = 0,
  blocks: List<Block> = [],
}

pub fn Background.new(learning_frames: FrameCount) -> Background { Background { learning_frames } }

pub fn Background.frames_to_learn(self) -> Int { max(@learning_frames - @age, 0) }

pub fn Background.stage(self) -> Stage {
  if @age == 0 { :blank } else if @age < @learning_frames { :learning } else { :settled }
}

// Returns the pixels that were unusual before this frame was learned.
pub fn Background.learn(edit self, frame: [u8], width: Size, height: Size) -> Mask {
  require frame.size == width * height

  if @age == 0 { @blocks.grow_to(frame.size.ceil_div(lanes), Block {}) }
  pace = @pace()
  var words = List.filled(@blocks.size, u64(0))
  edit blocks = @blocks[..]
  parallel.each_index(blocks.size.ceil_div(blocks_in_band), band => {
    pixels = frame.chunk_up_to(band, blocks_in_band * lanes)
    block.learn_frame(
      edit blocks.chunk_up_to(band, blocks_in_band),
      pixels,
      pace,
      edit words.chunk_up_to(band, blocks_in_band),
    )
  })

  @age += 1
  mask.from_words(width, height, words)
}

pub fn Background.forget(edit self) {
  @blocks.clear()
  @age = 0
}

// None until a frame has been learned.
pub fn Background.pixel(self, index: Size) -> Pixel? {
  if @age == 0 { return none }
  @blocks[index / lanes].pixel(index % lanes)
}

// Weights fade on every other frame, so a settled value gains if it's in more than 1 frame in 17.
fn Background.pace(self) -> Pace {
  gain: u8 = match @stage() {
    :blank => first_gain
    :learning => learning_gain
    :settled => settled_gain
  }

  Pace { gain, fade: u8(@age % 2) }
}
