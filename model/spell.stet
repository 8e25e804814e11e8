// When a light's spell of learning starts and ends, and whether it begins with a wipe. One starts
// with the light's first frame, and another after each lighting change.

import ./exposure { Exposure }
import ./mask { Mask }
import ./pixel

// A value that's no longer seen goes stale in this many frames, so what a gust showed wouldn't
// outlast a longer lull.
const longest_lull = 256

// An exposure is stuck once it has been extreme in this many frames running.
const frames_until_stuck = 64

pub type FrameCount = Int where it >= 1
pub type Stage = blank | learning | settled

// A light's latest spell, which may be over, and what it takes to tell when the next one starts.
pub type Spell {
  pub readonly learning_frames: FrameCount,
  pub readonly frames_to_learn: Int,

  // Whether the light is learning again because the last spell was cut short.
  pub readonly is_retrying: Bool = false,

  // How many frames have been learned since the start or the last wipe, and the last one's total.
  pub readonly age: Size = 0,
  pub readonly last_total: Int = 0,

  // In how many of the latest frames running the exposure has been extreme.
  pub readonly extreme_frames: Size = 0,

  // None unless the last lighting change was an even one or a gust, and was recent.
  pub readonly lull: Lull? = none,
}
  claim max(@learning_frames - @age, 0) <= @frames_to_learn <= @learning_frames

// How many frames have followed a change, and the range of their totals and its own.
pub data Lull { frames: Int, dimmest: Int, brightest: Int }

// What was found in a frame. Its total is the sum of its pixels, once corrected for its exposure.
pub data Findings { unusual: Mask, exposure: Exposure, total: Int }

// The kinds of lighting change. An even one leaves the frame about as bright as it was. One frame
// can't tell whether that's the wind or a knocked camera, so it's only taken for a gust if it soon
// follows another, in steady light. Either begins a lull.
pub type Change = stuck_exposure | uneven | even(Lull) | gust(Lull)

// Values from the old lighting could hide a visitor, as a shadow's would a dark bird in the sun.
// But a thicket has to keep its calm values through a gust, or it would never have both.
pub fn Change.wipes(self) -> Bool { self is not :gust(_) }

pub fn Spell.new(learning_frames: FrameCount) -> Spell {
  claim result.age == 0, result.extreme_frames == 0, not result.is_retrying, result.lull is none

  Spell { learning_frames, frames_to_learn: learning_frames }
}

pub fn Spell.stage(self) -> Stage {
  if @age == 0 { :blank } else if @frames_to_learn > 0 { :learning } else { :settled }
}

// The lighting change that the next frame is, if it is one.
pub fn Spell.change(self, found: Findings, lighting_change_percent: Int) -> Change? {
  // A blank background finds every pixel unusual, which says nothing about the lighting.
  if @stage() is :blank { return none }
  if @is_stuck_at(found.exposure) { return :stuck_exposure }

  (changed, pixels) = (found.unusual.count(), found.unusual.width * found.unusual.height)
  if changed * 100 < pixels * lighting_change_percent { return none }

  // Ferns and noise darken as much as they brighten, but light moves its pixels the same way.
  (total, margin) = (found.total, changed * pixel.min_spread)
  if (total - @last_total).abs() > margin { return :uneven }

  // Until they've been learned, ferns or noise can make most of a frame unusual, and starting again
  // each time would never learn them.
  if @is_retrying { return none }

  // The whole lull is compared, since light that fades over several frames is even in each of them.
  is_gust = @lull is some(lull) and max(total - lull.dimmest, lull.brightest - total) <= margin
  next = Lull { frames: 0, dimmest: total, brightest: total }
  if is_gust { :gust(next) } else { :even(next) }
}

// Whether the exposure is stuck, if this is the next frame's. The reference may have had a large
// animal in it, and nothing else would replace it, as the corrected frames look like background.
pub fn Spell.is_stuck_at(self, exposure: Exposure) -> Bool {
  is_extreme(exposure) and @extreme_frames + 1 >= frames_until_stuck
}

// Whether a frame and its reference are more than a factor of 1.5 apart.
fn is_extreme(exposure: Exposure) -> Bool { exposure > 150 or exposure < 67 }

// The spell after one more frame has been learned.
pub fn Spell.after(self, exposure: Exposure, total: Int) -> Spell {
  frames_to_learn = max(@frames_to_learn - 1, 0)
  Spell {
    learning_frames: @learning_frames,
    frames_to_learn,
    is_retrying: @is_retrying and frames_to_learn > 0,
    age: @age + 1,
    last_total: total,
    extreme_frames: if is_extreme(exposure) { @extreme_frames + 1 } else { 0 },
    lull: if @lull is some(lull) { lull.after(total) } else { none },
  }
}

fn Lull.after(self, total: Int) -> Lull? {
  claim never panics

  if @frames >= longest_lull - 1 { return none }
  Lull { frames: @frames + 1, dimmest: min(@dimmest, total), brightest: max(@brightest, total) }
}

// The spell that's started by a lighting change, which came at this stage.
pub fn Spell.next(self, stage: Stage, change: Change) -> Spell {
  kept = if change.wipes() { Spell.new(@learning_frames) } else { self }
  Spell {
    ..kept,
    frames_to_learn: @learning_frames,
    is_retrying: stage is :learning,
    lull: if change is :even(lull) | :gust(lull) { lull } else { none },
  }
}
