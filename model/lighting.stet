// How bright a light's frames have been as a whole, which tells one kind of lighting change from
// another. A frame's total is the sum of its corrected pixels.

import ./pixel

// A value that's no longer seen goes stale in this many frames, so what a gust showed wouldn't
// outlast a longer lull.
const longest_lull = 256

pub data History {
  // Whether the light is learning again because the last spell of learning was cut short.
  is_retrying: Bool = false,
  last_total: Int = 0,

  // None unless the last lighting change was an even one or a gust, and was recent.
  lull: Lull? = none,
}

// How many frames have followed a change, and the range of their totals and its own.
pub data Lull { frames: Int, dimmest: Int, brightest: Int }

// An even change leaves the frame about as bright as it was. One frame can't tell whether that's
// the wind or a knocked camera, so it's only taken for a gust if it soon follows another, in steady
// light. Either begins a lull.
pub type Change = uneven | even(Lull) | gust(Lull)

// The history after one more frame.
pub fn History.after(self, total: Int) -> History {
  claim never panics

  lull: Lull? = if @lull is some(so_far) and so_far.frames < longest_lull - 1 {
    Lull {
      frames: so_far.frames + 1,
      dimmest: min(so_far.dimmest, total),
      brightest: max(so_far.brightest, total),
    }
  } else {
    none
  }

  History { ..self, last_total: total, lull }
}

// What to make of the next frame, if it has enough unusual pixels to be a lighting change.
pub fn History.change(self, total: Int, unusual_pixels: Int) -> Change? {
  // Ferns and noise darken as much as they brighten, but light moves its pixels the same way.
  margin = unusual_pixels * pixel.min_spread
  if (total - @last_total).abs() > margin { return :uneven }

  // Until they've been learned, ferns or noise can make most of a frame unusual, and starting again
  // each time would never learn them.
  if @is_retrying { return none }

  // The whole lull is compared, since light that fades over several frames is even in each of them.
  is_gust = @lull is some(lull) and max(total - lull.dimmest, lull.brightest - total) <= margin
  next = Lull { frames: 0, dimmest: total, brightest: total }
  if is_gust { :gust(next) } else { :even(next) }
}
