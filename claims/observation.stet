// The terms of `Camera.observe`'s claims. They write each rule out again, with its own numbers, so
// that a slip in the code can't change them too.

part of trailcam

// The verdict on a black frame. It has no unusual pixels, and is only kept during learning.
spec fn is_black_verdict(verdict: Verdict, camera: Camera, light: Light) -> Bool {
  is_learning = camera.frames_to_learn(light) > 0
  verdict.reason == (if is_learning { :learning } else { :black })
    and verdict.should_keep() == is_learning
    and verdict.exposure == 100
    and verdict.mask.width == camera.width
    and verdict.mask.height == camera.height
    and every i in 0..camera.width * camera.height { not verdict.mask.has(i) }
}

// One call that accepted a frame which wasn't black. `before` and `after` are the background for
// the frame's light, and `camera` is only read for its size and settings.
spec data Observation {
  camera: Camera,
  frame: List<u8>,
  before: Background,
  after: Background,
  reason: Reason,
  is_kept: Bool,
  mask: Mask,
  exposure: Exposure,
}

// Exposure.

// The exposure is measured against the reference, which is the first frame since the last wipe.
spec fn Observation.measures_the_exposure(self) -> Bool {
  points = plain_points(@frame, @camera.width, @camera.height)
  (is_first, limit) = (@before.spell.age == 0, @before.exposure_limit)
  @exposure
      == (if is_first or limit == 100 {
        100
      } else {
        plain_exposure(@before.reference, points, limit)
      })
    and if limit > 100 and @after.spell.age > 0 {
      @after.reference == if is_first { points } else { @before.reference }
    }
}

spec fn Observation.seen(self) -> List<u8> { corrected_frame(@frame, @exposure) }

// In how many frames running the exposure has been extreme, with this one.
spec fn Observation.extreme_frames(self) -> Int {
  if 67 <= @exposure <= 150 { 0 } else { @before.spell.extreme_frames + 1 }
}

spec fn Observation.is_stuck(self) -> Bool { @extreme_frames() >= 64 }

// Pixels.

// The mask and the stored values are the plain version's, for the corrected frame. Nothing here
// depends on the sample, so its guess can't alter an answer.
spec fn Observation.follows_the_plain_version(self) -> Bool {
  @mask.width == @camera.width
    and @mask.height == @camera.height
    and @before.finds(@seen(), @mask)
    and if @after.spell.age > 0 {
      every i, seen in @seen() {
        @after.plain(i) == pixel.learn(@before.plain(i), seen, @before.pace())
      }
    }
}

// Lighting changes.

spec fn Observation.total(self) -> Int { @seen().sum() }

spec fn Observation.unusual_pixels(self) -> Int { @mask.count_between(0, @frame.size) }

spec fn Observation.is_even(self) -> Bool {
  not @is_stuck() and (@total() - @before.spell.last_total).abs() <= 8 * @unusual_pixels()
}

// A stuck exposure is always a lighting change. Otherwise it takes enough unusual pixels, and in a
// retry, a frame that's brighter or darker as a whole.
spec fn Observation.is_change(self) -> Bool {
  @is_stuck()
    or (@before.spell.age > 0
      and @unusual_pixels() * 100 >= @frame.size * @camera.lighting_change_percent
      and not (@before.spell.is_retrying and @is_even()))
}

spec fn Observation.is_gust(self) -> Bool {
  @is_even()
    and @before.spell.lull is some(lull)
    and @total() - lull.dimmest <= 8 * @unusual_pixels()
    and lull.brightest - @total() <= 8 * @unusual_pixels()
}

spec fn Observation.reports_a_change(self) -> Bool { (@reason is :lighting_change) == @is_change() }

// A lighting change wipes what was learned, unless it's a gust, and nothing else does.
spec fn Observation.wipes_unless_a_gust(self) -> Bool {
  @after.spell.age == if @is_change() and not @is_gust() { 0 } else { @before.spell.age + 1 }
}

// A lighting change starts a whole spell, which is a retry if it cut the last one short.
spec fn Observation.counts_the_spell(self) -> Bool {
  (before, after) = (@before.spell, @after.spell)
  if @reason is :lighting_change {
    after.frames_to_learn == before.learning_frames
      and after.is_retrying == (before.frames_to_learn > 0)
  } else {
    after.frames_to_learn == max(before.frames_to_learn - 1, 0)
      and after.is_retrying == (before.is_retrying and after.frames_to_learn > 0)
  }
}

// The next frame is judged by this one's total and run of exposures, unless this one wiped them.
spec fn Observation.remembers_the_frame(self) -> Bool {
  if @after.spell.age == 0 { return @after.spell.extreme_frames == 0 }
  @after.spell.extreme_frames == @extreme_frames() and @after.spell.last_total == @total()
}

// An even change begins a lull, which lasts for 256 frames or until the next lighting change.
spec fn Observation.follows_the_lull(self) -> Bool {
  total = @total()
  if @is_change() {
    if @is_even() { @leaves_lull(0, total, total) } else { @after.spell.lull is none }
  } else if @before.spell.lull is some(lull) and lull.frames < 255 {
    @leaves_lull(lull.frames + 1, min(lull.dimmest, total), max(lull.brightest, total))
  } else {
    @after.spell.lull is none
  }
}

spec fn Observation.leaves_lull(self, frames: Int, dimmest: Int, brightest: Int) -> Bool {
  @after.spell.lull is some(lull)
    and lull.frames == frames
    and lull.dimmest == dimmest
    and lull.brightest == brightest
}

// Visitors.

// A frame is only thrown away if no patch or group has a visitor's worth of unusual pixels. Once
// learning is over, it's only kept for a lighting change or for one that has. The busiest patch is
// named if it has enough, and otherwise the largest group.
spec fn Observation.gives_the_right_reason(self) -> Bool {
  side = @camera.visitor_side
  area = side * side
  match @reason {
    :background => not @is_kept
      and patches.no_patch_exceeds(@mask, area - 1, side)
      and group.all_are_smaller(@mask, area)
    :visitor(patch) => @before.spell.frames_to_learn == 0
      and ((patches.is_busiest(@mask, patch, side) and patch.unusual_pixels >= area)
        or (patches.no_patch_exceeds(@mask, area - 1, side)
          and group.is_around_largest(patch, @mask, area)))
    :learning => @before.spell.frames_to_learn > 0
    :lighting_change => true
    :black => false
  }
}
