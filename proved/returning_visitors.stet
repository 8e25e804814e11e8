// A visitor is still kept when it comes back or keeps still, up to a limit.

part of proved

// The range of a visitor's brightnesses.
pub data Coat { darkest: u8, brightest: u8 } where darkest <= brightest

spec fn Coat.has(self, seen: u8) -> Bool { @darkest <= seen <= @brightest }

spec fn Coat.is_far_from(self, seen: u8) -> Bool { seen + 24 < @darkest or seen > @brightest + 24 }

// How many of the earlier frames in a shot's light showed the coat at this pixel. It's none unless
// all of the others were far from it.
spec fn sightings(coat: Coat, shot: LabeledShot, past: [LabeledShot], index: Int) -> Int? {
  claim (result else 0) >= 0

  last = past.last() else return 0
  earlier = try sightings(coat, shot, past[..past.size - 1], index)
  if not last.counts_for(shot) { return earlier }
  seen = try last.seen().get(index)
  if coat.has(seen) { earlier + 1 } else if coat.is_far_from(seen) { earlier } else { none }
}

spec fn is_seldom_seen(coat: Coat, shot: LabeledShot, past: [LabeledShot], index: Int) -> Bool {
  0 <= index < shot.frame.size
    and not shot.is_black
    and coat.has(shot.seen()[index])
    and sightings(coat, shot, past, index) is some(count)
    and count <= 3
}

spec fn weighs_at_most(values: Pixel, coat: Coat, limit: Int) -> Bool {
  opaque

  every value in values {
    value.weight == 0
      or (value.spread <= 24
        and (coat.is_far_from(value.brightness)
          or (coat.has(value.brightness) and value.weight <= limit)))
  }
}

proof fn only_sightings_add_weight(values: Pixel, coat: Coat, limit: Int, seen: u8, pace: Pace) {
  about weighs_at_most(values, coat, limit), pixel.learn(values, seen, pace)
  claim if weighs_at_most(values, coat, limit) and limit >= 0 {
    next = pixel.learn(values, seen, pace)
    (if coat.has(seen) { weighs_at_most(next, coat, limit + pace.gain) })
      and (if coat.has(seen) and pace.gain <= 32 { weighs_at_most(next, coat, limit + 32) })
      and (if coat.is_far_from(seen) { weighs_at_most(next, coat, limit) })
  }
}

// A new camera's verdict on a shot, after all of the earlier ones.
fn verdict_on_return(
  edit camera: Camera,
  past: [LabeledShot],
  shot: LabeledShot,
  _coat: Coat,
) -> Verdict {
  proved require camera.age(shot.light) == 0, shot.frame.size == camera.width * camera.height
  proved require camera.learning_frames() >= 8
  claim if succeeds {
    every i in 0..shot.frame.size {
      if is_seldom_seen(_coat, shot, past, i) { result.should_keep() or result.mask.has(i) }
    }
  }

  for number, earlier in past {
    invariant every i in 0..shot.frame.size {
      if sightings(_coat, shot, past[..number], i) is some(count) {
        weighs_at_most(camera.plain(shot.light, i), _coat, 32 * count)
      }
    }

    spec pace = camera.pace(shot.light)
    prove pace.gain <= 32
    _ = show(edit camera, earlier) catch WrongFrameSize(_) { continue }
  }

  show(edit camera, shot)
}

// Three frames of a visitor never teach a camera to throw it away, whichever frames they were. The
// background may be darker than its coat, or brighter, or each in turn.
pub fn a_returning_visitor_is_kept(
  width: Int,
  height: Int,
  settings: Settings,
  past: [LabeledShot],
  shot: LabeledShot,
  coat: Coat,
  left: Int,
  top: Int,
) -> Bool {
  spec side = settings.visitor_side else min(width, height).ceil_div(32)

  require shot.frame.size == width * height, settings.learning_frames >= 8
  claim if succeeds
      and 0 <= left <= width - side
      and 0 <= top <= height - side
      and (every y in top..top + side {
        every x in left..left + side { is_seldom_seen(coat, shot, past, y * width + x) }
      }) {
    result
  }

  var camera = Camera.new(width, height, settings)
  verdict = verdict_on_return(edit camera, past, shot, coat)
  proof if verdict.mask.has_square(left, top, side) {
    patches.a_patch_covers_a_square(verdict.mask, left, top, side)
  }

  verdict.should_keep()
}

// Whether a shot has a coat at this pixel that's far from all of the past, and that was in fewer
// than `limit` of the shots since.
spec fn is_newcomer(
  shot: LabeledShot,
  past: [LabeledShot],
  since: [LabeledShot],
  index: Int,
  limit: Int,
) -> Bool {
  0 <= index < shot.frame.size and not shot.is_black and any coat: Coat {
    coat.has(shot.seen()[index])
      and sightings(coat, shot, past, index) == 0
      and sightings(coat, shot, since, index) is some(count)
      and count < limit
  }
}

// Shows a new camera the past, after which it has no value near a coat that it hasn't seen.
fn learn_the_past(edit camera: Camera, past: [LabeledShot], _shot: LabeledShot) {
  proved require camera.age(_shot.light) == 0, _shot.frame.size == camera.width * camera.height
  claim every i in 0.._shot.frame.size {
    every coat: Coat {
      if succeeds and sightings(coat, _shot, past, i) == 0 {
        weighs_at_most(camera.plain(_shot.light, i), coat, 0)
      }
    }
  }

  for number, earlier in past {
    invariant every i in 0.._shot.frame.size {
      every coat: Coat {
        if sightings(coat, _shot, past[..number], i) == 0 {
          weighs_at_most(camera.plain(_shot.light, i), coat, 0)
        }
      }
    }

    _ = show(edit camera, earlier) catch WrongFrameSize(_) { continue }
  }
}

// Once learning is over, a visitor that stands out is kept for its first `still_frames` frames,
// whether they come all at once or in several visits. Each of its pixels may have its own coat.
// It's none if the camera was still learning, or if the lighting changed.
pub fn a_still_visitor_is_kept(
  width: Int,
  height: Int,
  settings: Settings,
  past: [LabeledShot],
  since: [LabeledShot],
  shot: LabeledShot,
  _visitor: ProofOnly<Shape>,
) -> Bool? {
  spec side = settings.visitor_side else min(width, height).ceil_div(32)

  require shot.frame.size == width * height
  claim if succeeds
      and _visitor.is_joined(width)
      and _visitor.pixels.size >= side * side
      and (every i in _visitor.pixels {
        is_newcomer(shot, past, since, i, settings.still_frames)
      }) {
    result != false
  }

  var camera = Camera.new(width, height, settings)
  spec gain = 128 / settings.still_frames
  learn_the_past(edit camera, past, shot)
  if camera.frames_to_learn(shot.light) > 0 { return none }
  for number, earlier in since {
    invariant camera.frames_to_learn(shot.light) == 0,
      camera.still_frames() == settings.still_frames
    invariant every i in 0..shot.frame.size {
      every coat: Coat {
        if sightings(coat, shot, past, i) == 0
            and sightings(coat, shot, since[..number], i) is some(count) {
          weighs_at_most(camera.plain(shot.light, i), coat, gain * count)
        }
      }
    }

    seen = show(edit camera, earlier) catch WrongFrameSize(_) { continue }
    if earlier.light == shot.light and seen.reason is :lighting_change { return none }
  }

  verdict = show(edit camera, shot)
  prove every i in 0..shot.frame.size {
    if is_newcomer(shot, past, since, i, settings.still_frames) { verdict.mask.has(i) }
  }

  verdict.should_keep()
}
