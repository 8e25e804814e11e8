// Rules about runs of frames. This file is only here for its proofs, and users can't import it.

import ./model/darkness { plain_is_black }
import ./model/exposure {
  Exposure, Limit, corrected, corrected_frame, counts, median, plain_exposure, plain_points,
  ratio_at, ratios_of,
}
import ./model/group { Shape }
import ./model/mask
import ./model/pixel { Pace, Pixel }
import ./trailcam { Camera, Light, Settings, Verdict, WrongFrameSize }

// The rules are about corrected brightnesses, so a shot says which exposure it's corrected for. It
// also says whether it's black, which no shot is unless the camera has `skip_black_frames`.
pub data Shot { frame: List<u8>, light: Light, exposure: Exposure, is_black: Bool }

spec fn Shot.seen(self) -> List<u8> { corrected_frame(@frame, @exposure) }

// Whether this shot is learned by the background that a later one is judged against.
spec fn Shot.counts_for(self, later: Shot) -> Bool {
  @light == later.light and @frame.size == later.frame.size and not @is_black
}

data WrongLabel {}

// Fails unless the camera agrees with what the shot says of itself. That leaves out no run of
// frames, since a rule holds whatever the shots say, and so when they're right.
inline fn show(edit camera: Camera, shot: Shot) -> Verdict {
  if shot.is_black != camera.is_black(shot.frame) { fail WrongLabel {} }
  verdict = camera.observe(shot.frame, shot.light)
  if verdict.exposure != shot.exposure { fail WrongLabel {} }
  verdict
}

// Whether the camera keeps the next `count` shots in this light, with any others among them. Black
// ones have to be kept too, but aren't counted.
fn keeps_next(edit camera: Camera, shots: [Shot], light: Light, count: Int) -> Bool {
  claim if (old camera).frames_to_learn(light) >= count { result }

  var owed = count
  for shot in shots {
    invariant if (old camera).frames_to_learn(light) >= count {
      camera.frames_to_learn(light) >= owed
    }

    verdict = camera.observe(shot.frame, shot.light) catch _ { continue }
    if shot.light == light and owed > 0 {
      if not verdict.should_keep() { return false }
      if not camera.is_black(shot.frame) { owed -= 1 }
    }
  }

  true
}

pub fn first_frames_are_kept(
  width: Int,
  height: Int,
  settings: Settings,
  shots: [Shot],
  light: Light,
) -> Bool {
  claim if succeeds { result }

  var camera = Camera.new(width, height, settings)
  keeps_next(edit camera, shots, light, settings.learning_frames)
}

pub fn frames_after_a_change_are_kept(edit camera: Camera, change: Shot, shots: [Shot]) -> Bool {
  claim if succeeds { result }

  verdict = camera.observe(change.frame, change.light)
  if verdict.reason is not :lighting_change { return true }
  verdict.should_keep() and keeps_next(edit camera, shots, change.light, camera.learning_frames())
}

// A camera that's shown the black shots gives the others the same verdicts, and ends up the same,
// as one that isn't.
pub fn black_frames_leave_no_trace(start: Camera, shots: [Shot]) -> ProofOnly<Bool> {
  require start.skip_black_frames
  claim succeeds and result

  var camera = copy start, spared = copy start
  spec var is_same = true
  for shot in shots {
    invariant is_same, identical(camera, spared), camera.skip_black_frames

    verdict = camera.observe(shot.frame, shot.light) catch _ { continue }
    if not darkness.is_black(shot.frame) {
      expected = spared.observe(shot.frame, shot.light)
      spec is_same = is_same and identical(verdict, expected)
    }
  }

  proof_only(is_same and identical(camera, spared))
}

// Follows any one pixel of a new camera in the plain version too, and checks after each frame that
// the two agree. The paces are written out, so that this doesn't rest on the camera's own.
pub fn matches_the_plain_version(
  width: Int,
  height: Int,
  settings: Settings,
  shots: [Shot],
  light: Light,
  x: Int,
  y: Int,
) -> Bool {
  require 0 <= x < width, 0 <= y < height
  claim if succeeds { result }

  var camera = Camera.new(width, height, settings), plain = pixel.blank, age: Size = 0
  var to_learn = settings.learning_frames
  index = y * width + x
  first_gain: u8 = if settings.learning_frames < 8 { 140 } else { 32 }
  settled_gain = u8(128 / settings.still_frames)
  for shot in shots {
    invariant camera.still_frames() == settings.still_frames,
      camera.skip_black_frames == settings.skip_black_frames
    invariant camera.width == width,
      camera.height == height,
      camera.learning_frames() == settings.learning_frames
    invariant camera.plain(light, index) == plain,
      camera.age(light) == age,
      camera.frames_to_learn(light) == to_learn

    verdict = camera.observe(shot.frame, shot.light) catch _ { continue }
    if shot.light == light and not (settings.skip_black_frames and darkness.is_black(shot.frame)) {
      (seen, is_learning) = (corrected(shot.frame[index], verdict.exposure), to_learn > 0)
      if verdict.mask.is_unusual(x, y) != pixel.is_unusual(plain, seen, is_learning) {
        return false
      }

      gain: u8 = if age == 0 { first_gain } else if is_learning { 32 } else { settled_gain }
      (plain, age) = (pixel.learn(plain, seen, Pace { gain, fade: u8(age % 2) }), age + 1)
      to_learn = max(to_learn - 1, 0)
      if verdict.reason is :lighting_change {
        to_learn = settings.learning_frames
        if camera.is_blank(light) { (plain, age) = (pixel.blank, 0) }
      }
    }

    if camera.typical_values(light, x, y) != plain.filter(value => value.weight > 0) {
      return false
    }
  }

  true
}

// The old light never stays behind to hide a visitor. A lighting change wipes the background unless
// it's a gust: it's within 256 frames of the last change, which was even, and is about as bright as
// every frame from that one on. Nothing else wipes it.
pub fn only_a_gust_spares_the_background(
  width: Int,
  height: Int,
  settings: Settings,
  shots: [Shot],
  light: Light,
) -> ProofOnly<Bool> {
  claim if succeeds { result }

  var camera = Camera.new(width, height, settings)
  spec var is_right = true

  // The last frame's sum, and each one's from the last change on, if that was even.
  spec var previous = 0
  spec var sums: List<Int> = []
  for shot in shots {
    invariant is_right, if camera.age(light) > 0 { camera.spell(light).last_total == previous }
    invariant if sums.size > 0 { sums[sums.size - 1] == previous }
    invariant if camera.spell(light).lull is some(lull) {
      sums.size == lull.frames + 1
        and sums.size <= 256
        and sums.has(lull.dimmest)
        and sums.has(lull.brightest)
        and every each in sums { lull.dimmest <= each <= lull.brightest }
    } else {
      sums.size == 0 or sums.size > 256
    }

    spec is_overdue = camera.spell(light).extreme_frames >= 63
    verdict = camera.observe(shot.frame, shot.light) catch _ { continue }
    if shot.light == light and not camera.is_black(shot.frame) {
      spec sum = corrected_frame(shot.frame, verdict.exposure).sum()
      spec margin = 8 * verdict.mask.count_between(0, shot.frame.size)
      spec is_stuck = is_overdue and not (67 <= verdict.exposure <= 150)
      spec is_gust = not is_stuck
        and 1 <= sums.size <= 256
        and every each in sums { (sum - each).abs() <= margin }
      spec is_right =
        is_right and camera.is_blank(light) == (verdict.reason is :lighting_change and not is_gust)
      spec sums = if verdict.reason is not :lighting_change {
        if sums.size > 0 { sums + [sum] } else { sums }
      } else if not is_stuck and (sum - previous).abs() <= margin {
        [sum]
      } else {
        []
      }

      spec previous = sum
    }
  }

  proof_only(is_right)
}

// Every verdict's exposure is measured against the first frame since its own light was last wiped,
// whatever other frames have been shown or refused, unless it's black. With a limit of 100, no
// frame is altered.
pub fn exposures_follow_the_first_frame(
  width: Int,
  height: Int,
  settings: Settings,
  shots: [Shot],
  light: Light,
) -> ProofOnly<Bool> {
  claim if succeeds { result }

  var camera = Camera.new(width, height, settings)
  spec limit = settings.exposure_limit
  spec var first: List<u8>? = none
  spec var is_right = true
  for shot in shots {
    invariant is_right,
      camera.exposure_limit() == limit,
      camera.width == width,
      camera.height == height
    invariant (first is none) == (camera.age(light) == 0)
    invariant if limit > 100 and first is some(points) { camera.reference(light) == points }

    verdict = camera.observe(shot.frame, shot.light) catch _ { continue }
    spec points = plain_points(shot.frame, width, height)
    spec expected = if first is some(reference) {
      plain_exposure(reference, points, limit)
    } else {
      100
    }

    if shot.light == light and not camera.is_black(shot.frame) {
      spec is_right = is_right
        and verdict.exposure == expected
        and (limit > 100 or corrected_frame(shot.frame, verdict.exposure) == shot.frame)
      spec is_wiped = verdict.reason is :lighting_change and camera.is_blank(light)
      spec first = if is_wiped { none } else { first else points }
    }
  }

  proof_only(is_right)
}

// Whatever became a light's reference, its exposure is never above 150 or below 67 for more than 64
// frames running. Black frames, refused ones and the other light's don't break a run.
pub fn no_exposure_stays_stuck(
  width: Int,
  height: Int,
  settings: Settings,
  shots: [Shot],
  light: Light,
) -> Bool {
  claim if succeeds { result }

  var camera = Camera.new(width, height, settings), running = 0
  for shot in shots {
    invariant (running < 64 and camera.spell(light).extreme_frames == running)
      or (camera.age(light) == 0 and camera.spell(light).extreme_frames == 0 and running <= 64)

    verdict = camera.observe(shot.frame, shot.light) catch _ { continue }
    if shot.light == light and not camera.is_black(shot.frame) {
      running = if verdict.exposure > 150 or verdict.exposure < 67 { running + 1 } else { 0 }
      if running > 64 { return false }
    }
  }

  true
}

// A visitor that covers fewer than half of the points that count can't pull the median outside the
// range of the others' ratios, whatever it shows.
pub proof fn a_visitor_cannot_pull_the_median(
  reference: [u8],
  points: [u8],
  covered: Set<Int>,
  lowest: Int,
  highest: Int,
) {
  spec counted = range_list(0, 1024).filter(point => counts(reference, points, point))

  require 2 * counted.count(point => covered.has(point)) < counted.size
  require every point in counted {
    covered.has(point) or lowest <= ratio_at(reference, points, point) <= highest
  }

  claim lowest <= median(ratios_of(reference, points, 1024)) <= highest

  ratios = ratios_of(reference, points, 1024)
  middle = median(ratios)
  prove ratios.size == counted.size
  prove if middle < lowest {
    counted.count(point => ratio_at(reference, points, point) <= middle)
      <= counted.count(point => covered.has(point))
  }

  prove if middle > highest {
    counted.count(point => ratio_at(reference, points, point) < middle)
        + counted.count(point => covered.has(point))
      >= counted.size
  }
}

// Blackness is decided before correction, but deciding it afterward would give the same answer.
pub proof fn correction_leaves_blackness_alone(
  reference: [u8],
  frame: [u8],
  width: Int,
  height: Int,
  limit: Limit,
) {
  spec points = plain_points(frame, width, height)
  spec exposure = plain_exposure(reference, points, limit)

  claim plain_is_black(corrected_frame(frame, exposure)) == plain_is_black(frame)

  counted = range_list(0, 1024).filter(point => counts(reference, points, point))
  ratios = ratios_of(reference, points, 1024)
  prove ratios.size == counted.size
  if plain_is_black(frame) {
    prove every point in 0..1024 { not counts(reference, points, point) }
    prove exposure == 100
  } else if exposure > 100 {
    // Some point is at least as bright as the median says, so it's corrected to no less than 16.
    prove any point in counted { ratio_at(reference, points, point) >= exposure }
    point = counted.first_where(each => ratio_at(reference, points, each) >= exposure) else 0
    prove counts(reference, points, point) and ratio_at(reference, points, point) >= exposure
    prove 200 * points[point] >= 16 * (2 * exposure - 1)
    prove frame.has(points[point])
  }
}

// Whether a pixel of a shot is more than 24 levels darker than in all the earlier ones in its
// light, or that much brighter. Nothing stands out in a black shot.
spec fn stands_out(shot: Shot, past: [Shot], index: Int) -> Bool {
  not shot.is_black
    and (is_beyond(shot, past, index, :darker) or is_beyond(shot, past, index, :brighter))
}

type Direction = darker | brighter

spec fn is_beyond(shot: Shot, past: [Shot], index: Int, direction: Direction) -> Bool {
  0 <= index < shot.frame.size and every earlier in past {
    if earlier.counts_for(shot) {
      is_clearly(direction, shot.seen()[index], earlier.seen()[index])
    }
  }
}

spec fn is_clearly(direction: Direction, seen: u8, other: u8) -> Bool {
  match direction {
    :darker => seen + 24 < other
    :brighter => seen > other + 24
  }
}

spec fn cannot_hide(values: Pixel, direction: Direction, visitor: u8) -> Bool {
  opaque

  every value in values {
    value.weight == 0 or (value.spread <= 24 and is_clearly(direction, visitor, value.brightness))
  }
}

proof fn still_cannot_hide(values: Pixel, direction: Direction, visitor: u8, seen: u8, pace: Pace) {
  about cannot_hide(values, direction, visitor), pixel.learn(values, seen, pace)
  claim if cannot_hide(values, direction, visitor) and is_clearly(direction, visitor, seen) {
    cannot_hide(pixel.learn(values, seen, pace), direction, visitor)
  }
}

// The sum of the pixels of the latest earlier frame in a shot's light.
spec fn previous_total(shot: Shot, past: [Shot]) -> Int {
  last = past.last() else return 0
  if last.counts_for(shot) { return last.seen().sum() }
  previous_total(shot, past[..past.size - 1])
}

// Shows a new camera all of the shots before this one.
fn lead_up_to(edit camera: Camera, past: [Shot], shot: Shot) {
  proved require camera.age(shot.light) == 0, shot.frame.size == camera.width * camera.height
  claim every i, seen in shot.seen() {
    if succeeds and stands_out(shot, past, i) {
      pixel.is_unusual(camera.plain(shot.light, i), seen, camera.frames_to_learn(shot.light) > 0)
    }
  }

  claim if succeeds and camera.age(shot.light) > 0 {
    camera.spell(shot.light).last_total == previous_total(shot, past)
  }

  for number, earlier in past {
    invariant if camera.age(shot.light) > 0 {
      camera.spell(shot.light).last_total == previous_total(shot, past[..number])
    }

    invariant every i, seen in shot.seen() {
      every direction: Direction {
        if is_beyond(shot, past, i, direction) {
          cannot_hide(camera.plain(shot.light, i), direction, seen)
        }
      }
    }

    _ = show(edit camera, earlier) catch WrongFrameSize(_) { continue }
  }
}

// Whatever a camera has seen before, it keeps a square visitor that stands out, wherever that is.
pub fn a_clear_visitor_is_kept(
  width: Int,
  height: Int,
  settings: Settings,
  past: [Shot],
  shot: Shot,
  left: Int,
  top: Int,
) -> Bool {
  spec side = settings.visitor_side else min(width, height).ceil_div(32)

  require shot.frame.size == width * height
  claim if succeeds
      and 0 <= left <= width - side
      and 0 <= top <= height - side
      and (every y in top..top + side {
        every x in left..left + side { stands_out(shot, past, y * width + x) }
      }) {
    result
  }

  var camera = Camera.new(width, height, settings)
  lead_up_to(edit camera, past, shot)
  verdict = show(edit camera, shot)
  prove every i in 0..shot.frame.size {
    if stands_out(shot, past, i) { verdict.mask.has(i) }
  }

  prove if shot.is_black { not stands_out(shot, past, top * width + left) }
  proof if verdict.mask.has_square(left, top, side) {
    mask.a_patch_covers_a_square(verdict.mask, left, top, side)
  }

  verdict.should_keep()
}

// It also keeps a visitor of that many pixels in any other shape, if they're all in one piece.
pub fn a_visitor_of_any_shape_is_kept(
  width: Int,
  height: Int,
  settings: Settings,
  past: [Shot],
  shot: Shot,
  _visitor: ProofOnly<Shape>,
) -> Bool {
  spec side = settings.visitor_side else min(width, height).ceil_div(32)

  require shot.frame.size == width * height
  claim if succeeds
      and _visitor.is_joined(width)
      and _visitor.pixels.size >= side * side
      and (every i in _visitor.pixels { stands_out(shot, past, i) }) {
    result
  }

  var camera = Camera.new(width, height, settings)
  lead_up_to(edit camera, past, shot)
  verdict = show(edit camera, shot)
  prove if _visitor.is_joined(width)
      and (every i in _visitor.pixels { stands_out(shot, past, i) }) {
    _visitor.is_in_a_group(verdict.mask)
  }

  verdict.should_keep()
}

// The range of a visitor's brightnesses.
pub data Coat { darkest: u8, brightest: u8 } where darkest <= brightest

spec fn Coat.has(self, seen: u8) -> Bool { @darkest <= seen <= @brightest }

spec fn Coat.is_far_from(self, seen: u8) -> Bool { seen + 24 < @darkest or seen > @brightest + 24 }

// How many of the earlier frames in a shot's light showed the coat at this pixel. It's none unless
// all of the others were far from it.
spec fn sightings(coat: Coat, shot: Shot, past: [Shot], index: Int) -> Int? {
  claim (result else 0) >= 0

  last = past.last() else return 0
  earlier = try sightings(coat, shot, past[..past.size - 1], index)
  if not last.counts_for(shot) { return earlier }
  seen = try last.seen().get(index)
  if coat.has(seen) { earlier + 1 } else if coat.is_far_from(seen) { earlier } else { none }
}

spec fn is_seldom_seen(coat: Coat, shot: Shot, past: [Shot], index: Int) -> Bool {
  0 <= index < shot.frame.size
    and not shot.is_black
    and coat.has(shot.seen()[index])
    and sightings(coat, shot, past, index) is some(count)
    and count <= 3
}

spec fn weighs_at_most(values: Pixel, coat: Coat, limit: Int) -> Bool {
  opaque

  every value in values {
    value.weight == 0
      or (value.spread <= 24
        and (coat.is_far_from(value.brightness)
          or (coat.has(value.brightness) and value.weight <= limit)))
  }
}

proof fn only_sightings_add_weight(values: Pixel, coat: Coat, limit: Int, seen: u8, pace: Pace) {
  about weighs_at_most(values, coat, limit), pixel.learn(values, seen, pace)
  claim if weighs_at_most(values, coat, limit) and limit >= 0 {
    next = pixel.learn(values, seen, pace)
    (if coat.has(seen) { weighs_at_most(next, coat, limit + pace.gain) })
      and (if coat.has(seen) and pace.gain <= 32 { weighs_at_most(next, coat, limit + 32) })
      and (if coat.is_far_from(seen) { weighs_at_most(next, coat, limit) })
  }
}

// A new camera's verdict on a shot, after all of the earlier ones.
fn verdict_on_return(edit camera: Camera, past: [Shot], shot: Shot, _coat: Coat) -> Verdict {
  proved require camera.age(shot.light) == 0, shot.frame.size == camera.width * camera.height
  proved require camera.learning_frames() >= 8
  claim if succeeds {
    every i in 0..shot.frame.size {
      if is_seldom_seen(_coat, shot, past, i) { result.should_keep() or result.mask.has(i) }
    }
  }

  for number, earlier in past {
    invariant every i in 0..shot.frame.size {
      if sightings(_coat, shot, past[..number], i) is some(count) {
        weighs_at_most(camera.plain(shot.light, i), _coat, 32 * count)
      }
    }

    spec before = camera
    spec pace = camera.pace(shot.light)
    prove pace.gain <= 32
    _ = show(edit camera, earlier) catch WrongFrameSize(_) { continue }
    prove if earlier.counts_for(shot) {
      every i in 0..shot.frame.size {
        camera.plain(shot.light, i) == pixel.blank
          or camera.plain(shot.light, i)
            == pixel.learn(before.plain(shot.light, i), earlier.seen()[i], pace)
      }
    }
  }

  show(edit camera, shot)
}

// Three frames of a visitor never teach a camera to throw it away, whichever frames they were. The
// background may be darker than its coat, or brighter, or each in turn.
pub fn a_returning_visitor_is_kept(
  width: Int,
  height: Int,
  settings: Settings,
  past: [Shot],
  shot: Shot,
  coat: Coat,
  left: Int,
  top: Int,
) -> Bool {
  spec side = settings.visitor_side else min(width, height).ceil_div(32)

  require shot.frame.size == width * height, settings.learning_frames >= 8
  claim if succeeds
      and 0 <= left <= width - side
      and 0 <= top <= height - side
      and (every y in top..top + side {
        every x in left..left + side { is_seldom_seen(coat, shot, past, y * width + x) }
      }) {
    result
  }

  var camera = Camera.new(width, height, settings)
  verdict = verdict_on_return(edit camera, past, shot, coat)
  proof if verdict.mask.has_square(left, top, side) {
    mask.a_patch_covers_a_square(verdict.mask, left, top, side)
  }

  verdict.should_keep()
}

// Whether a shot has a coat at this pixel that's far from all of the past, and that was in fewer
// than `limit` of the shots since.
spec fn is_newcomer(shot: Shot, past: [Shot], since: [Shot], index: Int, limit: Int) -> Bool {
  0 <= index < shot.frame.size and not shot.is_black and any coat: Coat {
    coat.has(shot.seen()[index])
      and sightings(coat, shot, past, index) == 0
      and sightings(coat, shot, since, index) is some(count)
      and count < limit
  }
}

// Shows a new camera the past, after which it has no value near a coat that it hasn't seen.
fn learn_the_past(edit camera: Camera, past: [Shot], _shot: Shot) {
  proved require camera.age(_shot.light) == 0, _shot.frame.size == camera.width * camera.height
  claim every i in 0.._shot.frame.size {
    every coat: Coat {
      if succeeds and sightings(coat, _shot, past, i) == 0 {
        weighs_at_most(camera.plain(_shot.light, i), coat, 0)
      }
    }
  }

  for number, earlier in past {
    invariant every i in 0.._shot.frame.size {
      every coat: Coat {
        if sightings(coat, _shot, past[..number], i) == 0 {
          weighs_at_most(camera.plain(_shot.light, i), coat, 0)
        }
      }
    }

    _ = show(edit camera, earlier) catch WrongFrameSize(_) { continue }
  }
}

// Once learning is over, a visitor that stands out is kept for its first `still_frames` frames,
// whether they come all at once or in several visits. Each of its pixels may have its own coat.
// It's none if the camera was still learning, or if the lighting changed.
pub fn a_still_visitor_is_kept(
  width: Int,
  height: Int,
  settings: Settings,
  past: [Shot],
  since: [Shot],
  shot: Shot,
  _visitor: ProofOnly<Shape>,
) -> Bool? {
  spec side = settings.visitor_side else min(width, height).ceil_div(32)

  require shot.frame.size == width * height
  claim if succeeds
      and _visitor.is_joined(width)
      and _visitor.pixels.size >= side * side
      and (every i in _visitor.pixels {
        is_newcomer(shot, past, since, i, settings.still_frames)
      }) {
    result != false
  }

  var camera = Camera.new(width, height, settings)
  spec gain = 128 / settings.still_frames
  learn_the_past(edit camera, past, shot)
  if camera.frames_to_learn(shot.light) > 0 { return none }
  for number, earlier in since {
    invariant camera.frames_to_learn(shot.light) == 0,
      camera.still_frames() == settings.still_frames
    invariant every i in 0..shot.frame.size {
      every coat: Coat {
        if sightings(coat, shot, past, i) == 0
            and sightings(coat, shot, since[..number], i) is some(count) {
          weighs_at_most(camera.plain(shot.light, i), coat, gain * count)
        }
      }
    }

    seen = show(edit camera, earlier) catch WrongFrameSize(_) { continue }
    if earlier.light == shot.light and seen.reason is :lighting_change { return none }
  }

  verdict = show(edit camera, shot)
  prove every i in 0..shot.frame.size {
    if is_newcomer(shot, past, since, i, settings.still_frames) { verdict.mask.has(i) }
  }

  verdict.should_keep()
}

pub data Aftermath { was_retrying: ProofOnly<Bool>, is_kept: Bool }

// If enough of a frame stands out, it's kept, and so are the next ones. If it's the first frame
// since a wipe, it counts as one of them. If the last spell was cut short and this one isn't
// over, the frame's mean also has to be more than 8 levels from that of the frame before.
pub fn a_clear_change_is_learned(
  width: Int,
  height: Int,
  settings: Settings,
  past: [Shot],
  change: Shot,
  later: [Shot],
) -> Aftermath {
  spec changed = range_list(0, change.frame.size).count(i => stands_out(change, past, i))
  spec shift = (change.seen().sum() - previous_total(change, past)).abs()

  require change.frame.size == width * height
  claim if succeeds and changed * 100 >= change.frame.size * settings.lighting_change_percent {
    result.is_kept or (result.was_retrying and shift <= 8 * change.frame.size)
  }

  var camera = Camera.new(width, height, settings)
  lead_up_to(edit camera, past, change)
  spec was_retrying = camera.spell(change.light).is_retrying
  spec age = camera.age(change.light)
  prove camera.learning_frames() == settings.learning_frames
  verdict = show(edit camera, change)
  prove every i in 0..change.frame.size {
    if stands_out(change, past, i) { verdict.mask.has(i) }
  }

  prove if changed * 100 >= change.frame.size * settings.lighting_change_percent
      and age > 0
      and not (was_retrying and shift <= 8 * change.frame.size) {
    verdict.reason is :lighting_change
  }

  is_kept = verdict.should_keep()
    and keeps_next(edit camera, later, change.light, settings.learning_frames - 1)
  Aftermath { was_retrying: proof_only(was_retrying), is_kept }
}
