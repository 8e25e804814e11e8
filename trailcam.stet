// Learns what each pixel of a wildlife camera normally sees, so that waving ferns are ignored and
// frames with visitors are kept.

pub module

part claims/observation

import ./model/background { Background, StillFrames }
import ./model/darkness
import ./model/exposure { Exposure, Limit, corrected_frame, normal, plain_exposure, plain_points }
import ./model/group
import ./model/mask
import ./model/patches
import ./model/pixel { Pace, Pixel }
import ./model/spell { Findings, Spell }

pub type Mask = mask.Mask
pub type Patch = mask.Patch
pub type TypicalValue = pixel.TypicalValue

pub type Light = daylight | infrared

pub data Settings {
  // How many frames it takes to learn a background. All of them are kept.
  learning_frames: Int = 32,

  // The side, in pixels, of the smallest square visitor that has to be kept. So is any other shape
  // of that area. If it's none, it's a 32nd of the frame's shorter side, rounded up.
  visitor_side: Int? = none,

  // The percentage of a frame's pixels that have to be unusual for it to be a lighting change.
  lighting_change_percent: Int = 50,

  // For how many frames a visitor that keeps still is kept, once learning is over. It's 16, 32 or
  // 64. With more, a visitor can also come back more often, but more frames of ferns are kept.
  still_frames: Int = 16,

  // The highest exposure that's corrected for, as a percentage from 100 to 200. The lowest is its
  // reciprocal, so 200 covers frames that are up to twice or half as bright, and 100 covers none.
  exposure_limit: Int = 100,

  // Whether a frame is black if all of its pixels are below 16, as when the flash fails. Nothing is
  // learned from a black frame, and it's only kept if its light is still learning.
  skip_black_frames: Bool = false,
}

pub type SetupError =
  | bad_size
  | bad_learning_frames
  | bad_visitor_side
  | bad_lighting_change_percent
  | bad_still_frames
  | bad_exposure_limit

pub SetupError is Shown {
  fn text(self) -> Text {
    match self {
      :bad_size => "a frame needs a positive width and height, and has to fit in a list"
      :bad_learning_frames => "learning_frames has to be at least 1"
      :bad_visitor_side => "visitor_side has to be from 1 to the frame's shorter side"
      :bad_lighting_change_percent => "lighting_change_percent has to be from 1 to 100"
      :bad_still_frames => "still_frames has to be 16, 32 or 64"
      :bad_exposure_limit => "exposure_limit has to be from 100 to 200"
    }
  }
}

pub data WrongFrameSize { expected: Int, actual: Int }

pub WrongFrameSize is Shown {
  fn text(self) -> Text {
    "the frame has {@actual} bytes, but the camera has {@expected} pixels"
  }
}

// Why a frame deserves review, or with `background` or `black`, why it doesn't.
pub type Reason = learning | lighting_change | visitor(Patch) | background | black

pub Reason is Shown {
  fn text(self) -> Text {
    match self {
      :learning => "still learning the background"
      :lighting_change => "the lighting changed, or something large filled the view"
      :visitor(patch) =>
        "a visitor near ({patch.x + patch.width / 2}, {patch.y + patch.height / 2})"
      :background => "only the usual background"
      :black => "too dark to show anything"
    }
  }
}

// `exposure` is the percentage that the frame was corrected for, which is above 100 if it was
// brighter than the first frame that its background was learned from. It never goes beyond
// `exposure_limit`.
pub data Verdict { reason: Reason, mask: Mask, exposure: Int }

pub fn Verdict.should_keep(self) -> Bool { @reason is not :background | :black }

// What one camera, in one position, has learned.
pub type Camera {
  pub readonly width: Size,
  pub readonly height: Size,
  pub readonly visitor_side: Size,
  pub readonly lighting_change_percent: Int,
  pub readonly skip_black_frames: Bool,
  daylight: Background,
  infrared: Background,
}
  claim @daylight.spell.learning_frames == @infrared.spell.learning_frames
  claim @daylight.still_frames == @infrared.still_frames
  claim @daylight.exposure_limit == @infrared.exposure_limit
  claim @visitor_side >= 1

pub fn Camera.new(width: Int, height: Int, settings: Settings = Settings {}) -> Camera
    fails SetupError {
  claim succeeds
    == (width >= 1
      and height >= 1
      and width * height <= 1 << 56
      and settings.learning_frames >= 1
      and 1 <= settings.lighting_change_percent <= 100
      and 1 <= (settings.visitor_side else 1) <= min(width, height)
      and settings.still_frames is 16 | 32 | 64
      and 100 <= settings.exposure_limit <= 200)
  claim if succeeds {
    result.width == width
      and result.height == height
      and result.learning_frames() == settings.learning_frames
      and result.still_frames() == settings.still_frames
      and result.exposure_limit() == settings.exposure_limit
      and result.lighting_change_percent == settings.lighting_change_percent
      and result.skip_black_frames == settings.skip_black_frames
      and result.visitor_side == (settings.visitor_side else min(width, height).ceil_div(32))
      and result.spell(:daylight) == Spell.new(settings.learning_frames)
      and result.spell(:infrared) == Spell.new(settings.learning_frames)
  }

  pixels = width.checked_mul(height) else fail :bad_size
  if width < 1 or height < 1 or Size.of(pixels) is none { fail :bad_size }
  if settings.learning_frames < 1 { fail :bad_learning_frames }
  if not (1 <= settings.lighting_change_percent <= 100) { fail :bad_lighting_change_percent }

  // A visitor that didn't fit in the frame might never be reported.
  shorter_side = min(width, height)
  visitor_side = settings.visitor_side else shorter_side.ceil_div(32)
  if not (1 <= visitor_side <= shorter_side) { fail :bad_visitor_side }

  still_frames = StillFrames.of(settings.still_frames) else fail :bad_still_frames
  exposure_limit = Limit.of(settings.exposure_limit) else fail :bad_exposure_limit
  unlearned = Background.new(settings.learning_frames, still_frames, exposure_limit)
  Camera {
    width,
    height,
    visitor_side,
    lighting_change_percent: settings.lighting_change_percent,
    skip_black_frames: settings.skip_black_frames,
    daylight: unlearned,
    infrared: unlearned,
  }
}

// Corrects a frame for its exposure, judges it against the background for its light, and then
// learns from it. A frame has one byte of brightness for each pixel, row by row. Give them in the
// order that they were taken.
pub fn Camera.observe(edit self, frame: [u8], light: Light) -> Verdict fails WrongFrameSize {
  spec is_black = old @skip_black_frames and darkness.plain_is_black(frame)

  claim fails == (frame.size != @width * @height)
  claim if fails or is_black { identical(self, old self) }

  // A frame only alters the background for its own light, and never a setting.
  claim if light is :infrared { identical(self, Camera { ..old self, infrared: @infrared }) }
  claim if light is :daylight { identical(self, Camera { ..old self, daylight: @daylight }) }
  claim @learning_frames() == (old self).learning_frames()
  claim @still_frames() == (old self).still_frames()
  claim @exposure_limit() == (old self).exposure_limit()

  claim if succeeds and (old self).frames_to_learn(light) > 0 { result.should_keep() }
  claim if succeeds and is_black { is_black_verdict(result, old self, light) }
  claim if succeeds and not is_black {
    call = Observation {
      camera: old self,
      frame,
      before: (old self).background(light),
      after: @background(light),
      reason: result.reason,
      is_kept: result.should_keep(),
      mask: result.mask,
      exposure: result.exposure,
    }

    call.measures_the_exposure()
      and call.follows_the_plain_version()
      and call.reports_a_change()
      and call.wipes_unless_a_gust()
      and call.counts_the_spell()
      and call.remembers_the_frame()
      and call.follows_the_lull()
      and call.gives_the_right_reason()
  }

  pixels = @width * @height
  if frame.size != pixels { fail WrongFrameSize { expected: pixels, actual: frame.size } }

  // The frame is judged by the spell as it stands now, before the frame is learned.
  spell = @background(light).spell
  is_learning = spell.stage() is not :settled
  if @is_black(frame) {
    // No frame is thrown away during learning, even one that teaches nothing.
    reason: Reason = if is_learning { :learning } else { :black }
    return Verdict { reason, mask: mask.empty(@width, @height), exposure: normal }
  }

  exposure = @background(light).exposure_of(frame, @width, @height)
  found = @obvious_wipe(frame, light, exposure)
    else @background(light).learn(frame, @width, @height, exposure)
  if spell.change(found, @lighting_change_percent) is some(change) {
    @background(light).start_again(spell.stage(), change)
    return Verdict { reason: :lighting_change, mask: found.unusual, exposure }
  }

  reason: Reason = if is_learning { :learning } else { @judge(found.unusual) }
  Verdict { reason, mask: found.unusual, exposure }
}

pub fn Camera.learning_frames(self) -> Int { @daylight.spell.learning_frames }

// How many more frames in this light will be kept, whatever they show.
pub fn Camera.frames_to_learn(self, light: Light) -> Int {
  @background(light).spell.frames_to_learn
}

// The values that a pixel has stored for this light, of which there are at most four.
pub fn Camera.typical_values(self, light: Light, x: Int, y: Int) -> List<TypicalValue> {
  require 0 <= x < @width, 0 <= y < @height
  claim result == @plain(light, y * @width + x).filter(value => value.weight > 0)

  values = @background(light).pixel(y * @width + x) else return []
  values.filter(value => value.weight > 0)
}

internal fn Camera.is_black(self, frame: [u8]) -> Bool {
  claim result == (@skip_black_frames and darkness.plain_is_black(frame))

  @skip_black_frames and darkness.is_black(frame)
}

// Whether nothing has been learned in this light, since the start or the last wipe.
internal fn Camera.is_blank(self, light: Light) -> Bool {
  @background(light).spell.stage() is :blank
}

// What the plain version has learned of a pixel, from the frames in this light.
internal spec fn Camera.plain(self, light: Light, index: Int) -> Pixel {
  @background(light).plain(index)
}

// How many frames in this light have been learned, since the start or the last wipe.
internal spec fn Camera.age(self, light: Light) -> Int { @background(light).spell.age }

internal spec fn Camera.still_frames(self) -> Int { @daylight.still_frames }

internal spec fn Camera.exposure_limit(self) -> Int { @daylight.exposure_limit }

internal spec fn Camera.reference(self, light: Light) -> List<u8> { @background(light).reference }

internal spec fn Camera.pace(self, light: Light) -> Pace { @background(light).pace() }

internal spec fn Camera.spell(self, light: Light) -> Spell { @background(light).spell }

fn Camera.background(self, light: Light) -> edit Background {
  match light {
    :daylight => @daylight
    :infrared => @infrared
  }
}

// Learning a lighting change would give every pixel another value, only for all of them to be
// wiped. So to save that memory, a frame that's likely to wipe them is first just compared, and
// needn't be learned if it does. A wrong guess only costs time or memory.
fn Camera.obvious_wipe(self, frame: [u8], light: Light, exposure: Exposure) -> Findings? {
  if not @is_wipe_likely(frame, light, exposure) { return none }

  found = @background(light).compare(frame, @width, @height, exposure)
  change = try @background(light).spell.change(found, @lighting_change_percent)
  if change.wipes() { found } else { none }
}

fn Camera.is_wipe_likely(self, frame: [u8], light: Light, exposure: Exposure) -> Bool {
  if @background(light).spell.is_stuck_at(exposure) { return true }

  // The guess is from only 64 pixels, and a false alarm has the whole frame read twice. So it has
  // to be halfway from the setting to 100. The changes that this misses take the least memory to
  // learn.
  guess = @background(light).guess_percent_unusual(frame, exposure) else return false
  guess >= (@lighting_change_percent + 100) / 2
}

fn Camera.judge(self, unusual: Mask) -> Reason {
  // Noise and the tips of fronds are scattered, but a visitor's pixels are close together.
  visitor_pixels = @visitor_side * @visitor_side
  if patches.patch_limit(unusual, @visitor_side) >= visitor_pixels {
    patch = patches.busiest_patch(unusual, @visitor_side)
    if patch.unusual_pixels >= visitor_pixels { return :visitor(patch) }
  }

  // A thin visitor is spread over many patches, but it's all in one piece.
  if group.largest(unusual, @visitor_side) is some(patch) { :visitor(patch) } else { :background }
}
