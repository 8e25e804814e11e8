// What it means for a pixel to stand out from a run of frames, and why it's then unusual. The rules
// for visitors, and the one for clear changes of light, are built on this.

part of proved

// These rules are about corrected brightnesses, so a shot is labeled with the exposure that it's
// corrected for, and with whether it's black, which none is unless the camera skips black frames.
pub data LabeledShot { frame: List<u8>, light: Light, exposure: Exposure, is_black: Bool }

spec fn LabeledShot.seen(self) -> List<u8> { corrected_frame(@frame, @exposure) }

// Whether this shot is learned by the background that a later one is judged against.
spec fn LabeledShot.counts_for(self, later: LabeledShot) -> Bool {
  @light == later.light and @frame.size == later.frame.size and not @is_black
}

data WrongLabel {}

// Fails unless the camera agrees with what the shot says of itself. That leaves out no run of
// frames, since a rule holds whatever the shots say, and so when they're right.
inline fn show(edit camera: Camera, shot: LabeledShot) -> Verdict {
  if shot.is_black != camera.is_black(shot.frame) { fail WrongLabel {} }
  verdict = camera.observe(shot.frame, shot.light)
  if verdict.exposure != shot.exposure { fail WrongLabel {} }
  verdict
}

// Whether a pixel of a shot is more than 24 levels darker than in all the earlier ones in its
// light, or that much brighter. Nothing stands out in a black shot.
spec fn stands_out(shot: LabeledShot, past: [LabeledShot], index: Int) -> Bool {
  not shot.is_black
    and (is_beyond(shot, past, index, :darker) or is_beyond(shot, past, index, :brighter))
}

type Direction = darker | brighter

spec fn is_beyond(
  shot: LabeledShot,
  past: [LabeledShot],
  index: Int,
  direction: Direction,
) -> Bool {
  0 <= index < shot.frame.size and every earlier in past {
    if earlier.counts_for(shot) {
      is_clearly(direction, shot.seen()[index], earlier.seen()[index])
    }
  }
}

spec fn is_clearly(direction: Direction, seen: u8, other: u8) -> Bool {
  match direction {
    :darker => seen + 24 < other
    :brighter => seen > other + 24
  }
}

spec fn cannot_hide(values: Pixel, direction: Direction, visitor: u8) -> Bool {
  opaque

  every value in values {
    value.weight == 0 or (value.spread <= 24 and is_clearly(direction, visitor, value.brightness))
  }
}

proof fn still_cannot_hide(values: Pixel, direction: Direction, visitor: u8, seen: u8, pace: Pace) {
  about cannot_hide(values, direction, visitor), pixel.learn(values, seen, pace)
  claim if cannot_hide(values, direction, visitor) and is_clearly(direction, visitor, seen) {
    cannot_hide(pixel.learn(values, seen, pace), direction, visitor)
  }
}

// The sum of the pixels of the latest earlier frame in a shot's light.
spec fn previous_total(shot: LabeledShot, past: [LabeledShot]) -> Int {
  last = past.last() else return 0
  if last.counts_for(shot) { return last.seen().sum() }
  previous_total(shot, past[..past.size - 1])
}

// Shows a new camera all of the shots before this one.
fn lead_up_to(edit camera: Camera, past: [LabeledShot], shot: LabeledShot) {
  proved require camera.age(shot.light) == 0, shot.frame.size == camera.width * camera.height
  claim every i, seen in shot.seen() {
    if succeeds and stands_out(shot, past, i) {
      pixel.is_unusual(camera.plain(shot.light, i), seen, camera.frames_to_learn(shot.light) > 0)
    }
  }

  claim if succeeds and camera.age(shot.light) > 0 {
    camera.spell(shot.light).last_total == previous_total(shot, past)
  }

  for number, earlier in past {
    invariant if camera.age(shot.light) > 0 {
      camera.spell(shot.light).last_total == previous_total(shot, past[..number])
    }

    invariant every i, seen in shot.seen() {
      every direction: Direction {
        if is_beyond(shot, past, i, direction) {
          cannot_hide(camera.plain(shot.light, i), direction, seen)
        }
      }
    }

    _ = show(edit camera, earlier) catch WrongFrameSize(_) { continue }
  }
}
