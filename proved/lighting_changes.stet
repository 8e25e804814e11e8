// Which frames are lighting changes, what's kept after one, and when it wipes the background.

part of proved

pub fn frames_after_a_change_are_kept(edit camera: Camera, change: Shot, shots: [Shot]) -> Bool {
  claim if succeeds { result }

  verdict = camera.observe(change.frame, change.light)
  if verdict.reason is not :lighting_change { return true }
  verdict.should_keep() and keeps_next(edit camera, shots, change.light, camera.learning_frames())
}

pub data Aftermath { was_retrying: ProofOnly<Bool>, is_kept: Bool }

// If enough of a frame stands out, it's kept, and so are the next ones. If it's the first frame
// since a wipe, it counts as one of them. If the last spell was cut short and this one isn't
// over, the frame's mean also has to be more than 8 levels from that of the frame before.
pub fn a_clear_change_is_learned(
  width: Int,
  height: Int,
  settings: Settings,
  past: [LabeledShot],
  change: LabeledShot,
  later: [Shot],
) -> Aftermath {
  spec changed = range_list(0, change.frame.size).count(i => stands_out(change, past, i))
  spec shift = (change.seen().sum() - previous_total(change, past)).abs()

  require change.frame.size == width * height
  claim if succeeds and changed * 100 >= change.frame.size * settings.lighting_change_percent {
    result.is_kept or (result.was_retrying and shift <= 8 * change.frame.size)
  }

  var camera = Camera.new(width, height, settings)
  lead_up_to(edit camera, past, change)
  spec was_retrying = camera.spell(change.light).is_retrying
  prove camera.learning_frames() == settings.learning_frames
  verdict = show(edit camera, change)
  prove every i in 0..change.frame.size {
    if stands_out(change, past, i) { verdict.mask.has(i) }
  }

  is_kept = verdict.should_keep()
    and keeps_next(edit camera, later, change.light, settings.learning_frames - 1)
  Aftermath { was_retrying: proof_only(was_retrying), is_kept }
}

// The old light never stays behind to hide a visitor. A lighting change wipes the background unless
// it's a gust: it's within 256 frames of the last change, which was even, and is about as bright as
// every frame from that one on. Nothing else wipes it.
pub fn only_a_gust_spares_the_background(
  width: Int,
  height: Int,
  settings: Settings,
  shots: [Shot],
  light: Light,
) -> ProofOnly<Bool> {
  claim if succeeds { result }

  var camera = Camera.new(width, height, settings)
  spec var is_right = true

  // The last frame's sum, and each one's from the last change on, if that was even.
  spec var previous = 0
  spec var sums: List<Int> = []
  for shot in shots {
    invariant is_right, if camera.age(light) > 0 { camera.spell(light).last_total == previous }
    invariant if sums.size > 0 { sums[sums.size - 1] == previous }
    invariant if camera.spell(light).lull is some(lull) {
      sums.size == lull.frames + 1
        and sums.size <= 256
        and sums.has(lull.dimmest)
        and sums.has(lull.brightest)
        and every each in sums { lull.dimmest <= each <= lull.brightest }
    } else {
      sums.size == 0 or sums.size > 256
    }

    spec is_overdue = camera.spell(light).extreme_frames >= 63
    verdict = camera.observe(shot.frame, shot.light) catch _ { continue }
    if shot.light == light and not camera.is_black(shot.frame) {
      spec sum = corrected_frame(shot.frame, verdict.exposure).sum()
      spec margin = 8 * verdict.mask.count_between(0, shot.frame.size)
      spec is_stuck = is_overdue and not (67 <= verdict.exposure <= 150)
      spec is_gust = not is_stuck
        and 1 <= sums.size <= 256
        and every each in sums { (sum - each).abs() <= margin }
      spec is_right =
        is_right and camera.is_blank(light) == (verdict.reason is :lighting_change and not is_gust)
      spec sums = if verdict.reason is not :lighting_change {
        if sums.size > 0 { sums + [sum] } else { sums }
      } else if not is_stuck and (sum - previous).abs() <= margin {
        [sum]
      } else {
        []
      }

      spec previous = sum
    }
  }

  proof_only(is_right)
}
