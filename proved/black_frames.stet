// A black frame makes no difference to any other.

part of proved

// A camera that's shown the black shots gives the others the same verdicts, and ends up the same,
// as one that isn't.
pub fn black_frames_leave_no_trace(start: Camera, shots: [Shot]) -> ProofOnly<Bool> {
  require start.skip_black_frames
  claim succeeds and result

  var camera = copy start, spared = copy start
  spec var is_same = true
  for shot in shots {
    invariant is_same, identical(camera, spared), camera.skip_black_frames

    verdict = camera.observe(shot.frame, shot.light) catch _ { continue }
    if not darkness.is_black(shot.frame) {
      expected = spared.observe(shot.frame, shot.light)
      spec is_same = is_same and identical(verdict, expected)
    }
  }

  proof_only(is_same and identical(camera, spared))
}

// Blackness is decided before correction, but deciding it afterward would give the same answer.
pub proof fn correction_leaves_blackness_alone(
  reference: [u8],
  frame: [u8],
  width: Int,
  height: Int,
  limit: Limit,
) {
  spec points = plain_points(frame, width, height)
  spec exposure = plain_exposure(reference, points, limit)

  claim plain_is_black(corrected_frame(frame, exposure)) == plain_is_black(frame)

  counted = range_list(0, 1024).filter(point => counts(reference, points, point))
  ratios = ratios_of(reference, points, 1024)
  prove ratios.size == counted.size
  if plain_is_black(frame) {
    prove every point in 0..1024 { not counts(reference, points, point) }
    prove exposure == 100
  } else if exposure > 100 {
    // Some point is at least as bright as the median says, so it's corrected to no less than 16.
    prove any point in counted { ratio_at(reference, points, point) >= exposure }
    point = counted.first_where(each => ratio_at(reference, points, each) >= exposure) else 0
    prove counts(reference, points, point) and ratio_at(reference, points, point) >= exposure
    prove 200 * points[point] >= 16 * (2 * exposure - 1)
    prove frame.has(points[point])
  }
}
