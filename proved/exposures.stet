// What an exposure is measured against, and how far a visitor can lead it astray.

part of proved

// Every verdict's exposure is measured against the first frame since its own light was last wiped,
// whatever other frames have been shown or refused, unless it's black. With a limit of 100, no
// frame is altered.
pub fn exposures_follow_the_first_frame(
  width: Int,
  height: Int,
  settings: Settings,
  shots: [Shot],
  light: Light,
) -> ProofOnly<Bool> {
  claim if succeeds { result }

  var camera = Camera.new(width, height, settings)
  spec limit = settings.exposure_limit
  spec var first: List<u8>? = none
  spec var is_right = true
  for shot in shots {
    invariant is_right,
      camera.exposure_limit() == limit,
      camera.width == width,
      camera.height == height
    invariant (first is none) == (camera.age(light) == 0)
    invariant if limit > 100 and first is some(points) { camera.reference(light) == points }

    verdict = camera.observe(shot.frame, shot.light) catch _ { continue }
    spec points = plain_points(shot.frame, width, height)
    spec expected = if first is some(reference) {
      plain_exposure(reference, points, limit)
    } else {
      100
    }

    if shot.light == light and not camera.is_black(shot.frame) {
      spec is_right = is_right
        and verdict.exposure == expected
        and (limit > 100 or corrected_frame(shot.frame, verdict.exposure) == shot.frame)
      spec is_wiped = verdict.reason is :lighting_change and camera.is_blank(light)
      spec first = if is_wiped { none } else { first else points }
    }
  }

  proof_only(is_right)
}

// Whatever became a light's reference, its exposure is never above 150 or below 67 for more than 64
// frames running. Black frames, refused ones and the other light's don't break a run.
pub fn no_exposure_stays_stuck(
  width: Int,
  height: Int,
  settings: Settings,
  shots: [Shot],
  light: Light,
) -> Bool {
  claim if succeeds { result }

  var camera = Camera.new(width, height, settings), running = 0
  for shot in shots {
    invariant (running < 64 and camera.spell(light).extreme_frames == running)
      or (camera.age(light) == 0 and camera.spell(light).extreme_frames == 0 and running <= 64)

    verdict = camera.observe(shot.frame, shot.light) catch _ { continue }
    if shot.light == light and not camera.is_black(shot.frame) {
      running = if verdict.exposure > 150 or verdict.exposure < 67 { running + 1 } else { 0 }
      if running > 64 { return false }
    }
  }

  true
}

// A visitor that covers fewer than half of the points that count can't pull the median outside the
// range of the others' ratios, whatever it shows.
pub proof fn a_visitor_cannot_pull_the_median(
  reference: [u8],
  points: [u8],
  covered: Set<Int>,
  lowest: Int,
  highest: Int,
) {
  spec counted = range_list(0, 1024).filter(point => counts(reference, points, point))

  require 2 * counted.count(point => covered.has(point)) < counted.size
  require every point in counted {
    covered.has(point) or lowest <= ratio_at(reference, points, point) <= highest
  }

  claim lowest <= median(ratios_of(reference, points, 1024)) <= highest

  ratios = ratios_of(reference, points, 1024)
  middle = median(ratios)
  prove ratios.size == counted.size
  prove if middle < lowest {
    counted.count(point => ratio_at(reference, points, point) <= middle)
      <= counted.count(point => covered.has(point))
  }

  prove if middle > highest {
    counted.count(point => ratio_at(reference, points, point) < middle)
        + counted.count(point => covered.has(point))
      >= counted.size
  }
}
