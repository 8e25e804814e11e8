// Measures what each exposure_limit saves and loses, on cards whose exposure varies:
// exposure WIDTH HEIGHT FRAMES.

import trailcam { Camera, Settings }
import ./card { Card, Site }

const limits = [100, 125, 150, 200]

table Weather  | exposure_swing: F64 | sun: F64 {
  steady       | 0.0                 | 1.0
  small_swings | 0.05                | 1.0
  large_swings | 0.1                 | 1.0
  clouds       | 0.0                 | 1.25
  both         | 0.1                 | 1.25
}

table Coat | shade: F64? {
  black    | none
  faint    | 0.85
  faintest | 0.9
}

// A visitor is newly lost if the camera that corrects nothing kept it.
data Tally { empty_kept: Int = 0, lost: Int = 0, newly_lost: Int = 0 }

fn main() -> u8 {
  [some(width), some(height), some(frames)] = Env.args().map(arg => arg.to_int()) else {
    Log.line("usage: exposure WIDTH HEIGHT FRAMES")
    return 2
  }

  for weather in Weather.all {
    for coat in Coat.all {
      (exposure_swing, sun) = (weather.exposure_swing, weather.sun)
      tallies = sift(Site { width, height, exposure_swing, sun, visitor_shade: coat.shade }, frames)
      for number, tally in tallies {
        visitors = "{tally.lost} {coat} visitors ({tally.newly_lost} newly)"
        Console.print(
          "{weather} at {limits[number]}: kept {tally.empty_kept} empty frames, lost {visitors}"
        )
      }
    }
  }

  0
}

// Shows one card to a camera with each limit.
fn sift(site: Site, frames: Int) -> List<Tally> {
  var cameras =
    limits.map(exposure_limit => Camera.new(site.width, site.height, Settings { exposure_limit }))
  var shots = Card.new(site), tallies = List.filled(limits.size, Tally {})
  for _ in 0..frames {
    shots.advance()
    var is_kept = List<Bool>()
    for edit camera in cameras {
      is_kept.push(camera.observe(shots.frame, shots.light).should_keep())
    }

    for number, edit tally in tallies {
      is_lost = shots.has_visitor and not is_kept[number]
      tally.empty_kept += Int(not shots.has_visitor and is_kept[number])
      tally.lost += Int(is_lost)
      tally.newly_lost += Int(is_lost and is_kept[0])
    }
  }

  tallies
}
