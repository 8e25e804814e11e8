// Sifts a season's card as a caller would, and times the package's share of the work. The answers
// go to standard output and the times to the log, so that two builds' answers can be compared.

import crc
import trailcam { Camera, Light, Settings }
import ./card { Card, Site }

table Place | noise: F64 | fern_reach: F64 | fern_contrast: F64 | exposure_swing: F64 {
  forest    | 2.0        | 0.18            | 10.0               | 0.0
  clearing  | 3.0        | 0.06            | 10.0               | 0.0
  grainy    | 5.0        | 0.18            | 10.0               | 0.0
  dappled   | 3.0        | 0.18            | 40.0               | 0.0
  thicket   | 5.0        | 100.0           | 40.0               | 0.0
  bursts    | 2.0        | 0.18            | 10.0               | 0.05
  failing   | 2.0        | 0.18            | 10.0               | 0.0
}

fn main() -> u8 {
  args = Env.args().map(arg => "{arg}")
  [some(width), some(height), some(frames), ..] = args.map(arg => arg.to_int()) else return usage()
  place = Place.from_name(args.get(3) else "forest") else return usage()
  still_frames = (args.get(4) else "16").to_int() else return usage()
  exposure_limit = (args.get(5) else "100").to_int() else return usage()
  skip_black_frames = match args.get(6) else "judge" {
    "judge" => false
    "skip" => true
    else => return usage()
  }

  sift(
    Site {
      width,
      height,
      noise: place.noise,
      fern_reach: place.fern_reach,
      fern_contrast: place.fern_contrast,
      exposure_swing: place.exposure_swing,
      is_flash_failing: place is :failing,
    },
    Settings { still_frames, exposure_limit, skip_black_frames },
    frames,
  )

  0
}

fn usage() -> u8 {
  places = Place.all.map(place => place.name).join("|")
  Log.line("usage: season WIDTH HEIGHT FRAMES [{places}] [16|32|64] [EXPOSURE_LIMIT] [judge|skip]")
  2
}

fn sift(site: Site, settings: Settings, frames: Int) {
  var camera = Camera.new(site.width, site.height, settings), shots = Card.new(site)
  var judging = 0s, unpacking = 0s, kept = 0, checksum: u32 = 0
  for _ in 0..frames {
    shots.advance()
    start = Clock.monotonic()
    verdict = camera.observe(shots.frame, shots.light)
    judged = Clock.monotonic()
    judging += judged - start

    if verdict.should_keep() {
      // Reading the bytes is timed too, since the system may only provide their pages then.
      checksum = crc.crc32(checksum, verdict.mask.to_bytes())
      unpacking += Clock.monotonic() - judged
      kept += 1
    }

    checksum = crc.crc32(checksum, "{verdict.reason} {verdict.mask.count()}")
  }

  for light in Light.all {
    for y in 0..site.height {
      checksum =
        crc.crc32(checksum, "{camera.typical_values(light, y * site.width / site.height, y)}")
    }
  }

  Console.print("Kept {kept} of {frames} frames, with checksum {checksum.hex(8)}.")
  Log.line(
    "{(judging + unpacking).ms()} ms: {judging.ms()} in observe and {unpacking.ms()} on masks"
  )
}
