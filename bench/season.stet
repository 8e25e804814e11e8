// Sifts a season's card as a caller would, and times the package's share of the work. The answers
// go to standard output and the times to the log, so that two builds' answers can be compared.

import cli
import crc
import trailcam { Camera, Light, Settings }
import ./card { Card, Site }

table Place | noise: F64 | fern_reach: F64 | fern_contrast: F64 | exposure_swing: F64 {
  forest    | 2.0        | 0.18            | 10.0               | 0.0
  clearing  | 3.0        | 0.06            | 10.0               | 0.0
  grainy    | 5.0        | 0.18            | 10.0               | 0.0
  dappled   | 3.0        | 0.18            | 40.0               | 0.0
  thicket   | 5.0        | 100.0           | 40.0               | 0.0
  bursts    | 2.0        | 0.18            | 10.0               | 0.05
}

// Sifts a made-up card, and prints how many frames were kept and a checksum of the answers.
data Options {
  width: Size,
  height: Size,
  frames: Size,
  place: Place = :forest,
  failing_flash: Bool,  // make one frame in 100 black
  still_frames: Int = 16,
  exposure_limit: Int = 100,
  skip_black_frames: Bool,
}

Options is cli.Cli {
  width as "WIDTH", height as "HEIGHT", frames as "FRAMES", place as "--place"
}

fn main() {
  options = cli.read<Options>("season")
  site = Site {
    width: options.width,
    height: options.height,
    noise: options.place.noise,
    fern_reach: options.place.fern_reach,
    fern_contrast: options.place.fern_contrast,
    exposure_swing: options.place.exposure_swing,
    is_flash_failing: options.failing_flash,
  }

  settings = Settings {
    still_frames: options.still_frames,
    exposure_limit: options.exposure_limit,
    skip_black_frames: options.skip_black_frames,
  }

  sift(site, settings, options.frames)
}

fn sift(site: Site, settings: Settings, frames: Int) {
  var camera = Camera.new(site.width, site.height, settings), shots = Card.new(site)
  var judging = 0s, unpacking = 0s, kept = 0, checksum: u32 = 0
  for _ in 0..frames {
    shots.advance()
    start = Clock.monotonic()
    verdict = camera.observe(shots.frame, shots.light)
    judged = Clock.monotonic()
    judging += judged - start

    if verdict.should_keep() {
      // Reading the bytes is timed too, since the system may only provide their pages then.
      checksum = crc.crc32(checksum, verdict.mask.to_bytes())
      unpacking += Clock.monotonic() - judged
      kept += 1
    }

    checksum = crc.crc32(checksum, "{verdict.reason} {verdict.mask.count()}")
  }

  for light in Light.all {
    for y in 0..site.height {
      checksum =
        crc.crc32(checksum, "{camera.typical_values(light, y * site.width / site.height, y)}")
    }
  }

  Console.print("Kept {kept} of {frames} frames, with checksum {checksum.hex(8)}.")
  Log.line(
    "{(judging + unpacking).ms()} ms: {judging.ms()} in observe and {unpacking.ms()} on masks"
  )
}
