// Draws made-up frames of a forest floor, with waving ferns, sensor noise and perhaps a kiwi.

import random
import trailcam { Light }

// Positions are fractions of the frame's width and height, so a scene can be drawn at any size.
pub data Scene {
  light: Light = :daylight,
  exposure: F64 = 1.0,
  kiwi_at: F64? = none,
  noise: F64 = 2.0,  // The sensor's standard deviation.
}

pub type Forest { width: Size, height: Size, rng: random.Rng }

pub fn Forest.new(width: Size, height: Size, seed: Int = 1) -> Forest {
  Forest { width, height, rng: random.new(seed) }
}

pub fn Forest.photograph(edit self, scene: Scene) -> List<u8> {
  wind = @rng.float() * 2.0 - 1.0
  var frame = List<u8>()
  for row in 0..@height {
    for column in 0..@width {
      (x, y) = (F64(column) / F64(@width), F64(row) / F64(@height))
      lit = surface(scene, wind, x, y) * illumination(scene, x, y)
      frame.push(u8((lit + @rng.normal() * scene.noise).to_int_clamped(0, 255)))
    }
  }

  frame
}

fn surface(scene: Scene, wind: F64, x: F64, y: F64) -> F64 {
  if scene.kiwi_at is some(at) and is_kiwi(x - at, y - 0.72) {
    48.0 + 8.0 * (x * 300.0 + y * 90.0).sin()
  } else if is_fern(x - wind * 0.05 * (1.0 - y), y + wind * 0.04) {
    160.0 + 10.0 * (x * 60.0 + wind * 3.0).sin()
  } else {
    100.0 + 18.0 * (x * 37.0).sin() * (y * 23.0).sin()
  }
}

// The infrared lamp is dimmer than the day, and fades toward the corners.
fn illumination(scene: Scene, x: F64, y: F64) -> F64 {
  match scene.light {
    :daylight => scene.exposure
    :infrared => scene.exposure * (0.7 - 0.6 * ((x - 0.5).powi(2) + (y - 0.6).powi(2)))
  }
}

// Two ferns, each a triangle of leaflets that slant up from its stem.
fn is_fern(x: F64, y: F64) -> Bool {
  from_stem = min((x - 0.2).abs(), (x - 0.8).abs())
  from_stem < 0.18 * y and ((y + from_stem) * 50.0).sin() > 0.0
}

// A body, a head, a beak and two legs, around (0, 0).
fn is_kiwi(x: F64, y: F64) -> Bool {
  (x / 0.09).powi(2) + (y / 0.11).powi(2) < 1.0
    or ((x - 0.11) / 0.035).powi(2) + ((y + 0.06) / 0.05).powi(2) < 1.0
    or (0.13 < x < 0.23 and (y + 0.06 - (x - 0.13) * 1.6).abs() < 0.015)
    or (0.0 < y < 0.2 and (x.abs() - 0.025).abs() < 0.007)
}
