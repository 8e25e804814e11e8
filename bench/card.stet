// A season's card of made-up frames. It shows the demo's forest, but is drawn quickly enough for
// every frame to have its own wind and noise, and in little memory, so that the camera's shows.

import random
import trailcam { Light }

const frames_in_spell = 125
const frames_in_burst = 3
const frames_between_clouds = 24
const noise_table_size = 1 << 18

pub data Site {
  width: Size,
  height: Size,
  noise: F64 = 2.0,  // The sensor's standard deviation.
  fern_reach: F64 = 0.18,  // How far a fern's foot spreads from its stem, as a share of the width.
  fern_contrast: F64 = 10.0,  // How much a frond's brightness varies either way.
  exposure_swing: F64 = 0.0,  // How far a burst's exposure may be off, either way, as a share.
  sun: F64 = 1.0,  // How much brighter the day is between clouds.
  visitor_shade: F64? = none,  // A faint visitor's share of the light behind it. Others are black.
  is_flash_failing: Bool = false,  // Whether one frame in 100 is black.
}

pub type Card {
  pub readonly frame: List<u8>,
  pub readonly light: Light = :daylight,
  pub readonly has_visitor: Bool = false,
  site: Site,
  rng: random.Rng,
  exposure_rng: random.Rng = random.new(2),  // It's separate, so that every card has the same wind.
  burst_exposure: F64 = 1.0,
  noise: List<F32>,
  frames_drawn: Int = 0,
  is_bright: [Bool; 2] = [false, false],
}

// What a frame's pixels have in common with the others in their column.
data Columns { ground: List<F32>, fern: List<F32>, lamp: List<F32> }

pub fn Card.new(site: Site) -> Card {
  var rng = random.new(1)
  noise = List.filled_by(noise_table_size + site.width, _ => F32(rng.normal() * site.noise))
  Card { frame: List.filled(site.width * site.height, u8(0)), site, rng, noise }
}

// Draws the next frame. One in 50 has a visitor, and one in 250 changes the lighting.
pub fn Card.advance(edit self) {
  @light = Light.all[@frames_drawn / frames_in_spell % 2]
  if @frames_drawn % 500 is 190 | 310 { @is_bright[Int(@light)] = not @is_bright[Int(@light)] }

  if @frames_drawn % frames_in_burst == 0 {
    @burst_exposure = 1.0 + @site.exposure_swing * (@exposure_rng.float() * 2.0 - 1.0)
  }

  wind = @rng.float() * 2.0 - 1.0
  columns = Columns {
    ground: @across(x => 18.0 * (x * 37.0).sin()),
    fern: @across(x => 160.0 + @site.fern_contrast * (x * 60.0 + wind * 3.0).sin()),
    lamp: @across(x => @falloff() * (x - 0.5).powi(2)),
  }

  for row in 0..@site.height { @draw_row(row, columns, wind) }
  @has_visitor = @frames_drawn % 50 == 49
  if @has_visitor { @draw_visitor() }
  if @site.is_flash_failing and @frames_drawn % 100 == 70 {
    for edit seen in @frame { seen /= 16 }
  }

  @frames_drawn += 1
}

fn Card.across(self, at: fn(F64) -> F64) -> List<F32> {
  List.filled_by(@site.width, column => F32(at(F64(column) / F64(@site.width))))
}

fn Card.exposure(self) -> F64 {
  is_sunny = @light is :daylight and @frames_drawn / frames_between_clouds % 2 == 1
  weather = if is_sunny { @site.sun } else { 1.0 }
  @burst_exposure * weather * (if @is_bright[Int(@light)] { 1.4 } else { 1.0 })
}

// The infrared lamp is dimmer than the day, and fades toward the corners.
fn Card.peak(self) -> F64 {
  @exposure() * (if @light is :infrared { 0.7 } else { 1.0 })
}

fn Card.falloff(self) -> F64 {
  @exposure() * (if @light is :infrared { 0.6 } else { 0.0 })
}

simd fn Card.draw_row(edit self, row: Size, columns: Columns, wind: F64) {
  width = @site.width
  y = F64(row) / F64(@site.height)
  (sway, fern_y) = (F32(wind * 0.05 * (1.0 - y)), F32(y + wind * 0.04))
  (step, reach) = (1.0 / F32(width), F32(@site.fern_reach) * fern_y)
  (ripple, peak) = (F32((y * 23.0).sin()), F32(@peak() - @falloff() * (y - 0.6).powi(2)))

  noise_start = @rng.below(noise_table_size)
  noise = @noise[noise_start..][..width]
  (ground, fern, lamp) = (columns.ground[..width], columns.fern[..width], columns.lamp[..width])
  edit pixels = @frame[row * width..][..width]
  for column in 0..width {
    x = F32(i32.wrap(column)) * step - sway
    from_stem = ((x - 0.5).abs() - 0.3).abs()
    leaflet = (fern_y + from_stem) * 8.0
    is_fern = (from_stem < reach) & (leaflet - leaflet.floor() < 0.5)
    (frond, soil) = (fern[column], 100.0 + ground[column] * ripple)
    lit = (if is_fern { frond } else { soil }) * (peak - lamp[column])
    pixels[column] = u8((lit + noise[column]).to_int_clamped(0, 255))
  }
}

fn Card.draw_visitor(edit self) {
  (width, height) = (@site.width.ceil_div(7), @site.height.ceil_div(5))
  (left, top) = (@rng.between(0, @site.width - width), @rng.between(0, @site.height - height))
  for row in top..top + height {
    noise_start = @rng.below(noise_table_size)
    for column in left..left + width {
      at = row * @site.width + column
      feathers = if @site.visitor_shade is some(shade) {
        F32(shade) * F32(@frame[at])
      } else {
        16.0 + @noise[noise_start + column]
      }

      @frame[at] = u8(feathers.to_int_clamped(0, 255))
    }
  }
}
