// The unusual pixels of a frame.

part proofs/mask

import ./bitset { bit_at }

pub const words_in_strip = 1024
pub const pixels_in_strip = 64 * words_in_strip

// One bit for each pixel, row by row. It's in strips so that each core can make its own, since
// passing memory between cores is slow. Every strip but the last is full.
pub type Mask {
  pub readonly width: Size,
  pub readonly height: Size,
  internal readonly strips: List<Strip>,
}
  claim @strips.size == (@width * @height).ceil_div(pixels_in_strip)
  claim strips_fit(@strips, @width * @height)

// Pixel i is bit i % 64 of word i / 64. The bits after the last pixel are 0.
pub type Strip { internal readonly words: List<u64>, pub readonly count: Int }
  claim @count == range_list(0, pixels_in_strip).count(i => bit_at(@words, i))

// A rectangle of a frame, whose top left pixel is (x, y), and how many of its pixels are unusual.
pub data Patch { x: Int, y: Int, width: Int, height: Int, unusual_pixels: Int }

pub spec fn Strip.has(self, index: Int) -> Bool { bit_at(@words, index) }

pub spec fn Strip.fits(self, pixels: Int) -> Bool {
  @words.size == pixels.ceil_div(64) and every i in pixels..pixels_in_strip { not @has(i) }
}

pub spec fn strips_fit(strips: [Strip], pixels: Int) -> Bool {
  every number, strip in strips {
    strip.fits(min(pixels - number * pixels_in_strip, pixels_in_strip))
  }
}

// Any bits after the last pixel are ignored.
pub simd fn Strip.new(pixels: Size, take words: List<u64>) -> Strip {
  require pixels <= pixels_in_strip, words.size == pixels.ceil_div(64)
  claim result.fits(pixels)
  claim every i in 0..pixels_in_strip { result.has(i) == (i < pixels and bit_at(words, i)) }

  if pixels % 64 > 0 { words[words.size - 1] &= bitset.low_bits(pixels % 64) }
  var count = 0
  for word in words { count += word.count_ones() }
  proof bitset.counting_words(words, words.size)
  proof range_list_join(0, 64 * words.size, pixels_in_strip)
  Strip { words, count }
}

pub fn Strip.full(pixels: Size) -> Strip {
  require pixels <= pixels_in_strip
  claim result.fits(pixels)
  claim every i in 0..pixels_in_strip { result.has(i) == (i < pixels) }

  Strip.new(pixels, List.filled(pixels.ceil_div(64), u64.max_value()))
}

fn Strip.empty(pixels: Size) -> Strip {
  require pixels <= pixels_in_strip
  claim result.fits(pixels)
  claim every i in 0..pixels_in_strip { not result.has(i) }

  Strip.new(pixels, List.filled(pixels.ceil_div(64), u64(0)))
}

pub fn from_strips(width: Size, height: Size, take strips: List<Strip>) -> Mask {
  require strips.size == (width * height).ceil_div(pixels_in_strip)
  proved require strips_fit(strips, width * height)

  Mask { width, height, strips }
}

pub fn empty(width: Size, height: Size) -> Mask {
  claim result.width == width, result.height == height
  claim every i in 0..width * height { not result.has(i) }

  strips = List.filled_by((width * height).ceil_div(pixels_in_strip), number => {
    Strip.empty(min(width * height - number * pixels_in_strip, pixels_in_strip))
  })

  Mask { width, height, strips }
}

// Whether the pixel at this index of a frame is unusual.
pub spec fn Mask.has(self, index: Int) -> Bool { strips_have(@strips, index) }

pub spec fn Mask.has_point(self, x: Int, y: Int) -> Bool {
  opaque

  @has(y * @width + x)
}

pub spec fn strips_have(strips: [Strip], index: Int) -> Bool {
  0 <= index < strips.size * pixels_in_strip
    and strips[index / pixels_in_strip].has(index % pixels_in_strip)
}

pub spec fn Mask.count_between(self, from: Int, to: Int) -> Int {
  range_list(from, to).count(i => @has(i))
}

// How many pixels of a rectangle are unusual, leaving out any that are past the frame's edges.
pub spec fn Mask.count_in(self, left: Int, top: Int, width: Int, height: Int) -> Int {
  opaque

  @count_in_rows(
    min(top, @height),
    min(top + height, @height),
    min(left, @width),
    min(left + width, @width),
  )
}

internal spec fn Mask.count_in_rows(self, top: Int, bottom: Int, left: Int, right: Int) -> Int {
  decreases max(bottom - top, 0)
  claim result >= 0

  if bottom <= top { return 0 }
  start = (bottom - 1) * @width
  @count_in_rows(top, bottom - 1, left, right) + @count_between(start + left, start + right)
}

// Whether a square lies in the frame, and all of its pixels are unusual.
pub spec fn Mask.has_square(self, left: Int, top: Int, side: Int) -> Bool {
  0 <= left <= @width - side and 0 <= top <= @height - side and every y in top..top + side {
    every x in left..left + side { @has_point(x, y) }
  }
}

pub fn Mask.is_unusual(self, x: Int, y: Int) -> Bool {
  require 0 <= x < @width, 0 <= y < @height
  claim result == @has(y * @width + x)

  index = y * @width + x
  word = @strips[index / pixels_in_strip].words[index / 64 % words_in_strip]
  (word >> (index % 64)) & 1 == 1
}

// How many pixels are unusual.
pub fn Mask.count(self) -> Int {
  claim result == @count_between(0, @width * @height)

  proof counting_strips(self, 0, @strips.size)
  proof range_list_join(0, @width * @height, @strips.size * pixels_in_strip)
  prove every i in @width * @height..@strips.size * pixels_in_strip { not @has(i) }
  @strips.sum(strip => strip.count)
}

// The mask as a picture, laid out like a frame: 255 where a pixel is unusual, and 0 elsewhere.
pub simd fn Mask.to_bytes(self) -> List<u8> {
  claim result.size == @width * @height
  claim every i, byte in result {
    byte == if @has(i) { 255 } else { 0 }
  }

  var bytes = List<u8>()
  bytes.reserve_exact((@width * @height).round_up(64))
  for number, strip in @strips {
    invariant bytes.size == min(number * pixels_in_strip, (@width * @height).ceil_div(64) * 64)
    invariant every i, byte in bytes {
      byte == if @has(i) { 255 } else { 0 }
    }

    for index, word in strip.words {
      invariant bytes.size == number * pixels_in_strip + 64 * index

      bytes.extend(bitset.unpacked(word))
    }
  }

  bytes.truncate(@width * @height)
  bytes
}

// A copy of all of the mask's bits, in one list.
pub fn to_words(mask: Mask) -> List<u64> {
  claim result.size == (mask.width * mask.height).ceil_div(64)
  claim every i in 0..64 * result.size { bit_at(result, i) == mask.has(i) }

  var words = List<u64>()
  words.reserve_exact((mask.width * mask.height).ceil_div(64))
  for number, strip in mask.strips {
    invariant words.size == min(number * words_in_strip, (mask.width * mask.height).ceil_div(64))

    words.extend(strip.words)
  }

  words
}

// Counts the unusual pixels in a rectangle.
pub fn patch_at(mask: Mask, x: Size, y: Size, width: Size, height: Size) -> Patch {
  require x + width <= mask.width, y + height <= mask.height
  claim result.x == x, result.y == y, result.width == width, result.height == height
  claim result.unusual_pixels == mask.count_in(x, y, width, height)

  var unusual_pixels = 0
  for row in y..y + height {
    invariant unusual_pixels == mask.count_in_rows(y, row, x, x + width)

    unusual_pixels += count_run(mask, row * mask.width + x, row * mask.width + x + width)
  }

  Patch { x, y, width, height, unusual_pixels }
}

inline fn count_run(mask: Mask, from: Size, to: Size) -> Int {
  require from <= to
  claim result == mask.count_between(from, to)

  var count = 0, at = from
  while at < to {
    decreases to - at
    invariant from <= at <= to, count == mask.count_between(from, at)

    word = mask.strips[at / pixels_in_strip].words[at / 64 % words_in_strip]
    origin = at / 64 * 64
    end = min(origin + 64, to)
    part = bitset.bits_between(word, at - origin, end - origin)
    proof counting_part_of_a_word(mask, part, origin, at, end)
    count += part.count_ones()
    at = end
  }

  count
}
