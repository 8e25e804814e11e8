// Pixels that have been moved out of their blocks. Sensor noise now and then gives a pixel an extra
// value, and keeping it here saves its 63 neighbors from storing another slot.

import masks
import ./bitset { bit_at }
import ./block { Depth, Lane, Row, Step, lanes, max_rows }
import ./pixel { Pixel, slots }

// How many blocks ahead of their use they're fetched into the cache.
const lookahead = 4

// Stray i is the band's pixel `positions[i]`. Its values are in lane i % 64 of block i / 64.
pub type Strays { pub readonly positions: List<u16> = [], blocks: List<[Row; max_rows]> = [] }
  claim @blocks.size == @positions.size.ceil_div(lanes)

pub data Stray { position: u16, values: Pixel }

// Whether each stray has the values of the plain pixel at its position.
pub spec fn Strays.stand_for(self, plain: [Pixel]) -> Bool {
  opaque

  all_stand_for(@positions, @blocks, plain)
}

spec fn all_stand_for(positions: [u16], blocks: [[Row; max_rows]], plain: [Pixel]) -> Bool {
  every index, position in positions {
    position < plain.size and block.stands_for(stored(blocks, index), plain[position])
  }
}

spec fn stored(blocks: [[Row; max_rows]], index: Int) -> Pixel {
  if not (0 <= index < blocks.size * lanes) { return pixel.blank }
  block.pixel_at(blocks[index / lanes], slots, 0, index % lanes)
}

pub fn Strays.new() -> Strays {
  claim result.positions.size == 0

  Strays {}
}

pub fn Strays.add(edit self, position: u16, values: Pixel) {
  claim @positions == old @positions + [position]
  claim every plain: List<Pixel> {
    if (old self).stand_for(plain)
        and position < plain.size
        and block.stands_for(values, plain[position]) {
      @stand_for(plain)
    }
  }

  index = @positions.size
  if index % lanes == 0 { @blocks.push([[0; lanes]; max_rows]) }
  @positions.push(position)
  store(edit @blocks, index, values)
}

pub fn Strays.pixel(self, position: u16) -> Pixel {
  claim every plain: List<Pixel> {
    if @stand_for(plain) {
      position < plain.size and pixel.is_same(result, plain[position])
    }
  }

  load(@blocks, @positions.find_unit(position) else panic("every vacant lane has a stray"))
}

// Learns the strays' part of a band's frame, and sets the bits of those that were unusual.
pub simd fn Strays.learn(edit self, pixels: [u8], step: Step, edit unusual: [u64]) {
  require pixels.size == unusual.size * lanes
  claim @positions == old @positions
  claim every plain: List<Pixel> {
    if (old self).stand_for(plain) and plain.size == pixels.size and step.is_steady_usual() {
      @stand_for(pixel.learn_each(plain, pixels, step.pace)) and every i in 0..pixels.size {
        bit_at(unusual, i)
          == (bit_at(old unusual, i)
            or (is_among(i, @positions)
              and pixel.is_unusual(plain[i], pixels[i], step.is_learning)))
      }
    }
  }

  var seen = List.filled(@blocks.size * lanes, u8(0))
  for index, position in @positions {
    invariant every done in 0..index {
      @positions[done] < pixels.size and seen[done] == pixels[@positions[done]]
    }

    seen[index] = pixels[position]
  }

  spec found = range_list(0, seen.size)
    .map(index => pixel.is_unusual(stored(@blocks, index), seen[index], step.is_learning))
  var after: [Row; max_rows] = [[0; lanes]; max_rows]
  for number in 0..@blocks.size {
    invariant every later in number..@blocks.size { @blocks[later] == old @blocks[later] }
    invariant if step.is_steady_usual() {
      (every index in 0..number * lanes {
        block.follows(stored(old @blocks, index), stored(@blocks, index), seen[index], step.pace)
      })
        and every i in 0..pixels.size {
          bit_at(unusual, i)
            == (bit_at(old unusual, i) or is_found(i, @positions, found, 0, number * lanes))
        }
    }

    for row in 0..max_rows {
      @blocks[number][0].prefetch((lookahead * max_rows + row) * lanes)
    }

    bits = block.learn(@blocks[number], edit after, slots, block.row_at(seen, number), step).0
    @blocks[number] = after
    mark(@positions, number, bits, edit unusual)
  }
}

pub spec fn is_among(position: Int, positions: [u16]) -> Bool {
  any each in positions { each == position }
}

// Whether a stray in this range is at the position, and was found to be unusual.
spec fn is_found(position: Int, positions: [u16], found: [Bool], from: Int, to: Int) -> Bool {
  any index in from..to {
    positions.get(index) is some(each) and each == position and found.get(index) == true
  }
}

// Sets the bit at the position of each chosen stray in a block.
inline fn mark(positions: [u16], number: Size, chosen: u64, edit unusual: [u64]) {
  claim every i in 0..unusual.size * lanes {
    bit_at(unusual, i) == (bit_at(old unusual, i) or is_chosen(i, positions, number, chosen, lanes))
  }

  var bits = chosen
  spec var from = 0
  while bits != 0 {
    invariant every lane in 0..lanes {
      has_bit(bits, lane) == (lane >= from and has_bit(chosen, lane))
    }

    invariant every i in 0..unusual.size * lanes {
      bit_at(unusual, i)
        == (bit_at(old unusual, i) or is_chosen(i, positions, number, chosen, from))
    }

    // The last block's unused lanes hold leftovers.
    position = positions.get(number * lanes + masks.first_set_bit(bits)) else break
    bitset.set_bit(edit unusual, position)
    spec from = masks.first_set_bit(bits) + 1
    bits = masks.clear_first_set_bit(bits)
  }
}

// Whether a stray in the block's first few lanes is at the position, and has its bit in `chosen`.
spec fn is_chosen(position: Int, positions: [u16], number: Int, chosen: u64, to: Int) -> Bool {
  any index in number * lanes..number * lanes + to {
    positions.get(index) is some(each)
      and each == position
      and has_bit(chosen, index - number * lanes)
  }
}

// Removes and returns each stray that would now fit in its own block.
pub simd fn Strays.release(edit self, depths: [Depth], steady_weight: u8) -> List<Stray> {
  claim every each in result { each.fits(depths, steady_weight) }
  claim none_is_lost(old @positions, @positions, result)
  claim every plain: List<Pixel> {
    if (old self).stand_for(plain) {
      @stand_for(plain) and every each in result { each.stands_for(plain) }
    }
  }

  var released = List<Stray>()
  for number in reverse 0..@blocks.size {
    invariant min(number * lanes, old @positions.size) <= @positions.size <= old @positions.size

    var fitting =
      fitting_lanes(@blocks[number], @positions.chunk_up_to(number, lanes), depths, steady_weight)

    // Going backward, the last stray is always one that stays, and so can fill the gap.
    while fitting != 0 {
      invariant number * lanes <= @positions.size <= old @positions.size
      invariant every each in released { (old self).has(each) }
      invariant every index, position in @positions {
        (old self).has(Stray { position, values: stored(@blocks, index) })
      }

      invariant every lane in 0..lanes {
        index = number * lanes + lane
        if has_bit(fitting, lane) {
          index < @positions.size
            and Stray { position: @positions[index], values: stored(@blocks, index) }.fits(
              depths, steady_weight,
            )
        }
      }

      index = number * lanes + take_last_bit(edit fitting)
      released.push(Stray { position: @positions[index], values: load(@blocks, index) })
      last = load(@blocks, @positions.size - 1)
      store(edit @blocks, index, last)
      @positions.swap_remove(index)
    }
  }

  @blocks.truncate(@positions.size.ceil_div(lanes))
  released
}

spec fn Strays.has(self, stray: Stray) -> Bool {
  opaque

  any index, position in @positions {
    position == stray.position and stored(@blocks, index) == stray.values
  }
}

pub spec fn Stray.fits(self, depths: [Depth], steady_weight: u8) -> Bool {
  @position / lanes < depths.size and block.fits(@values, depths[@position / lanes], steady_weight)
}

pub spec fn Stray.stands_for(self, plain: [Pixel]) -> Bool {
  @position < plain.size and block.stands_for(@values, plain[@position])
}

pub spec fn none_is_lost(before: [u16], after: [u16], released: [Stray]) -> Bool {
  every position in before {
    after.has(position) or any each in released { each.position == position }
  }
}

// A bit for each of a block's strays that would fit in the block that it came from.
inline fn fitting_lanes(
  rows: [Row; max_rows],
  positions: [u16],
  depths: [Depth],
  steady_weight: u8,
) -> u64 {
  claim every lane in 0..lanes {
    if has_bit(result, lane) {
      lane < positions.size
        and Stray { position: positions[lane], values: block.pixel_at(rows, slots, 0, lane) }.fits(
          depths, steady_weight,
        )
    }
  }

  needed = block.needed_depths(rows, steady_weight)
  var fitting: u64 = 0
  for lane, position in positions {
    fitting |= u64(Int(needed[lane] <= depths[position / lanes])) << lane
  }

  fitting
}

// Clears the highest bit that's set, and returns its position.
inline fn take_last_bit(edit bits: u64) -> Lane {
  require bits != 0
  claim has_bit(old bits, result)
  claim every lane in 0..lanes {
    has_bit(bits, lane) == (lane < result and has_bit(old bits, lane))
  }

  last = bits.bit_width() - 1
  bits ^= u64(1) << last
  last
}

inline fn load(blocks: [[Row; max_rows]], index: Size) -> Pixel {
  claim result == stored(blocks, index)

  block.pixel_at(blocks[index / lanes], slots, 0, index % lanes)
}

inline fn store(edit blocks: [[Row; max_rows]], index: Size, values: Pixel) {
  claim stored(blocks, index) == values
  claim every other in 0..blocks.size * lanes {
    other == index or stored(blocks, other) == stored(old blocks, other)
  }

  block.set_pixel(edit blocks[index / lanes], slots, index % lanes, values)
}
