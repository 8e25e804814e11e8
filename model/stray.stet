// Pixels that have been moved out of their blocks. Sensor noise now and then gives a pixel an extra
// value, and keeping it here saves its 63 neighbors from storing another slot.

import masks
import ./block { Depth, Row, Step, lanes, max_rows }
import ./pixel { Pixel, slots }

// How many blocks ahead of their use they're fetched into the cache.
const lookahead = 4

// Stray i is the band's pixel `positions[i]`. Its values are in lane i % 64 of block i / 64.
pub type Strays { positions: List<u16> = [], blocks: List<[Row; max_rows]> = [] }

pub fn Strays.new() -> Strays { Strays {} }

pub fn Strays.add(edit self, position: u16, values: Pixel) {
  index = @positions.size
  if index % lanes == 0 { @blocks.push([[0; lanes]; max_rows]) }
  @positions.push(position)
  block.set_pixel(edit @blocks[index / lanes], slots, index % lanes, values)
}

pub fn Strays.pixel(self, position: u16) -> Pixel {
  @values(@positions.find_unit(position) else panic("every vacant lane has a stray"))
}

// Learns the strays' part of a band's frame, and sets the bits of those that were unusual.
pub simd fn Strays.learn(edit self, pixels: [u8], step: Step, edit unusual: [u64]) {
  var seen = List.filled(@blocks.size * lanes, u8(0))
  for index, position in @positions { seen[index] = pixels[position] }

  var after: [Row; max_rows] = [[0; lanes]; max_rows]
  for number in 0..@blocks.size {
    for row in 0..max_rows {
      @blocks[number][0].prefetch((lookahead * max_rows + row) * lanes)
    }

    var bits = block.learn(@blocks[number], edit after, slots, block.row_at(seen, number), step).0
    @blocks[number] = after
    while bits != 0 {
      // The last block's unused lanes hold leftovers.
      position = @positions.get(number * lanes + masks.first_set_bit(bits)) else break
      unusual[position / lanes] |= u64(1) << (position % lanes)
      bits = masks.clear_first_set_bit(bits)
    }
  }
}

// Removes each stray that would now fit in its own block, and passes it to `put_back`.
pub simd fn Strays.release(
  edit self,
  depths: [Depth],
  steady_weight: u8,
  put_back: fn(u16, Pixel),
) {
  for number in reverse 0..@blocks.size {
    needed = block.needed_depths(@blocks[number], steady_weight)
    var fitting: u64 = 0
    for lane, position in @positions.chunk_up_to(number, lanes) {
      fitting |= u64(Int(needed[lane] <= depths[position / lanes])) << lane
    }

    // Going backward, the last stray is always one that stays, and so can fill the gap.
    while fitting != 0 {
      lane = fitting.bit_width() - 1
      fitting ^= u64(1) << lane
      index = number * lanes + lane
      put_back(@positions[index], @values(index))
      last = @values(@positions.size - 1)
      block.set_pixel(edit @blocks[number], slots, lane, last)
      @positions.swap_remove(index)
    }
  }

  @blocks.truncate(@positions.size.ceil_div(lanes))
}

inline fn Strays.values(self, index: Size) -> Pixel {
  block.pixel_at(@blocks[index / lanes], slots, 0, index % lanes)
}
