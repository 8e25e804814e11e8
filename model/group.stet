// Groups of unusual pixels, which are joined by steps left, right, up or down. A pixel is given by
// its index in the frame.

import ./mask { Mask }

pub spec data Shape { pixels: List<Int> }

// A row's end isn't next to the start of the row below.
pub spec fn are_neighbors(a: Int, b: Int, width: Int) -> Bool {
  opaque

  width > 0 and ((a - b).abs() == width or ((a - b).abs() == 1 and a / width == b / width))
}

// Whether a shape is all in one piece. It lists each pixel once, some time after a neighbor.
pub spec fn Shape.is_joined(self, width: Int) -> Bool {
  @pixels.all_distinct(index => index) and every later in 1..@pixels.size {
    any earlier in 0..later { are_neighbors(@pixels[earlier], @pixels[later], width) }
  }
}

// Whether a shape is a group, or a joined part of one.
pub spec fn Shape.is_in_a_group(self, unusual: Mask) -> Bool {
  opaque

  @is_joined(unusual.width) and every index in @pixels { unusual.has(index) }
}

pub spec fn all_are_smaller(unusual: Mask, limit: Int) -> Bool {
  every shape: Shape {
    if shape.is_in_a_group(unusual) { shape.pixels.size < limit }
  }
}
