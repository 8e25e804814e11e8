// Why the totals of a frame's bands add up to its own.

part of background

// A band's share of a frame.
spec fn part_of(frame: [u8], number: Int) -> [u8] {
  start = max(number, 0) * band.max_pixels
  frame[min(start, frame.size)..min(start + band.max_pixels, frame.size)]
}

proof fn adding_up_bands(frame: [u8], totals: [Int]) {
  require every number, each in totals { each == part_of(frame, number).sum() }
  claim totals.sum() == frame[..min(totals.size * band.max_pixels, frame.size)].sum()

  if totals.size > 0 { adding_up_bands(frame, totals[..totals.size - 1]) }
}

proof fn adding_up_corrected_bands(frame: [u8], exposure: Exposure, totals: [Int]) {
  spec shown = corrected_frame(frame, exposure)

  require totals.size == frame.size.ceil_div(band.max_pixels)
  require every number, each in totals {
    each == corrected_frame(part_of(frame, number), exposure).sum()
  }

  claim totals.sum() == shown.sum()

  adding_up_bands(shown, totals)
}
