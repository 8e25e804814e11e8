// Tells whether a frame is too dark to show anything, as it is when the flash fails.

const dimmest_lit: u8 = 16

// It's a prime, so that the probes fall in many columns.
const pixels_between_probes = 4999

pub fn is_black(frame: [u8]) -> Bool {
  claim result == plain_is_black(frame)

  // A night frame often starts with rows of dark sky, which probing skips over.
  for i in 0..frame.size by pixels_between_probes {
    if frame[i] >= dimmest_lit { return false }
  }

  not has_lit_pixel(frame)
}

simd fn has_lit_pixel(frame: [u8]) -> Bool { frame.any(seen => seen >= dimmest_lit) }

// The claims' own words for it, which share nothing with the code above.
pub spec fn plain_is_black(frame: [u8]) -> Bool {
  opaque

  every seen in frame { seen < 16 }
}
