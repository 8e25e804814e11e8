pub fn draw(width: Size, height: Size, is_set: fn(Int, Int) -> Bool) -> Mask {
  var words = List.filled((width * height).ceil_div(64), u64(0))
  for i in 0..width * height {
    if is_set(i % width, i / width) { words[i / 64] |= u64(1) << (i % 64) }
  }

  strips = List.filled_by(words.size.ceil_div(words_in_strip), number => {
    pixels = min(width * height - number * pixels_in_strip, pixels_in_strip)
    Strip.new(pixels, copy words.chunk_up_to(number, words_in_strip))
  })

  from_strips(width, height, strips)
}

test "bits after the last pixel are ignored" {
  mask = from_strips(3, 2, [Strip.new(6, [0xffff_ffff_ffff_fff1])])
  expect mask.count() == 3
  expect mask.to_bytes() == [255, 0, 0, 0, 255, 255]
}
