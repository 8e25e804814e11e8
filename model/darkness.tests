test "a flat frame is black below 16" {
  brightness = each(0..256)
  expect is_black(List.filled(100, u8(brightness))) == (brightness < 16)
}

test "one lit pixel is found, wherever it is" {
  var frame = List.filled(each(1, 63, 64, 65, 300), u8(15))
  expect is_black(frame)
  for i in 0..frame.size {
    frame[i] = 16
    expect not is_black(frame)
    frame[i] = 15
  }
}

test "a lit pixel is found on a probe, between two, or after the last" {
  var frame = List.filled(2 * pixels_between_probes, u8(0))
  expect is_black(frame)
  frame[each(pixels_between_probes, pixels_between_probes - 1, frame.size - 1)] = each(16, 128, 255)
  expect not is_black(frame)
}
