// A visitor that stands out from every earlier frame is kept.

part of proved

// Whatever a camera has seen before, it keeps a square visitor that stands out, wherever that is.
pub fn a_clear_visitor_is_kept(
  width: Int,
  height: Int,
  settings: Settings,
  past: [LabeledShot],
  shot: LabeledShot,
  left: Int,
  top: Int,
) -> Bool {
  spec side = settings.visitor_side else min(width, height).ceil_div(32)

  require shot.frame.size == width * height
  claim if succeeds
      and 0 <= left <= width - side
      and 0 <= top <= height - side
      and (every y in top..top + side {
        every x in left..left + side { stands_out(shot, past, y * width + x) }
      }) {
    result
  }

  var camera = Camera.new(width, height, settings)
  lead_up_to(edit camera, past, shot)
  verdict = show(edit camera, shot)
  prove every i in 0..shot.frame.size {
    if stands_out(shot, past, i) { verdict.mask.has(i) }
  }

  prove if shot.is_black { not stands_out(shot, past, top * width + left) }
  proof if verdict.mask.has_square(left, top, side) {
    patches.a_patch_covers_a_square(verdict.mask, left, top, side)
  }

  verdict.should_keep()
}

// It also keeps a visitor of that many pixels in any other shape, if they're all in one piece.
pub fn a_visitor_of_any_shape_is_kept(
  width: Int,
  height: Int,
  settings: Settings,
  past: [LabeledShot],
  shot: LabeledShot,
  _visitor: ProofOnly<Shape>,
) -> Bool {
  spec side = settings.visitor_side else min(width, height).ceil_div(32)

  require shot.frame.size == width * height
  claim if succeeds
      and _visitor.is_joined(width)
      and _visitor.pixels.size >= side * side
      and (every i in _visitor.pixels { stands_out(shot, past, i) }) {
    result
  }

  var camera = Camera.new(width, height, settings)
  lead_up_to(edit camera, past, shot)
  verdict = show(edit camera, shot)
  prove if _visitor.is_joined(width)
      and (every i in _visitor.pixels { stands_out(shot, past, i) }) {
    _visitor.is_in_a_group(verdict.mask)
  }

  verdict.should_keep()
}
