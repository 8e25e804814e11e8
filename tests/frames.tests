// Frames of 64 by 48 pixels, for the tests that go through the public interface.

import trailcam { Camera, Reason, Settings }

pub const width = 64
pub const height = 48
pub const spot = (20, 20, 10, 10)

pub fn flat(brightness: u8) -> List<u8> { List.filled(width * height, brightness) }

pub fn painted(take frame: List<u8>, rectangle: (Int, Int, Int, Int), brightness: u8) -> List<u8> {
  (left, top, wide, tall) = rectangle
  for y in top..top + tall { frame[y * width + left..][..wide].fill(brightness) }
  frame
}

// A camera that has just finished learning this frame, in infrared.
pub fn camera_after(frame: [u8], settings: Settings = Settings {}) -> Camera {
  var camera = Camera.new(width, height, Settings { ..settings, visitor_side: 4 })
  for _ in 0..32 { _ = camera.observe(frame, :infrared) }
  camera
}

// Shows a frame several times in infrared, and returns how many were kept.
pub fn kept_of(edit camera: Camera, frame: [u8], times: Int) -> Int {
  var kept = 0
  for _ in 0..times { kept += Int(camera.observe(frame, :infrared).should_keep()) }
  kept
}

// Shows a frame several times in infrared, and returns the reasons.
pub fn reasons_of(edit camera: Camera, frame: [u8], times: Int) -> List<Reason> {
  List.filled_by(times, _ => camera.observe(frame, :infrared).reason)
}

// The reasons for a lighting change, its 32 frames of learning and this many empty ones after them.
pub fn relearning(empty_frames: Size) -> List<Reason> {
  [Reason.lighting_change]
    + List.filled(32, Reason.learning)
    + List.filled(empty_frames, Reason.background)
}
