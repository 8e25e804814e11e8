// The frames and cameras that the tests share. Unless a test says otherwise, a frame is 64 by 48
// pixels and infrared.

import trailcam { Camera, Light, Reason, Settings, Verdict }

pub const width = 64
pub const height = 48

// Its left, top, width and height.
pub type Rectangle = (Int, Int, Int, Int)

pub const spot: Rectangle = (20, 20, 10, 10)

// Each `still_frames`, and how many empty frames make up for one with an animal in it. A frond has
// to pass in more than 1 frame in that many.
pub const rests = [(16, 16), (32, 8), (64, 4)]

pub fn flat(brightness: u8, pixels: Size = width * height) -> List<u8> {
  List.filled(pixels, brightness)
}

pub fn painted(
  take frame: List<u8>,
  rectangle: Rectangle,
  brightness: u8,
  frame_width: Size = width,
) -> List<u8> {
  (left, top, wide, tall) = rectangle
  for y in top..top + tall { frame[y * frame_width + left..][..wide].fill(brightness) }
  frame
}

// Its `visitor_side` is always 4.
pub fn new_camera(settings: Settings = Settings {}) -> Camera {
  Camera.new(width, height, Settings { ..settings, visitor_side: 4 })
}

// The camera once it has been shown a frame `learning_frames` times.
pub fn trained(take camera: Camera, frame: [u8], light: Light = :infrared) -> Camera {
  for _ in 0..camera.learning_frames() { _ = camera.observe(frame, light) }
  camera
}

pub fn camera_after(frame: [u8], settings: Settings = Settings {}) -> Camera {
  trained(new_camera(settings), frame)
}

// A camera of four pixels is quick enough for thousands of frames. It has learned flat ground.
pub fn tiny_camera(still_frames: Int, ground: u8 = 100) -> Camera {
  trained(Camera.new(2, 2, Settings { still_frames }), flat(ground, 4))
}

// A verdict's exposure, its reason and how many of its pixels were unusual.
pub fn outcome(verdict: Verdict) -> (Int, Reason, Int) {
  (verdict.exposure, verdict.reason, verdict.mask.count())
}

pub fn show(edit camera: Camera, frame: [u8], light: Light = :infrared) -> (Int, Reason, Int) {
  outcome(camera.observe(frame, light))
}

// Shows a frame several times, and returns how many were kept.
pub fn kept_of(edit camera: Camera, frame: [u8], times: Int) -> Int {
  var kept = 0
  for _ in 0..times { kept += Int(camera.observe(frame, :infrared).should_keep()) }
  kept
}

// Shows a frame several times, and returns the reasons.
pub fn reasons_of(edit camera: Camera, frame: [u8], times: Int) -> List<Reason> {
  List.filled_by(times, _ => camera.observe(frame, :infrared).reason)
}

// The reasons for a lighting change, its 32 frames of learning and this many empty ones after them.
pub fn relearning(empty_frames: Size) -> List<Reason> {
  [Reason.lighting_change]
    + List.filled(32, Reason.learning)
    + List.filled(empty_frames, Reason.background)
}

pub fn brightnesses_at_corner(camera: Camera) -> List<u8> {
  camera.typical_values(:infrared, 0, 0).map(value => value.brightness)
}
