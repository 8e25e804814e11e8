// Rules about runs of frames, with a part for each subject. They're only here for their proofs, and
// users can't import them.

part proved/learning, proved/lighting_changes, proved/plain_version
part proved/exposures, proved/black_frames
part proved/standing_out, proved/clear_visitors, proved/returning_visitors

import ./model/darkness { plain_is_black }
import ./model/exposure {
  Exposure, Limit, corrected, corrected_frame, counts, median, plain_exposure, plain_points,
  ratio_at, ratios_of,
}
import ./model/group { Shape }
import ./model/patches
import ./model/pixel { Pace, Pixel }
import ./trailcam { Camera, Light, Settings, Verdict, WrongFrameSize }

pub data Shot { frame: List<u8>, light: Light }
