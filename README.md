# trailcam

A Stet package that learns what each pixel of a wildlife camera normally sees, so that waving ferns are ignored and frames with visitors are kept.

## Using it
Add it with `stet add PATH/TO/THIS/FOLDER local/trailcam`. The package needs no permissions. This example reads files, so its own limits in package.stet need `may read args`.

```stet
import io
import local/trailcam { Camera }

// Each argument is a file that holds one 640 by 480 infrared frame.
fn main() {
  var camera = Camera.new(640, 480)
  for path in Env.args() {
    verdict = camera.observe(io.read("{path}"), :infrared)
    if verdict.should_keep() { Console.print("{path}: {verdict.reason}") }
  }
}
```

It prints lines such as `031.gray: still learning the background` and `037.gray: a visitor near (315, 210)`.

A frame is one byte of brightness for each pixel, row by row. Decode the pictures yourself, crop off any date strip, and pass them in the order that they were taken. Use a new `Camera` for each place that a camera is set up.

| Call | What it gives |
|-|-|
| `camera.observe(frame, light)` | A verdict. `light` is `:daylight` or `:infrared`. It fails if the frame is the wrong size. |
| `verdict.should_keep()` | True unless the reason is `:background` |
| `verdict.reason` | `:learning`, `:lighting_change`, `:visitor(patch)` or `:background` |
| `verdict.mask` | The unusual pixels, by `is_unusual(x, y)`, `count()` or `to_bytes()` |
| `camera.frames_to_learn(light)` | How many more frames will be kept, whatever they show |
| `camera.typical_values(light, x, y)` | A pixel's stored brightnesses, spreads and weights |

To change a setting, write `Camera.new(640, 480, trailcam.Settings { visitor_side: 10 })`.

| Setting | Default | Meaning |
|-|-|-|
| `learning_frames` | 32 | How many frames are kept at first, and after each lighting change. With fewer than 8, whatever is in the first of them is background at once. |
| `visitor_side` | A 32nd of the shorter side | A solid square of unusual pixels this wide is always kept. Lower it for mice, or raise it for a windy site. |
| `lighting_change_percent` | 50 | The share of unusual pixels that counts as a lighting change. |

The demo sifts 1,000 made-up frames, and draws the mask of the kiwi that it finds:

    stet build demo/main.stet -o tmp/demo && tmp/demo

## How it works
For each light, a pixel keeps four typical values, each with a spread and a weight. The heaviest value that matches a new frame moves toward it and gains weight, and the others fade. If none matches, the lightest is replaced. The pixel is unusual unless a heavy value matched. model/pixel.stet says this in plain integers, and model/block.stet does it for 64 pixels at a time.

Whatever stays in one place becomes background, so an animal that keeps quite still is kept for 16 frames and then skipped. One that lingers during learning is learned in 4. Visits to the same spot add up, so a regular at a lure or a burrow can be skipped too (see NOTES.md).

A lighting change starts the learning again. If it cuts learning short, the next spell is a *retry*, since ferns or noise that haven't been learned yet can look like such a change. During a retry, a lighting change also has to make the whole frame brighter or darker than the one before, by more than 8 levels for each unusual pixel.

## Speed and memory
Memory is slower than the arithmetic, so a block of 64 pixels only stores the slots that it uses (model/band.stet), and its few noisy pixels are kept apart (model/stray.stet). Each light takes about 2 bytes for a pixel of still ground, and 6 to 12 for one with ferns or heavy noise. A frame is shared among all the cores, and `STET_CORES=1` keeps it to one.

bench/season.stet sifts a season's card in the demo's forest, by day and night, with visitors and lighting changes. It reads every reason, and takes each kept frame's mask as bytes.

    stet build bench/season.stet -o tmp/season && tmp/season 1920 1080 5000

These times are from a shared AMD EPYC, where they vary by about a quarter. They leave out drawing the frames. The memory is the whole program's peak.

| Card | Cores | AVX-512 | AVX2 | Memory |
|-|-|-|-|-|
| 5,000 frames of 1920 × 1080 | 4 | 1.1 s | 1.4 s | 39 MB |
| | 1 | 2.4 s | 3.0 s | 32 MB |
| 500 frames of 5472 × 3648 | 4 | 1.4 s | 1.5 s | 280 MB |
| | 1 | 3.7 s | 3.8 s | 272 MB |

The sensor's noise there has a deviation of 2 levels. At 5, a card takes twice as long, and 59 or 460 MB.

## What's proved
These hold for every frame size, setting and run of frames. The claims are on `Camera`'s methods in trailcam.stet, and in proved.stet.

- A new camera keeps its first `learning_frames` frames in each light, however the lights are mixed.
- Every mask, and every list from `typical_values`, is exactly what the plain version in model/pixel.stet gives. That covers the vector code and the way that values are packed. A mask's `is_unusual`, `count` and `to_bytes` agree.
- A frame is reported as a lighting change exactly when at least `lighting_change_percent` of its pixels are unusual, unless it's the first of a spell of learning, or it's in a retry and about as bright as the one before. It's kept, and so are the next `learning_frames` in that light. The sample that's used to guess at a change can't alter a reason, a mask or a value.
- Once learning is over, any other frame is reported as a visitor exactly when some patch has at least `visitor_side` squared unusual pixels, and the first of the busiest patches is named. Patches are twice `visitor_side` each way, and start at multiples of it.
- A square visitor of `visitor_side` is kept wherever it is in the frame, if each of its pixels is more than 24 levels darker, or that much brighter, than everything that the camera has seen there in that light. A thinner visitor of the same area can be missed (see NOTES.md).
- A square visitor of `visitor_side` is also kept when it comes back, if `learning_frames` is at least 8. At each of its pixels, up to three earlier frames may have been within the range of its brightnesses, as long as the rest were more than 24 levels outside it.
- Night frames never alter the daytime model, and day frames never alter the night one.
- A frame is refused exactly when it's the wrong size, and then nothing changes. A new camera is refused exactly when its size or a setting is out of range.

The proofs stop in three places:
- They're about calls that return. Some indexes and sums, including the `x` and `y` that you pass, are checked at run time, and panic if they're out of range.
- They're about the source code, and trust the compiler to turn it into vector instructions and threads.
- They take the plain version as the definition of learning. Whether it learns well is only tested.

## What's only tested
- In one run of the demo's forest, every frame with a kiwi is kept, and after learning, at least 95% of those with only ferns are skipped. That share depends on the wind. In other runs it was as low as 88% for the first 100 frames, and above 96% for 1,000.
- In steady light, ferns are learned however much of the view they cover, unless their waving brightens and darkens the whole frame. A thicket needs more than a few `learning_frames`.
- How quickly values are learned and go stale.
- That valid calls return, and that optimized builds give the right answers. A camera is compared with a slow one for 600 frames of up to 1031 by 449 pixels. The smallest visitors are tried at 5472 by 3648, and the vector code is compared with the plain version at both vector widths.

All of the test pictures are made up, so check the settings against a card that someone has already sorted.
