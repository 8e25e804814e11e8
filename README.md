# trailcam

Volunteers sift thousands of empty forest pictures to find one kiwi or stoat. This Stet package does the first pass. It learns what each pixel of a wildlife camera normally sees, so that waving ferns are ignored and frames with visitors are kept. For each frame, it says whether to review it, why, and which pixels were unusual.

It has only been tried on made-up pictures, so check your settings against a card that someone has already sorted.

## Sifting a card
Add the package to your project with `stet add PATH/TO/THIS/FOLDER local/trailcam`. It needs no permissions. Save this program as src/main.stet, and run `stet run src/main.stet`.

```stet
import local/trailcam { Camera }

const width = 64
const height = 48

// A made-up picture of bare ground, which may have a dark kiwi on it.
fn picture(has_kiwi: Bool) -> List<u8> {
  var frame = List.filled(width * height, u8(100))
  if has_kiwi {
    for y in 20..24 { frame[y * width + 30..][..4].fill(30) }
  }

  frame
}

fn main() {
  var camera = Camera.new(width, height)
  for number in 1..=35 {
    verdict = camera.observe(picture(number == 34), :infrared)
    action = if verdict.should_keep() { "keep" } else { "skip" }
    if number >= 32 { Console.print("{number}: {action}, {verdict.reason}") }
  }
}
```

The camera keeps its first 32 frames while it learns, and then only the one with the kiwi:

```text
32: keep, still learning the background
33: skip, only the usual background
34: keep, a visitor near (32, 22)
35: skip, only the usual background
```

For a real card, decode each picture to one byte of brightness for each pixel, row by row, and crop off any date strip. Pass the frames in the order that they were taken. Use a new `Camera` for each place that a camera is set up.

| Call | What it gives |
|-|-|
| `camera.observe(frame, light)` | A verdict. `light` is `:daylight` or `:infrared`, and is never guessed from the frame. It fails if the frame is the wrong size. |
| `verdict.should_keep()` | True unless the reason is `:background` or `:black` |
| `verdict.reason` | `:learning`, `:lighting_change`, `:visitor(patch)`, `:background` or `:black` |
| `verdict.mask` | The unusual pixels, by `is_unusual(x, y)`, `count()` or `to_bytes()` |
| `verdict.exposure` | The percentage that the frame was corrected for, whatever the reason. It's 100 if nothing was corrected. |
| `camera.frames_to_learn(light)` | How many more frames will be kept, whatever they show, besides any black ones among them |
| `camera.typical_values(light, x, y)` | A pixel's stored brightnesses, spreads and weights |

The demo sifts 1,000 frames of a forest with ferns, and draws the mask of the kiwi that it finds. Run it from this folder:

    stet build demo/main.stet -o tmp/demo && tmp/demo

## Choosing settings
To change a setting, write `Camera.new(640, 480, trailcam.Settings { visitor_side: 10 })`.

| Setting | Default | Meaning |
|-|-|-|
| `learning_frames` | 32 | How many frames are kept at first, and after each lighting change |
| `visitor_side` | A 32nd of the shorter side | The side of the smallest square visitor that's kept. Lower it for mice, or raise it for a windy site. |
| `lighting_change_percent` | 50 | The share of unusual pixels that counts as a lighting change |
| `still_frames` | 16 | How many frames of an animal that keeps still are kept. It's 16, 32 or 64. |
| `exposure_limit` | 100 | The highest exposure that's corrected for, from 100 to 200 percent. 200 covers frames from half to twice as bright, and 100 corrects nothing. |
| `skip_black_frames` | `false` | Whether to pass over frames whose pixels are all below 16 |

**At a lure or a burrow, use `still_frames: 64`.** A higher value keeps more frames of an animal that stays or comes back, and more frames of ferns.

| `still_frames` | 16 | 32 | 64 |
|-|-|-|-|
| An animal that's too small to be a lighting change may keep still for | 16 frames | 32 frames | 64 frames |
| It may keep coming back, if for each frame of a visit it then stays away for | 16 frames | 8 frames | 4 frames |
| So it may be in | 1 frame in 17 | 1 in 9 | 1 in 5 |
| A frond is learned if it keeps passing in more than | 1 frame in 16 | 1 in 8 | 1 in 4 |
| Frames kept, of 150 with a kiwi that's in 3 of every 20 | 25 | 125 | 150 |
| Empty frames kept, of 1,212 on a 640 × 360 forest card | 101 (8%) | 148 (12%) | 209 (17%) |
| The same at 1920 × 1080 | 128 (11%) | 217 (18%) | 301 (25%) |
| The same at 1920 × 1080, in dappled light | 564 (47%) | 799 (66%) | 952 (79%) |

**If the camera sets its exposure for each burst, or clouds come and go, use `exposure_limit: 200`.** The limit has to cover the whole swing from the darkest frame to the brightest. If `verdict.exposure` is often `exposure_limit`, or 10,000 / `exposure_limit` rounded up, the card is at the limit. Keep the default where the view is plain and an animal can fill it, as in a tunnel, or where the wind swaps regular stripes.

This table is from five forest cards, each with 4,900 empty frames and 100 visitors. On all of them, the light also rises or falls by a factor of 1.4 in one frame of 250. Frames that are kept for learning are counted.

| `exposure_limit` | 100 | 125 | 150 | 200 |
|-|-|-|-|-|
| Empty frames kept, with no other change | 22% | 15% | 2% | 2% |
| With each burst of 3 up to 5% off | 24% | 13% | 2% | 2% |
| With each burst up to 10% off | 41% | 17% | 6% | 5% |
| With cloud and sun 25% apart by day, in turns of 24 frames | 61% | 19% | 11% | 10% |
| With those clouds, and bursts up to 10% off | 65% | 33% | 14% | 11% |
| Black visitors lost, of 500 on the five cards | 0 | 0 | 0 | 0 |
| Lost if they're only 15% darker than what's behind them | 46 | 26 | 0 | 0 |
| Lost if they're only 10% darker | 132 | 150 | 91 | 88 |

It isn't always the same visitors that are lost: the default keeps 39 of the 88 that 200 loses.

**If the flash sometimes fails, use `skip_black_frames: true`.** On a 640 × 360 forest card of 1,500 frames, one black frame in 100 raises the number kept from 389 to 802. With the setting on, it's 387. Keep the default where an animal can block the lens or the flash, or where the empty view is black.

## How it decides
**Pixels.** For each light, a pixel keeps four typical values, each with a spread and a weight. A value gains weight when it's seen and fades when it isn't, and a pixel is *unusual* unless it matches a heavy one. Time is counted in frames of the same light, and never by the clock.

**Visitors.** A visitor is `visitor_side` squared unusual pixels that are close together in a *patch*, or else that form a *group*, joined by steps left, right, up or down.

**Lighting changes.** A frame with at least `lighting_change_percent` of its pixels unusual is a lighting change, even if the cause is a large animal or a frond across the lens. It starts the learning again, and *wipes* what was learned. A change is *even* if the frame is about as bright as the one before, which means that their sums differ by at most 8 levels for each unusual pixel. Wind can cause an even change, so there are two exceptions:
- An even change is a *gust* if the last lighting change was even too, at most 256 frames ago, and every frame from that one on was about as bright as this. A gust starts the learning again but doesn't wipe, so a thicket is learned both ways.
- If a change cuts learning short, the next spell is a *retry*. An even change isn't reported during a retry, which carries on through it, so fewer than `learning_frames` may follow it.

**Exposure.** A light's *reference* is its first frame, or its first since the last wipe. A frame's exposure is its median brightness at 1,024 points, each as a percentage of the reference's. The frame is divided by that, and then judged and learned as usual. A large animal in the reference could leave the exposure *stuck*, so when it has been above 150 or below 67 in 64 frames running, the 64th is a lighting change and wipes.

**Black frames.** With `skip_black_frames` on, a frame whose pixels are all below 16 is *black*. Nothing is learned from it, and no time passes. With the setting off, it's judged like any other frame. It's then usually a lighting change, but where under half of the view is lit, it can be a visitor, and is learned.

NOTES.md has the finer rules, such as the rounding and the ties.

## How a visitor can be lost
**It becomes background.** Brightness can't tell a regular from a frond.
- An animal that stays for more than `still_frames`, or comes back too often, is skipped. A camera that only fires for the animal gives the spot no rest, however far apart the visits are.
- An animal that's large enough to be a lighting change is kept for `learning_frames` + 1 frames if it stays, whatever `still_frames` is.
- During learning, four sightings can make an animal background, and it may still be skipped 100 frames later. With `learning_frames` under 8, whatever is in the first frame is background at once. An animal can also drop out of the mask after one frame of learning, though those frames are kept.

**It looks like something that was there before.** A value can stay background for up to 256 frames after it was last seen.
- An animal that stayed can hide the next one, and shade that has gone can hide a dark bird.
- Failed flashes that were learned as visitors can hide a dark animal.
- A camera that's knocked twice within 256 frames takes the second knock for a gust, and keeps the view in between.
- A retry that carries on through a change learns both lightings, and the old one can hide an animal.

**It's too faint or too small.**
- An animal within 24 levels of the ground may match it.
- A stem across a thin animal can leave two pieces that are each too small. Pixels that only touch at a corner aren't joined.

**Correcting its exposure hides it,** with an `exposure_limit` above 100.
- The 24 levels are counted after correction. At an exposure of 200, they're about 48 in the frame that you pass, and at 50 they're about 12.
- A large animal in the reference can leave the exposure that high for the 63 frames before a wipe. No wipe comes if the exposure stays from 67 to 150, or keeps coming back into that range, and at 150 a visitor needs half as much contrast again.
- Correction can take a pale animal to 255, which hides it on ground that was blown out when it was learned, however clear it is in the frame that you pass.
- An animal that covers most of the lit points sets the exposure, so the mask may show the ground in place of the animal. A plain animal on plain ground can then be skipped, even if it's a seventh of a view that's otherwise dark.

**It makes the frame black,** with `skip_black_frames` on. A dark animal that hides everything that's lit can't be told from a failed flash. If little is lit, even a small one can do that.

## How empty frames are kept
**The camera is learning.** Each lighting change keeps `learning_frames` + 1 frames, so a camera that takes only a few frames between large changes keeps most of them.

**Ferns aren't learned.**
- A frond passes too seldom for `still_frames`. If such fronds cover `lighting_change_percent` of the view, they're a lighting change every time.
- Their waving brightens and darkens the whole frame, or a thicket has only a few `learning_frames`.
- Gusts are more than 256 frames apart, or the light changes between them.
- A spot has more than four shades, or one that another value matches only some of the time. That second case was about 6 in 10,000 irregular cycles of close shades, in a model of one pixel.

**Correction doesn't fit the frame,** with an `exposure_limit` above 100.
- The light changes by more than the limit, or unevenly, as with a moving shadow.
- A gust that swaps most of the view between two brightnesses, as with regular stripes, looks like a change of light and wipes the background. Every frame of such ferns can be kept, even where the default would ignore them.
- Real light that stays far from the reference is taken for a stuck exposure, and wipes.
- A brightness of 255 is never corrected, so bright ground looks new when it clips, until it's been learned both ways. The fronds clip on the last three cards in the table of limits.
- A frame isn't corrected unless 128 points are from 16 to 254 both in it and in the reference. So a very dark reference leaves its light uncorrected until the next wipe.

**A failed flash isn't skipped,** even with `skip_black_frames` on.
- One pixel of 16 or more, such as a hot pixel or a date strip, means that the frame isn't black.
- A black frame is kept while its light is learning, and isn't one of the `learning_frames`. So if one weak flash is a lighting change and the flash then dies, every later frame in that light is kept.
- For the same reason, a view that's black whenever it's empty is never learned.

## What's proved
These hold for every frame size, setting and run of frames. The claims are on `Camera`'s methods in trailcam.stet, with their terms in claims/, and in proved/.

**The camera**
- A new camera keeps its first `learning_frames` frames in each light, however the lights are mixed.
- Night frames never alter the daytime model or the frame that its exposure is measured against, and day frames never alter the night ones.
- A frame is refused exactly when it's the wrong size, and then nothing changes. A new camera is refused exactly when its size or a setting is out of range.
- A black frame changes nothing, and the other frames get the same verdicts as they would without it. It has an empty mask and an exposure of 100, and is skipped as `:black` exactly when its light isn't learning. No other frame gets that reason, and correction would never alter which frames are black.

The rest of this list leaves black frames out, even one with an animal in it.

**Exposure**
- A verdict's exposure, and each corrected brightness, are exactly what NOTES.md's rules give. With the default limit, the exposure is 100 and no brightness is altered.
- No light's exposure is above 150 or below 67 for more than 64 frames running.
- A visitor that covers fewer than half of the points that count (those from 16 to 254) can't pull their median outside the range of the others. It can still turn correction off for that frame, by leaving fewer than 128 that count.

The rules below are the same at every `exposure_limit`, but they're about corrected brightnesses, and not the ones that you pass.

**Masks and reasons**
- Every mask, and every list from `typical_values`, is exactly what the plain version in model/pixel.stet gives. A mask's `is_unusual`, `count` and `to_bytes` agree.
- Lighting changes are reported, and wipe the background, exactly as "How it decides" says, though never in a light's first frame or its first after a wipe. A reported change is kept, and so are the next `learning_frames` in that light.
- Once learning is over, any other frame is reported as a visitor exactly when some patch or group has at least `visitor_side` squared unusual pixels. Patches are twice `visitor_side` each way, and start at multiples of it.
- The reason names the first of the busiest patches, if that has enough. Otherwise it names the smallest rectangle around the first of the largest groups, with the count of all its unusual pixels.

**Visitors**
- A square visitor of `visitor_side` is kept wherever it is in the frame, if each of its pixels is more than 24 levels darker, or that much brighter, than in every earlier frame. So is a visitor of that area in any other shape that's all in one piece.
- A square visitor is also kept if it's been at that spot in up to three earlier frames, as long as `learning_frames` is at least 8. In the other earlier frames, the spot has to have been more than 24 levels outside the whole range of its brightnesses.
- A visitor of that area in one piece, which first comes after learning, is kept for its first `still_frames` frames, in one visit or several, barring a lighting change. In the other earlier frames, each of its pixels has to have been more than 24 levels outside the range that it shows there.

"Earlier frames" are all those in the same light since `Camera.new`, however long ago, so these rules don't cover a visitor that looks like something that was there before.

The proofs stop in three places:
- They're about calls that return. Some indexes and sums, including the `x` and `y` that you pass, are checked at run time, and panic if they're out of range.
- They're about the source code, and trust the compiler to turn it into vector instructions and threads.
- They take the plain version as the definition of learning. Whether it learns well, and so whether ferns are ever ignored, is only tested.

## What's only tested
- **That the demo's forest is sifted well.** In one run, every frame with a kiwi is kept, and after learning, at least 95% of those with only ferns are skipped, for each `still_frames`. That share depends on the wind and the scene. In 32 runs of 1,000 frames at 320 × 240, it was as low as 98%, 90% and 82%, for 16, 32 and 64, and it's lower just after learning.
- **That ferns are learned,** within the limits above, however much of the view they cover and even in gusts. Faint fronds are tried with up to three shades, and under noise with a deviation of 2 at about twice the least rate.
- **How quickly values are learned and go stale,** and so how often an animal may come back. Between that rate and a frond's, whether something is learned depends on which frames it's in.
- **That correcting exposure and skipping black frames save empty ones.** In one run of the demo's forest with exposures from 80 to 125, every kiwi is kept, and at most 5 of 200 frames are false alarms. Tests pin the figures for the 640 × 360 card of 1,500 frames. The other cards' figures are only measured.
- **That valid calls return, and that optimized builds give the right answers.** A camera is compared with a slow one for 600 frames of up to 1031 by 449 pixels, or 521 by 257 with exposure corrected and black frames skipped. The forest, the smallest visitors, black and nearly black frames, gusts and a stuck exposure are tried at 5472 by 3648. The vector code is compared with the plain version at both vector widths.

## Speed and memory
Each light takes about 2 bytes for a pixel of still ground, and 6 to 12 for one with ferns or heavy noise. A frame is shared among all the cores, and `STET_CORES=1` keeps it to one.

These times are for a season's card in the forest, by day and night, with each kept frame's mask taken as bytes. They're from a shared Intel Xeon, where they vary by about a quarter from run to run, and by up to twice from day to day. They leave out drawing the frames. The memory is the whole program's peak.

| Card | Cores | AVX-512 | AVX2 | Memory |
|-|-|-|-|-|
| 5,000 frames of 1920 × 1080 | 4 | 3.6 s | 4.6 s | 41 MB |
| | 1 | 8.8 s | 10 s | 32 MB |
| 500 frames of 5472 × 3648 | 4 | 5.0 s | 5.5 s | 276 MB |
| | 1 | 12 s | 13 s | 268 MB |

The sensor's noise there has a deviation of 2 levels. At 5, a card takes up to twice as long, and 66 or 483 MB. A `still_frames` of 64 takes up to half as long again, in the same memory.

The next table gives the time in `observe` for one frame of 5472 × 3648. With the limit of 200, the card's exposure varies by up to 5%.

| `exposure_limit` | Cores | AVX-512 | AVX2 | Memory |
|-|-|-|-|-|
| 100 | 4 | 7.5 ms | 8.2 ms | 276 MB |
| 200 | 4 | 8.7 ms | 9.3 ms | 258 MB |
| 100 | 1 | 21 ms | 23 ms | 268 MB |
| 200 | 1 | 24 ms | 26 ms | 253 MB |

Correction costs much the same for any scene, so it shows most on a still one. `skip_black_frames` adds no time that could be measured to an ordinary frame.

These commands measure the two tables of times, and the table of exposure limits:

    stet build bench/season.stet -o tmp/season
    tmp/season 1920 1080 5000
    tmp/season 5472 3648 500
    tmp/season 5472 3648 500 --place bursts --exposure-limit 200
    stet build bench/exposure.stet -o tmp/exposure && tmp/exposure 640 360 5000

## Changing the package
Start at `Camera.observe` in trailcam.stet. model/pixel.stet says how a pixel learns, in plain integers, and model/block.stet does the same in vector code. model/spell.stet says when learning starts, ends or wipes. A change has to pass `stet prove --thorough` and `stet test --thorough --scripts`.
