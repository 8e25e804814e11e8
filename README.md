# trailcam

A Stet package that learns what each pixel of a wildlife camera normally sees, so that waving ferns are ignored and frames with visitors are kept.

## Using it
Add it with `stet add PATH/TO/THIS/FOLDER local/trailcam`. The package needs no permissions. This example reads files, so its own limits in package.stet need `may read args`.

```stet
import io
import local/trailcam { Camera }

// Each argument is a file that holds one 640 by 480 infrared frame.
fn main() {
  var camera = Camera.new(640, 480)
  for path in Env.args() {
    verdict = camera.observe(io.read("{path}"), :infrared)
    if verdict.should_keep() { Console.print("{path}: {verdict.reason}") }
  }
}
```

It prints lines such as `031.gray: still learning the background` and `037.gray: a visitor near (315, 210)`.

A frame is one byte of brightness for each pixel, row by row. Decode the pictures yourself, crop off any date strip, and pass them in the order that they were taken. Use a new `Camera` for each place that a camera is set up.

| Call | What it gives |
|-|-|
| `camera.observe(frame, light)` | A verdict. `light` is `:daylight` or `:infrared`, and is never guessed from the frame. It fails if the frame is the wrong size. |
| `verdict.should_keep()` | True unless the reason is `:background` or `:black` |
| `verdict.reason` | `:learning`, `:lighting_change`, `:visitor(patch)`, `:background` or `:black` |
| `verdict.mask` | The unusual pixels, by `is_unusual(x, y)`, `count()` or `to_bytes()` |
| `verdict.exposure` | The percentage that the frame was corrected for, whatever the reason. It's 100 if nothing was corrected. |
| `camera.frames_to_learn(light)` | How many more frames will be kept, whatever they show, besides any black ones among them |
| `camera.typical_values(light, x, y)` | A pixel's stored brightnesses, spreads and weights |

To change a setting, write `Camera.new(640, 480, trailcam.Settings { visitor_side: 10 })`.

| Setting | Default | Meaning |
|-|-|-|
| `learning_frames` | 32 | How many frames are kept at first, and after each lighting change. With fewer than 8, whatever is in the first of them is background at once. |
| `visitor_side` | A 32nd of the shorter side | A solid square of unusual pixels this wide is always kept, and so is any other shape of that area that's all in one piece. Lower it for mice, or raise it for a windy site. |
| `lighting_change_percent` | 50 | The share of unusual pixels that counts as a lighting change. |
| `still_frames` | 16 | How many frames of an animal that keeps still are kept, once learning is over. It's 16, 32 or 64. |
| `exposure_limit` | 100 | The highest exposure that's corrected for, from 100 to 200 percent. 200 covers frames from half to twice as bright, and 100 corrects nothing. |
| `skip_black_frames` | `false` | Whether to pass over frames whose pixels are all below 16, as when the flash fails. |

The demo sifts 1,000 made-up frames, and draws the mask of the kiwi that it finds:

    stet build demo/main.stet -o tmp/demo && tmp/demo

## At a lure or a burrow
**Use `still_frames: 64`.** Brightness can't tell a regular from a frond, so whatever stays at one spot, or keeps coming back to it, becomes background. A higher value puts that off, and keeps more frames of ferns.

| `still_frames` | 16 | 32 | 64 |
|-|-|-|-|
| An animal may keep still for | 16 frames | 32 frames | 64 frames |
| It may keep coming back, if for each frame of a visit it then stays away for | 16 frames | 8 frames | 4 frames |
| So it may be in | 1 frame in 17 | 1 in 9 | 1 in 5 |
| A frond is learned if it keeps passing in more than | 1 frame in 16 | 1 in 8 | 1 in 4 |
| Frames kept, of 150 with a kiwi that's in 3 of every 20 | 25 | 125 | 150 |
| Empty frames kept, of 1,212 on a 640 × 360 forest card | 101 (8%) | 148 (12%) | 209 (17%) |
| The same at 1920 × 1080 | 128 (11%) | 217 (18%) | 301 (25%) |
| The same at 1920 × 1080, in dappled light | 564 (47%) | 799 (66%) | 952 (79%) |

Time is counted in frames of the same light. So a camera that only fires for the animal gives the spot no rest, and skips it after `still_frames` frames, however far apart the visits are. During learning, four sightings may make an animal background, whatever the setting.

## When the wind comes in gusts
A gust in a thicket changes most of the view, and leaves the frame about as bright as the one before. So does a knock to the camera, and one frame can't tell them apart. Such a change is *even*. Two frames are about as bright if their sums differ by at most 8 levels for each unusual pixel.

**An even change is a *gust* if the last lighting change was even too, at most 256 frames ago, and every frame from that one on was about as bright as this.** A gust is still reported as `:lighting_change`, and it and the next `learning_frames` are kept. But it doesn't wipe the background, so the thicket is learned both ways. A lone even change wipes it, and so does any lighting change that brightens or darkens the whole frame. There's no setting.

- **A camera that's knocked twice within 256 frames keeps the view in between.** That can hide a visitor that looks like it, for up to 256 frames more.
- **Gusts aren't learned if they're more than 256 frames apart,** or if the light changes between them.
- **Each frond still has to pass often enough for `still_frames`.** If the ones that don't cover `lighting_change_percent` of the view, that's a lighting change every time.
- **Correcting exposure can take a gust for a change of light,** if it swaps most of the view between two brightnesses, as with regular stripes. It then wipes the background. Keep the default `exposure_limit` there.

## When the exposure varies
**Use `exposure_limit: 200`** if the camera sets its exposure for each burst, or clouds come and go. Keep the default where the view is plain and an animal can fill it, as in a tunnel.

A frame's exposure is its median brightness at 1,024 points, each as a percentage of what it showed in the *reference*, which is that light's first frame, or its first since the background was last wiped. The frame is divided by that, and then judged and learned as usual. The reference may be the darkest or the brightest, so the limit has to cover the whole swing. A change that it can't absorb is still a lighting change. If `verdict.exposure` is often `exposure_limit`, or 10,000 / `exposure_limit` rounded up, the card is at the limit.

**A visitor's 24 levels are now counted after correction,** as is every other brightness on this page. At an exposure of 200, they're about 48 levels in the frame that you pass, and at 50 they're about 12.

bench/exposure.stet sifts five forest cards, each with 4,900 empty frames and 100 visitors. On all of them, the light also rises or falls by a factor of 1.4 in one frame of 250. Frames that are kept for learning are counted.

    stet build bench/exposure.stet -o tmp/exposure && tmp/exposure 640 360 5000

| `exposure_limit` | 100 | 125 | 150 | 200 |
|-|-|-|-|-|
| Empty frames kept, with no other change | 22% | 15% | 2% | 2% |
| With each burst of 3 up to 5% off | 24% | 13% | 2% | 2% |
| With each burst up to 10% off | 41% | 17% | 6% | 5% |
| With cloud and sun 25% apart by day, in turns of 24 frames | 61% | 19% | 11% | 10% |
| With those clouds, and bursts up to 10% off | 65% | 33% | 14% | 11% |
| Black visitors lost, of 500 on the five cards | 0 | 0 | 0 | 0 |
| Lost if they're only 15% darker than what's behind them | 46 | 26 | 0 | 0 |
| Lost if they're only 10% darker | 132 | 150 | 91 | 88 |

So no clear visitor is lost. The faintest are about 10 levels from the ground, and it isn't always the same ones that are lost: the default keeps 39 of the 88 that 200 loses.

One number for a frame can't settle these:
- **Light that changes unevenly,** such as a moving shadow. The part that differs from the median is unusual, and is kept as a visitor or a lighting change.
- **Bright ground that's sometimes blown out.** A brightness of 255 is never corrected, so that ground looks new when it clips, and is kept until it's been learned both ways. The fronds clip on the last three cards.
- **An animal that covers most of the points.** It sets the exposure, so the mask may show the ground in place of the animal. If a plain animal fills a plain view, and is within the limit of its brightness, the frame is skipped.

A frame isn't corrected unless 128 points are from 16 to 254 both in it and in the reference. So a very dark reference leaves its light uncorrected until the next wipe.

### A stuck exposure
A large animal can become the reference, and then the empty view seems too bright or too dark for good. So **when a light's exposure has been above 150 or below 67 in 64 frames running, the 64th is a lighting change,** and wipes the background. That's the one case where the camera doesn't answer as one that corrects nothing would for the corrected frames. It can't happen with a limit of 150 or less.

The frames can't say which light is the true one, so real light that stays that far from the reference is wiped too. Each time, that costs 33 kept frames by default, and four sightings during them may make an animal background. It leaves these uncured:
- **The 63 frames before the wipe.** At an exposure of 200, their contrasts are halved, and a faint visitor may be lost.
- **An animal that leaves the exposure from 67 to 150.** It stays there, and at 150 a visitor needs half as much contrast again.
- **An exposure that keeps coming back into that range.** One such frame starts the count again.

## When the flash fails
**Use `skip_black_frames: true`** if a card has black pictures, as it may when the batteries run low. Otherwise each one is a lighting change, which wipes the background. On a 640 × 360 forest card of 1,500 frames, one black frame in 100 raises the number kept from 389 to 802. With the setting on, it's 387.

With it on, a frame in either light is *black* if every pixel that you pass is below 16. One pixel of 16 or more, such as an eye's shine, means that it's judged as usual. So does a hot pixel, or a date strip that wasn't cropped off.

A black frame isn't kept, and its reason is `:black`, "too dark to show anything", with an empty mask and an exposure of 100. It isn't a lighting change, nothing is learned from it and no time passes, so the other frames are judged as if it had never been on the card.

- **While its light is still learning, a black frame is kept,** as every frame is then. Its reason is `:learning`, but it still changes nothing, and isn't one of the `learning_frames`.
- **A dark animal that hides everything that's lit is lost.** It can't be told from a failed flash, so it doesn't count as a visitor. Keep the default where an animal can block the lens or the flash, as in a tunnel.
- **A view that's black whenever it's empty is never learned.** Keep the default there too.

## How it works
For each light, a pixel keeps four typical values, each with a spread and a weight. The nearest value that matches a new frame moves toward it and gains weight, and the others fade. A heavy value counts as 3 levels nearer than it is. If none matches, the lightest is replaced. The pixel is unusual unless a heavy value matched. model/pixel.stet says this in plain integers, and model/block.stet does it for 64 pixels at a time.

A visitor is `visitor_side` squared unusual pixels that are close together in a patch, or else that form a *group*, joined by steps left, right, up or down. Touching at a corner doesn't join them.

A lighting change starts the learning again, and wipes what was learned unless it's a gust (model/lighting.stet). Unless exposure is corrected for, a camera that takes only a few frames between large changes keeps most of them. If a change cuts learning short, the next spell is a *retry*, since ferns or noise that haven't been learned yet can look like such a change. During a retry, a lighting change also has to make the whole frame brighter or darker than the one before, by more than 8 levels for each unusual pixel. A retry carries on through any other change, so fewer than `learning_frames` may follow it, and both lightings are learned.

## Speed and memory
Memory is slower than the arithmetic, so a block of 64 pixels only stores the slots that it uses (model/band.stet), and its few noisy pixels are kept apart (model/stray.stet). Each light takes about 2 bytes for a pixel of still ground, and 6 to 12 for one with ferns or heavy noise. A frame is shared among all the cores, and `STET_CORES=1` keeps it to one.

bench/season.stet sifts a season's card in the demo's forest, by day and night, with visitors and lighting changes. It reads every reason, and takes each kept frame's mask as bytes.

    stet build bench/season.stet -o tmp/season && tmp/season 1920 1080 5000

These times are from a shared Intel Xeon, where they vary by about a quarter from run to run, and by up to twice from day to day. They leave out drawing the frames. The memory is the whole program's peak.

| Card | Cores | AVX-512 | AVX2 | Memory |
|-|-|-|-|-|
| 5,000 frames of 1920 × 1080 | 4 | 3.6 s | 4.6 s | 41 MB |
| | 1 | 8.8 s | 10 s | 32 MB |
| 500 frames of 5472 × 3648 | 4 | 5.0 s | 5.5 s | 276 MB |
| | 1 | 12 s | 13 s | 268 MB |

The sensor's noise there has a deviation of 2 levels. At 5, a card takes up to twice as long, and 66 or 483 MB. A `still_frames` of 64 takes up to half as long again, in the same memory.

Looking for groups (model/group.stet) adds about a fifth to the time on 4 cores, and a tenth on one, which the table includes. It needs one bit for each pixel while it runs. A 20-megapixel frame whose one group has 4 million pixels takes about 40 ms.

Correcting exposure (model/exposure.stet) costs nothing with the default limit. With a higher one, it needs 1 KB for each light and 64 KB for each core, since a frame is corrected a band at a time. These are the times in `observe` for a frame of 5472 × 3648, from `tmp/season 5472 3648 500` and the same with `bursts 16 200`, where the exposure varies by up to 5%.

| `exposure_limit` | Cores | AVX-512 | AVX2 | Memory |
|-|-|-|-|-|
| 100 | 4 | 7.5 ms | 8.2 ms | 276 MB |
| 200 | 4 | 8.7 ms | 9.3 ms | 258 MB |
| 100 | 1 | 21 ms | 23 ms | 268 MB |
| 200 | 1 | 24 ms | 26 ms | 253 MB |

The cost is much the same for any scene, so it shows most on a still one with no noise, which goes from 1.4 to 2.2 ms on 4 cores, and from 8 to 13 ms on one.

`skip_black_frames` adds no time that could be measured to an ordinary frame, even if its top nine tenths are dark, since model/darkness.stet probes one pixel in 4,999 and stops at the first that's lit. If no probe is lit, it may read the whole frame, which takes about 3 ms at 5472 × 3648.

## What's proved
These hold for every frame size, setting and run of frames. The claims are on `Camera`'s methods in trailcam.stet, and in proved.stet.

**The camera**
- A new camera keeps its first `learning_frames` frames in each light, however the lights are mixed.
- Night frames never alter the daytime model or the frame that its exposure is measured against, and day frames never alter the night ones.
- A frame is refused exactly when it's the wrong size, and then nothing changes. A new camera is refused exactly when its size or a setting is out of range.

**Black frames**
- A frame is black exactly when `skip_black_frames` is on and all of its pixels are below 16. Correcting its exposure first would make no difference to that.
- A black frame is kept while its light is learning, and is skipped as `:black` after that. No other frame gets that reason.
- A black frame has an empty mask and an exposure of 100, and changes nothing. The other frames get the same verdicts, and leave the same camera, as they would without it.

The rest of this list leaves black frames out, even one with an animal in it.

**Exposure**
- A verdict's exposure, and each corrected brightness, are exactly what NOTES.md's rules give. With the default limit, the exposure is 100 and no brightness is altered.
- No light's exposure is above 150 or below 67 for more than 64 frames running.
- A visitor that covers fewer than half of the points that count (those from 16 to 254) can't pull their median outside the range of the others. It can still turn correction off for that frame, by leaving fewer than 128 that count.

The rules below are the same at every `exposure_limit`, but they're about corrected brightnesses. Correction can hide an animal that's clear in the frame that you pass, as when it takes both a pale animal and the ground to 255.

**Masks and reasons**
- Every mask, and every list from `typical_values`, is exactly what the plain version in model/pixel.stet gives. That covers the vector code, the way that values are packed and the shortcut for lighting changes. A mask's `is_unusual`, `count` and `to_bytes` agree.
- A frame is reported as a lighting change exactly when at least `lighting_change_percent` of its pixels are unusual, unless it's the light's first frame or the first after a wipe, or it's in a retry and about as bright as the one before. The only other case is the 64th frame of a stuck exposure, which always is one. It's kept, and so are the next `learning_frames` in that light.
- Every lighting change wipes that light's background, except a gust, and nothing else does.
- Once learning is over, any other frame is reported as a visitor exactly when some patch or group has at least `visitor_side` squared unusual pixels. Patches are twice `visitor_side` each way, and start at multiples of it.
- The reason names the first of the busiest patches, if that has enough. Otherwise it names the smallest rectangle around the first of the largest groups, with the count of all its unusual pixels.

**Visitors**
- A square visitor of `visitor_side` is kept wherever it is in the frame, if each of its pixels is more than 24 levels darker, or that much brighter, than in every earlier frame. So is a visitor of that area in any other shape that's all in one piece.
- A square visitor is also kept if it's been at that spot in up to three earlier frames, as long as `learning_frames` is at least 8. In the other earlier frames, the spot has to have been more than 24 levels outside the whole range of its brightnesses.
- A visitor of that area in one piece, which first comes after learning, is kept for its first `still_frames` frames, in one visit or several, barring a lighting change. In the other earlier frames, each of its pixels has to have been more than 24 levels outside the range that it shows there.

"Earlier frames" are all those in the same light since `Camera.new`, however long ago. So a visitor can still be lost at a spot that another animal, a shadow or a failed flash has made look like it.

The proofs stop in three places:
- They're about calls that return. Some indexes and sums, including the `x` and `y` that you pass, are checked at run time, and panic if they're out of range.
- They're about the source code, and trust the compiler to turn it into vector instructions and threads.
- They take the plain version as the definition of learning. Whether it learns well, and so whether ferns are ever ignored, is only tested.

## What's only tested
- In one run of the demo's forest, every frame with a kiwi is kept, and after learning, at least 95% of those with only ferns are skipped, for each `still_frames`. That share depends on the wind and the scene. In 32 runs of 1,000 frames at 320 × 240, it was as low as 98%, 90% and 82%, for 16, 32 and 64, and it's lower just after learning. The benchmark's cards keep more, as the table for lures shows, and a test pins the 640 × 360 one.
- In steady light, ferns are learned however much of the view they cover, even in gusts, unless their waving brightens and darkens the whole frame. A thicket needs more than a few `learning_frames`. A frond has to keep passing a spot in more than 1 frame in 16, 8 or 4, for a `still_frames` of 16, 32 or 64. Between that and how often an animal may come back, it depends on which frames it's in.
- That faint fronds are learned, with up to three shades, or under noise with a deviation of 2. The noisy ones are tried at about twice the least rate. A shade that the ground or another shade matches only some of the time can go unlearned, as in about 6 in 10,000 irregular cycles of close shades, in a model of one pixel.
- That correcting exposure skips more empty frames. In one run of the demo's forest with exposures from 80 to 125, every kiwi is kept, and at most 5 of 200 frames are false alarms. The table of exposure limits is measured, and no test pins it.
- That skipping black frames saves empty ones. A test pins the figures for the 640 × 360 card.
- How quickly values are learned and go stale, and so how often an animal may come back.
- That valid calls return, and that optimized builds give the right answers. A camera is compared with a slow one for 600 frames of up to 1031 by 449 pixels, or 521 by 257 with exposure corrected and black frames skipped. The smallest square and thin visitors, a black frame, frames with one lit pixel, gusts and a stuck exposure are tried at 5472 by 3648, and the vector code is compared with the plain version at both vector widths.

All of the test pictures are made up, so check the settings against a card that someone has already sorted.
