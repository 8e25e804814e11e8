# Reviews

## 2027-01-08, at 2b86e4f
Two bugs, both of which keep empty frames. There was no panic, and no wrong mask or stored value.

### What was tried
- README.md's example, from another project by `stet add`, with a file cut short among the frames. Sizes at and past their limits.
- 274,400 random frames against the slow camera, with all six settings mixed, in optimized builds at both vector widths. They included black and nearly black frames, heavy noise, and sizes from 1 × 1 to 1 × 65,537 and 1025 × 513. All agreed.
- Checkerboards, one winding group and pure noise, at 20 and 64 megapixels. No frame took over 0.1 s. At 1 × 20,000,000 one took 1.7 s.
- The edges of the rules for ferns, and the gaps that README.md and NOTES.md name.

Unless it says otherwise, the camera below is 64 by 48, with a `visitor_side` of 4 and the other defaults, and frames are infrared. Rectangles are (x, y, width, height).

### Bugs
**1. Ferns that fill the view are never learned if the wind comes in gusts.**
- Input: "calm" is upright stripes 4 pixels wide, of 100 and 160 in turn, and "gust" is the same moved 4 pixels sideways. Show 32 calm frames. Then show 5 of gust and 35 of calm, 100 times over.
- Right answer: in the end they're all background, by rule 6 in NOTES.md. Every frame has the same total brightness, and a frond passes each spot in 1 frame in 8, where the rule asks for more than 1 in 17. README.md too says that "in steady light, ferns are learned however much of the view they cover".
- What it did: it kept 1,900 of the last 2,000 frames, and reported two lighting changes for every gust.
- The project's own thicket does it too (bench/card.stet at 640 × 360 by day, with `fern_reach: 100.0`, `fern_contrast: 25.0`, no visitors and a default camera). Holding its first frame for 35 frames and then showing 5 of the others, 100 times over, keeps 1,787 of the last 2,000. With no lulls, it keeps none of them.

**2. A frond that passes just often enough may never be learned.** This one is minor.
- Input: with `still_frames: 64`, show 32 frames of flat 100. Then show one with (20, 20, 10, 10) at 160 and 3 of flat 100, 2,000 times over.
- Right answer: it becomes background, since 1 frame in 4 is more than the 1 in 5 of rule 6, and NOTES.md says that such a brightness "becomes background in the end".
- What it did: it kept all 2,000 of the frond's frames. With 33 flat frames at the start in place of 32, it kept 128. The figures are the same for 1 frame in 8 with a `still_frames` of 32, and for 1 in 16 with 16.

### For the owner to decide
These follow the written rules, but could hurt a user. README.md doesn't warn of the first three losses.

1. **With `skip_black_frames` off, failed flashes can hide a later kiwi.** Learn 32 frames that are 5, but for (0, 28, 64, 20) at 100. Show 20 of flat 5, and the lit view again. A kiwi at (20, 30, 10, 10) of brightness 10 is then background, with an empty mask. README.md says that each black frame is a lighting change, but where under half of the view is lit, it's a "visitor" and is learned. With the setting on, the kiwi is kept.
2. **Correcting exposure can lose a pale animal on ground that was once blown out.** With `exposure_limit: 200`, learn 32 frames that are 160, but for (0, 32, 64, 16) at 255. Dim those to 96 and 160 for 40 frames. An animal at (20, 34, 10, 10) of brightness 240 is then background, at exposure 60, though it's 80 levels from the ground. README.md says that about 12 are enough at an exposure of 50. The default limit keeps it.
3. **It can also lose an animal that covers only a seventh of the view.** With that limit, learn 32 frames that are 5, but for (20, 16, 24, 18) at 160. That rectangle at 80 is background, at exposure 50. README.md only warns of a skipped frame when an animal "fills a plain view".
4. **One weak flash before the flash dies undoes `skip_black_frames`.** After 32 frames of flat 100, show flat 50 and then 600 of flat 0. All 600 are kept with the setting on, and only 32 with it off. This is the open question in NOTES.md, but low batteries can lead to it at any point on a card.
5. **With that setting on, a small animal is lost if little is lit.** Learn 32 frames that are 5, but for (28, 20, 8, 8) at 100. An animal at (26, 18, 12, 12) of brightness 14 makes the frame black, as the ticket allows.
6. **One animal can hide the next.** After 32 frames of flat 100, a kiwi at (20, 20, 10, 10) of brightness 30 is kept in 16 of 300 frames running, or 64 with `still_frames: 64`. After 200 empty frames, a stoat's first frame there, (22, 22, 6, 6) at 35, is skipped at either setting.
7. **An animal that's seen during learning is lost long afterward.** That kiwi, in frames 11 to 16, is skipped when it comes back after 100 empty frames. With `learning_frames: 7`, one that's only in the first frame is skipped in the eighth.
8. **A stem across a thin animal can lose it.** On flat 100, (10, 20, 31, 1) at 30 is skipped if its middle pixel is hidden, though it has 30 unusual pixels where 16 make a visitor.

### What's called proved
Each sentence has a claim behind it. The list now has headings, and says three things that a user could have missed:
- The rules for visitors need an animal to stand out from the whole card so far, in corrected brightnesses. So they don't cover 1, 2, 3 or the stoat in 6.
- The rule for the median isn't one for the exposure. With exactly 128 points counting, one dark pixel took the exposure from 150 to 100.
- Nothing proves that ferns are ever ignored.

## 2027-01-08, at 8b8a072
A second look, where the review above didn't go. Two more bugs, both of which keep empty frames of faint fronds. No visitor was lost against the written rules, and no valid call panicked.

### What was tried
- Thousands of short cycles of two to four brightnesses at one spot, in a model of one pixel. The figures below are from the real package, called from another project.
- Ferns together with `exposure_limit`, a large animal in the reference, slow changes of light, and the gaps in README.md that the review above left.
- README.md's table of exposure limits, and the 1920 × 1080 rows of the table for lures. The figures are right.
- One card on 1, 2, 3, 7 and 64 cores, eight cameras in tasks at once, and a copied camera. The answers were the same. Peak memory was 14 MB after 5,000 frames of 640 × 360, and after 100,000.
- The smallest and largest Int in each numeric setting, and `typical_values` for all of 20 megapixels, which took 0.5 s. In the caller's project, `stet prove deps` and `stet release` pass.

The camera and the rectangles are as in the review above.

### Bugs
**1. A faint frond is never learned if the sensor has ordinary noise.**
- Input: show 32 frames of flat 100. Then show 7 of flat 100 and one with (20, 20, 10, 10) at 110, 5,000 times over. Add fresh normal noise with a deviation of 2 to every pixel, as the project's own cards do.
- Right answer: it becomes background, by rule 6 in NOTES.md. It passes in 1 frame in 8, where the rule asks for more than 1 in 17.
- What it did: it kept 58, 81 and 112 of the frond's last 200 frames, with three seeds. In a run of 8,000 frames, a frond at 112 kept 184 of the last 1,600. With no noise, or with the frond at 120 or 160, it kept none. A default 640 × 360 camera does it too, with a frond of 100 by 60 pixels at 110.

**2. A faint frond with two shades may never be learned, even with no noise.**
- Input: show 32 frames of flat 100. Then show 10 of flat 100, 3 with (20, 20, 10, 10) at 83 and 3 with it at 90, 5,000 times over.
- Right answer: they all become background. Each shade is in 3 frames of 16, and NOTES.md says that such a brightness "becomes background in the end, unless more than four compete for its slots". Here there are three.
- What it did: of the last 1,600 frames, 600 had the frond, and it kept 190 as visitors. That's as many as after 500 rounds, and unlike the earlier review's bug 2, it was the same for each of eight starting frames. Either shade alone keeps none. After 500 rounds, two of the four values of pixel (20, 20) have a brightness of 100, and a third has 96.

### For the owner to decide
These follow the written rules, or one reading of them, but could hurt a user. README.md doesn't warn of 1, 2 or 4.

1. **`exposure_limit: 200` can keep every frame of ferns that the default ignores.** Take "calm" and "gust" from the first bug of the review above, and show them in turn, one or three at a time. The light is steady, and every frame has the same total. The default keeps none of the last 1,000 of about 2,000 frames, and 200 keeps them all, since it gives "gust" an exposure of 63. Rule 6 excuses this only because it's about corrected frames. It didn't happen in 150 scenes of randomly scattered fronds.
2. **One large animal can leave the exposure stuck at the limit.** With that limit, show 32 frames of flat 100, 3 with (0, 0, 40, 48) at 45, and 1,000 of flat 100. The animal becomes the reference, and its leaving isn't a lighting change, so all 1,000 have an exposure of 200, in light that never changed. Every contrast is halved, and a stoat at (48, 20, 10, 10) of brightness 83 is then skipped, with an empty mask. The default limit keeps it.
3. **Shade that has gone can hide a kiwi for about 250 frames.** Learn 32 frames that are 160, but for (0, 0, 28, 48) at 40. The shade covers under half of the view, so flat 160 after that isn't a lighting change. After 250 of those, a kiwi at (10, 20, 10, 10) of brightness 40 is skipped. After 260, it's kept.
4. **A larger animal is kept for fewer frames.** With `still_frames: 64`, after 32 frames of flat 100, a still animal at (0, 0, 31, 48) of brightness 30 is kept for 64 frames. One pixel wider, it's a lighting change, and is kept for 33. Rule 9 allows that, but README.md's table for burrows says 64 with no exception.
5. **A retry that carries on can hide a kiwi.** Show 3 frames of flat 100 and one of flat 200, to start a retry. Then show 8 whose left half is 40 and right half 160, and 200 with the halves swapped. A kiwi at (10, 20, 10, 10) of brightness 40 is then skipped. Without the first four frames, it's kept. An earlier ticket accepted such retries, but README.md only says that "both lightings are learned".
6. **During learning, an animal can drop out of the mask after one frame.** With `learning_frames: 100`, show flat 100 with (20, 20, 10, 10) at 30, 70 frames of flat 100, and 3 with that rectangle at 200. The last two have empty masks, though 200 was never the pixel's "first value" in time, which is how a reader would take NOTES.md. The frames are still kept.
