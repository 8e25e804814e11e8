# Reviews

## 2027-01-08, at 2b86e4f
Two bugs, both of which keep empty frames. There was no panic, and no wrong mask or stored value.

### What was tried
- README.md's example, from another project by `stet add`, with a file cut short among the frames. Sizes at and past their limits.
- 274,400 random frames against the slow camera, with all six settings mixed, in optimized builds at both vector widths. They included black and nearly black frames, heavy noise, and sizes from 1 × 1 to 1 × 65,537 and 1025 × 513. All agreed.
- Checkerboards, one winding group and pure noise, at 20 and 64 megapixels. No frame took over 0.1 s. At 1 × 20,000,000 one took 1.7 s.
- The edges of the rules for ferns, and the gaps that README.md and NOTES.md name.

Unless it says otherwise, the camera below is 64 by 48, with a `visitor_side` of 4 and the other defaults, and frames are infrared. Rectangles are (x, y, width, height).

### Bugs
**1. Ferns that fill the view are never learned if the wind comes in gusts.**
- Input: "calm" is upright stripes 4 pixels wide, of 100 and 160 in turn, and "gust" is the same moved 4 pixels sideways. Show 32 calm frames. Then show 5 of gust and 35 of calm, 100 times over.
- Right answer: in the end they're all background, by rule 6 in NOTES.md. Every frame has the same total brightness, and a frond passes each spot in 1 frame in 8, where the rule asks for more than 1 in 17. README.md too says that "in steady light, ferns are learned however much of the view they cover".
- What it did: it kept 1,900 of the last 2,000 frames, and reported two lighting changes for every gust.
- The project's own thicket does it too (bench/card.stet at 640 × 360 by day, with `fern_reach: 100.0`, `fern_contrast: 25.0`, no visitors and a default camera). Holding its first frame for 35 frames and then showing 5 of the others, 100 times over, keeps 1,787 of the last 2,000. With no lulls, it keeps none of them.

**2. A frond that passes just often enough may never be learned.** This one is minor.
- Input: with `still_frames: 64`, show 32 frames of flat 100. Then show one with (20, 20, 10, 10) at 160 and 3 of flat 100, 2,000 times over.
- Right answer: it becomes background, since 1 frame in 4 is more than the 1 in 5 of rule 6, and NOTES.md says that such a brightness "becomes background in the end".
- What it did: it kept all 2,000 of the frond's frames. With 33 flat frames at the start in place of 32, it kept 128. The figures are the same for 1 frame in 8 with a `still_frames` of 32, and for 1 in 16 with 16.

### For the owner to decide
These follow the written rules, but could hurt a user. README.md doesn't warn of the first three losses.

1. **With `skip_black_frames` off, failed flashes can hide a later kiwi.** Learn 32 frames that are 5, but for (0, 28, 64, 20) at 100. Show 20 of flat 5, and the lit view again. A kiwi at (20, 30, 10, 10) of brightness 10 is then background, with an empty mask. README.md says that each black frame is a lighting change, but where under half of the view is lit, it's a "visitor" and is learned. With the setting on, the kiwi is kept.
2. **Correcting exposure can lose a pale animal on ground that was once blown out.** With `exposure_limit: 200`, learn 32 frames that are 160, but for (0, 32, 64, 16) at 255. Dim those to 96 and 160 for 40 frames. An animal at (20, 34, 10, 10) of brightness 240 is then background, at exposure 60, though it's 80 levels from the ground. README.md says that about 12 are enough at an exposure of 50. The default limit keeps it.
3. **It can also lose an animal that covers only a seventh of the view.** With that limit, learn 32 frames that are 5, but for (20, 16, 24, 18) at 160. That rectangle at 80 is background, at exposure 50. README.md only warns of a skipped frame when an animal "fills a plain view".
4. **One weak flash before the flash dies undoes `skip_black_frames`.** After 32 frames of flat 100, show flat 50 and then 600 of flat 0. All 600 are kept with the setting on, and only 32 with it off. This is the open question in NOTES.md, but low batteries can lead to it at any point on a card.
5. **With that setting on, a small animal is lost if little is lit.** Learn 32 frames that are 5, but for (28, 20, 8, 8) at 100. An animal at (26, 18, 12, 12) of brightness 14 makes the frame black, as the ticket allows.
6. **One animal can hide the next.** After 32 frames of flat 100, a kiwi at (20, 20, 10, 10) of brightness 30 is kept in 16 of 300 frames running, or 64 with `still_frames: 64`. After 200 empty frames, a stoat's first frame there, (22, 22, 6, 6) at 35, is skipped at either setting.
7. **An animal that's seen during learning is lost long afterward.** That kiwi, in frames 11 to 16, is skipped when it comes back after 100 empty frames. With `learning_frames: 7`, one that's only in the first frame is skipped in the eighth.
8. **A stem across a thin animal can lose it.** On flat 100, (10, 20, 31, 1) at 30 is skipped if its middle pixel is hidden, though it has 30 unusual pixels where 16 make a visitor.

### What's called proved
Each sentence has a claim behind it. The list now has headings, and says three things that a user could have missed:
- The rules for visitors need an animal to stand out from the whole card so far, in corrected brightnesses. So they don't cover 1, 2, 3 or the stoat in 6.
- The rule for the median isn't one for the exposure. With exactly 128 points counting, one dark pixel took the exposure from 150 to 100.
- Nothing proves that ferns are ever ignored.
