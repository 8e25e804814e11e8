# Notes

## Open questions
- Should a gust be spared when correction makes it look like a change of light? With `exposure_limit: 200`, a gust that swaps stripes of 100 and 160 gets an exposure of 63, so the corrected frame is brighter as a whole. Rule 10 then has it wipe the background every time, and for now it does.

## Rules that must always hold
They hold at every `exposure_limit`, of the corrected brightnesses. A black frame isn't a lighting change and has no unusual pixels, and an animal that makes a frame black doesn't count as a visitor.

1. No frame is thrown away while the model is still learning.
2. After a sudden lighting change, the model learns again, or carries on with a retry, and those frames are kept too.
3. Night frames never alter the daytime model or its reference, and day frames never alter the night ones.
4. The SIMD masks and stored values are exactly those of the plain integer version.
5. A visitor that stands out from the background and covers a square of `visitor_side` is kept, wherever it is in the picture. Three frames never make it background, unless `learning_frames` is under 8.
6. Ferns that keep waving are learned and then ignored, however much of the view they cover, unless they brighten and darken the whole frame. That includes ferns that only move in gusts. A frond has to keep passing a spot often enough for `still_frames`, which is in more than 1 frame in 16, 8 or 4.
7. A frame that's refused changes nothing.
8. A frame with `visitor_side` squared unusual pixels in one group is never thrown away, whatever the group's shape or place.
9. After learning, and barring a lighting change, a visitor that stands out from all that a spot has shown is kept for `still_frames` frames, however still it keeps.
10. Every reason, mask and stored value is exactly what a camera that corrects nothing would give for the corrected frames, except for the wipe that rule 14 needs. The default `exposure_limit`, 100, corrects nothing.
11. A visitor that covers fewer than half of the points that count can't pull the median outside the range of the other points' ratios, however dark or bright it is.
12. With `skip_black_frames` off, which is the default, no frame counts as black, however dark it is.
13. With it on, the frames that aren't black get exactly the verdicts, and leave exactly the stored values, that they would if the black ones had never been on the card.
14. No light's exposure is above 150 or below 67 for more than 64 frames running.

## Other rules
- A lighting change starts another spell of learning in that light, even partway through one. Unless it's a gust, it also wipes what was learned. An animal that fills the view counts as one, unless correction makes it look like the background, and so does a frond that swings across the lens.
- Two frames are about as bright if their sums differ by at most 8 for each of the later one's unusual pixels. A lighting change is even if it's about as bright as the frame before.
- A gust is a lighting change that comes at most 256 frames after an even one, with no other between them, and is about as bright as that frame and every one since. It's learned like any other frame.
- Every pixel is unusual in a light's first frame, and in the first after a wipe. For the rest of any spell of learning, a pixel's first value counts as background, whatever its weight.
- A visitor is `visitor_side` squared unusual pixels, of any shape, in a patch twice that wide. Patches start at multiples of `visitor_side`, and the reason names the busiest, or on a tie the topmost and then the leftmost.
- If no patch has that many, a group that does is a visitor. A group is all the unusual pixels that are joined by steps left, right, up or down. The reason names the smallest rectangle that holds the largest group, or on a tie the one whose first pixel comes first, row by row. It counts all of that rectangle's unusual pixels.
- A sighting goes to the nearest of a pixel's values that match it, or on a tie the first. A background value counts as 3 levels nearer than it is, down to 0. The pixel is usual if any background value matches, whichever gets the sighting.
- Once learning is over, a sighting adds 128 / `still_frames` to a value's weight, in either light. A brightness that a pixel shows as often as rule 6 says becomes background in the end, unless more than four compete for its slots, or another value matches it only some of the time and takes too many of its sightings. One that's no longer seen stops being background within 256 frames.
- Time is counted in frames of the same light that aren't black, and never by the clock.
- With `skip_black_frames` on, a frame of the right size is black if every pixel is below 16 before any correction, in either light. It changes nothing, and has an empty mask and an exposure of 100. Once its light has been learned, its reason is `black` and it isn't kept.
- While its light is learning, a black frame is kept, with the reason `learning`, but isn't one of the `learning_frames`. It's never a spell's first frame, a reference, or the frame before.
- There are always 1,024 points, at x = (2i + 1) × width / 64 and y = (2j + 1) × height / 64, rounded down, for each i and j from 0 to 31. In a small frame, several share a pixel.
- A light's reference is what the points showed in its first frame, or in the first since it was last wiped. That's the next frame in that light, and not the one that was reported.
- A point counts if it's from 16 to 254 in both the reference and the frame. Its ratio is 100 × frame / reference, rounded to the nearest whole number, with halves going up.
- A frame's exposure is the median of those ratios, or the lower of the middle two, held between 10,000 / `exposure_limit`, rounded up, and `exposure_limit`. It's 100 if fewer than 128 points count, and for the reference's own frame.
- When a light's exposure has been above 150 or below 67 in 64 frames running, the 64th is a lighting change and wipes the background, even during learning or a retry. Its mask and exposure are as usual, and it never counts as even. Black frames, refused ones and the other light's neither count nor break the run.
- A corrected brightness is 100 × brightness / exposure, rounded as a ratio is, and at most 255. A brightness of 255 stays 255. Frames are corrected during learning too, and the sums that are compared are those of corrected frames.
