# Notes

## Open questions
None.

## Rules that must always hold
1. No frame is thrown away while the model is still learning.
2. After a sudden lighting change, the model learns again, or carries on with a retry, and those frames are kept too.
3. Night frames never alter the daytime model, and day frames never alter the night one.
4. The SIMD masks and stored values are exactly those of the plain integer version.
5. A visitor that stands out from the background and covers a square of `visitor_side` is kept, wherever it is in the picture. Three frames never make it background, unless `learning_frames` is under 8.
6. Ferns that keep waving are learned and then ignored, however much of the view they cover, unless they brighten and darken the whole frame. A frond has to pass a spot often enough for `still_frames`, which is in more than 1 frame in 17, 9 or 5.
7. A frame that's refused changes nothing.
8. A frame with `visitor_side` squared unusual pixels in one group is never thrown away, whatever the group's shape or place.
9. After learning, and barring a lighting change, a visitor that stands out from all that a spot has shown is kept for `still_frames` frames, however still it keeps.

## Other rules
- A lighting change wipes what was learned in that light, even partway through learning, and the next frame starts it again. An animal that fills the view counts as one, and so does a frond that swings across the lens.
- Every pixel is unusual in the first frame of a spell of learning. For the rest of the spell, a pixel's first value counts as background, whatever its weight.
- A visitor is `visitor_side` squared unusual pixels, of any shape, in a patch twice that wide. Patches start at multiples of `visitor_side`, and the reason names the busiest, or on a tie the topmost and then the leftmost.
- If no patch has that many, a group that does is a visitor. A group is all the unusual pixels that are joined by steps left, right, up or down. The reason names the smallest rectangle that holds the largest group, or on a tie the one whose first pixel comes first, row by row. It counts all of that rectangle's unusual pixels.
- Once learning is over, a sighting adds 128 / `still_frames` to a value's weight, in either light. A brightness that a pixel shows as often as rule 6 says becomes background in the end, unless more than four compete for its slots. One that's no longer seen stops being background within 256 frames.
- Time is counted in frames of the same light, and never by the clock.
