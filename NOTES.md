# Notes

## Open questions
- **Is it right to carry on through some changes while learning?** Ferns that haven't been learned yet look like a lighting change that leaves the whole frame as bright as it was. We start again for one, but not for a second during that retry (see README.md). If the second was real, its frame is kept, but fewer than `learning_frames` follow it, and both lightings are learned. The alternative is that a camera in a thicket never skips a frame.
- **Who says whether a frame is daylight or infrared?** We chose the caller, since a camera records it, and a guess from brightness could let a night frame alter the daytime model.
- **Should a change of exposure be corrected for?** We took the spec to say no, and to learn again. A camera that takes only a few frames between large changes of light will then keep most of them.

## Rules that must always hold
1. No frame is thrown away while the model is still learning.
2. After a sudden lighting change, the model learns again, or carries on with a retry, and those frames are kept too.
3. Night frames never alter the daytime model, and day frames never alter the night one.
4. The SIMD masks and stored values are exactly those of the plain integer version.
5. A visitor that stands out from the background and covers a square of `visitor_side` is kept, wherever it is in the picture. Three frames never make it background, unless `learning_frames` is under 8.
6. Ferns that keep waving are learned and then ignored, however much of the view they cover, unless they brighten and darken the whole frame.
7. A frame that's refused changes nothing.
8. A frame with `visitor_side` squared unusual pixels in one group is never thrown away, whatever the group's shape or place.
9. After learning, and barring a lighting change, a visitor that stands out from all that a spot has shown is kept for `still_frames` frames, however still it keeps.

## Other rules
- A lighting change wipes what was learned in that light, even partway through learning, and the next frame starts it again. An animal that fills the view counts as one, and so does a frond that swings across the lens.
- Every pixel is unusual in the first frame of a spell of learning. For the rest of the spell, a pixel's first value counts as background, whatever its weight.
- A visitor is `visitor_side` squared unusual pixels, of any shape, in a patch twice that wide. Patches start at multiples of `visitor_side`, and the reason names the busiest, or on a tie the topmost and then the leftmost.
- If no patch has that many, a group that does is a visitor. A group is all the unusual pixels that are joined by steps left, right, up or down. The reason names the smallest rectangle that holds the largest group, or on a tie the one whose first pixel comes first, row by row. It counts all of that rectangle's unusual pixels.
- Once learning is over, a sighting adds 128 / `still_frames` to a value's weight, in either light. A brightness that a pixel shows more often than README.md allows an animal to come back becomes background in the end, unless more than four compete for its slots. One that's no longer seen stops being background within 256 frames.
- Time is counted in frames of the same light, and never by the clock.
