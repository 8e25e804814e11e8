# Notes

## Open questions
There are none.

## Rules that must always hold
They hold at every `exposure_limit`, of the corrected brightnesses.

1. No frame is thrown away while its light is learning. A sudden lighting change starts the learning again, unless a retry carries on through it.
2. Night frames never alter the daytime model or its reference, and day frames never alter the night ones.
3. The SIMD masks and stored values are exactly those of the plain integer version.
4. A frame that's refused changes nothing.
5. A frame with `visitor_side` squared unusual pixels in one group is never thrown away, whatever the group's shape or place. So a visitor that stands out from the background and covers a square of `visitor_side` is kept, and three frames never make it background, unless `learning_frames` is under 8.
6. Ferns that keep waving are learned and then ignored, however much of the view they cover and even in gusts, within the limits that README.md gives. Each shade of a frond has to keep passing a spot in more than 1 frame in 16, 8 or 4, for a `still_frames` of 16, 32 or 64. The rule leaves out ferns that brighten and darken the whole frame, or seem to after correction, and gusts that are more than 256 frames apart or have a change of light between them. It also leaves out a spot with more than four shades, a shade that another value matches only some of the time, and a thicket that has only a few `learning_frames`.
7. After learning, and barring a lighting change, a visitor that stands out from all that a spot has shown is kept for `still_frames` frames, however still it keeps.
8. Every reason, mask and stored value is exactly what a camera that corrects nothing would give for the corrected frames, except for the wipe that rule 10 needs.
9. A visitor that covers fewer than half of the points that count can't pull the median outside the range of the other points' ratios, however dark or bright it is.
10. No light's exposure is above 150 or below 67 for more than 64 frames running.
11. A frame is black only if `skip_black_frames` is on, and then exactly when it's the right size and every pixel is below 16 before any correction. It has an empty mask and an exposure of 100, is neither a lighting change nor a visitor, and is kept only while its light is learning, with the reason `learning`. The other frames get exactly the verdicts, and leave exactly the stored values, that they would if it had never been on the card.

## Other rules
README.md says what a lighting change, a gust, a retry and a stuck exposure are. These are the details that it leaves out.

**Pixels**
- Every pixel is unusual in a light's first frame, and in the first after a wipe, and neither is a lighting change.
- For the rest of any spell of learning, whatever value is in a pixel's first slot counts as background, whatever its weight. That starts as the first frame's, but a new brightness takes the first of the lightest slots, and so can replace it.
- A sighting goes to the nearest of a pixel's values that match it, or on a tie the first. A background value counts as 3 levels nearer than it is, down to 0. The pixel is usual if any background value matches, whichever gets the sighting.
- Once learning is over, a sighting adds 128 / `still_frames` to a value's weight, in either light.
- A gust's own frame is learned like any other.

**The patch that a reason names**
- If several patches are the busiest, it's the topmost and then the leftmost.
- If several groups are the largest, it's around the one whose first pixel comes first, row by row.

**Exposure**
- There are always 1,024 points, at x = (2i + 1) × width / 64 and y = (2j + 1) × height / 64, rounded down, for each i and j from 0 to 31. In a small frame, several share a pixel.
- After a wipe, the reference is the next frame in that light, and not the one that was reported.
- A point counts if it's from 16 to 254 in both the reference and the frame. Its ratio is 100 × frame / reference, rounded to the nearest whole number, with halves going up.
- A frame's exposure is the median of those ratios, or the lower of the middle two, held between 10,000 / `exposure_limit`, rounded up, and `exposure_limit`. It's 100 if fewer than 128 points count, and for the reference's own frame.
- A corrected brightness is 100 × brightness / exposure, rounded as a ratio is, and at most 255. A brightness of 255 stays 255. Frames are corrected during learning too, and the sums that are compared are those of corrected frames.
- A stuck exposure wipes the background even during learning or a retry. Its frame's mask and exposure are as usual, and it never counts as even. Black frames, refused ones and the other light's neither count toward its 64 frames nor break the run.
