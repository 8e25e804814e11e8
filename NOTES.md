# Notes

## Open questions
- **How long may a visitor keep still?** Brightness alone can't tell a resting animal from a fallen branch, so anything that stays has to become background in the end. We chose 16 frames, which is longer than a camera's usual burst.
- **Who says whether a frame is daylight or infrared?** We chose the caller, since a camera records it, and a guess from brightness could let a night frame alter the daytime model.

## Rules that must always hold
1. No frame is thrown away while the model is still learning.
2. After a sudden lighting change, the model learns again, and those frames are kept too.
3. Night frames never alter the daytime model, and day frames never alter the night one.
4. The SIMD masks and stored values are exactly those of the plain integer version.
5. A visitor that stands out from the background is kept, wherever it is in the picture.
6. Ferns that keep waving are ignored once they've been learned.
7. A frame that's refused changes nothing.
