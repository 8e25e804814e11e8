#!/bin/sh
# Pins what still_frames and skip_black_frames do to a 640 by 360 forest card, which README.md
# quotes. The slow camera gave the same counts and checksums.
set -e

stet build bench/season.stet --quiet -o tmp/season-settings
sift() { tmp/season-settings 640 360 1500 "$@"; }

# On this card, 288 frames have a visitor, change the lighting or are for learning. The others that
# are kept have only ferns.
sift --still-frames 16 | grep -x 'Kept 389 of 1500 frames, with checksum e16e927b.'
sift --still-frames 32 | grep -x 'Kept 436 of 1500 frames, with checksum 183adcf2.'
sift --still-frames 64 | grep -x 'Kept 497 of 1500 frames, with checksum eca39ddb.'

# Skipping black frames changes nothing on that card. When 15 of its frames are black, it saves the
# spells of learning that they cause.
sift --skip-black-frames | grep -x 'Kept 389 of 1500 frames, with checksum e16e927b.'
sift --failing-flash | grep -x 'Kept 802 of 1500 frames, with checksum a7b8e11c.'
sift --failing-flash --skip-black-frames |
  grep -x 'Kept 387 of 1500 frames, with checksum ede9d639.'
