#!/bin/sh
# The other tests run vector code a lane at a time. This runs the processor's real instructions, at
# both vector widths, and then 20-megapixel frames.
set -e

stet build bench/kernel.stet --quiet -o tmp/kernel
tmp/kernel
stet build bench/kernel.stet --quiet --no-avx512 -o tmp/kernel-narrow
tmp/kernel-narrow

# Only the 32 learning frames and the one with the kiwi should be kept.
stet build bench/camera.stet --quiet -o tmp/camera
tmp/camera 5472 3648 100 | grep '^Kept 33 of 100 frames'

# The checksum covers every reason and kept mask. The slow camera gave the same ones.
for flag in '' --no-avx512; do
  stet build bench/season.stet --quiet $flag -o tmp/season
  tmp/season 1920 1080 500 | grep -x 'Kept 190 of 500 frames, with checksum 99d25914.'
  tmp/season 1920 1080 500 --place bursts --exposure-limit 200 | grep -x 'Kept 112 of 500 frames, with checksum 7020d4c7.'
done

# On this card, 288 frames have a visitor, change the lighting or are for learning. The others that
# are kept have only ferns. The slow camera agreed with these too.
tmp/season 640 360 1500 --still-frames 16 | grep -x 'Kept 389 of 1500 frames, with checksum e16e927b.'
tmp/season 640 360 1500 --still-frames 32 | grep -x 'Kept 436 of 1500 frames, with checksum 183adcf2.'
tmp/season 640 360 1500 --still-frames 64 | grep -x 'Kept 497 of 1500 frames, with checksum eca39ddb.'

# Skipping black frames changes nothing on that card. When 15 of its frames are black, it saves the
# spells of learning that they cause. The slow camera agreed with these too.
tmp/season 640 360 1500 --skip-black-frames | grep -x 'Kept 389 of 1500 frames, with checksum e16e927b.'
tmp/season 640 360 1500 --failing-flash | grep -x 'Kept 802 of 1500 frames, with checksum a7b8e11c.'
tmp/season 640 360 1500 --failing-flash --skip-black-frames | grep -x 'Kept 387 of 1500 frames, with checksum ede9d639.'
