#!/bin/sh
# Pins the answers for two 1920 by 1080 cards, at both vector widths. A checksum covers every reason
# and kept mask, and some of the stored values. The slow camera gave the same ones.
set -e

for flag in '' --no-avx512; do
  stet build bench/season.stet --quiet $flag -o tmp/season-widths
  tmp/season-widths 1920 1080 500 |
    grep -x 'Kept 190 of 500 frames, with checksum 99d25914.'
  tmp/season-widths 1920 1080 500 --place bursts --exposure-limit 200 |
    grep -x 'Kept 112 of 500 frames, with checksum 7020d4c7.'
done
