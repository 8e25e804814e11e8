#!/bin/sh
# Compares an optimized camera with the slow one, on frames that have several bands.
set -e

stet build tests/large_frames.stet --quiet -o tmp/large_frames
tmp/large_frames
