#!/bin/sh
# Runs the checks on frames of 20 megapixels, which are too large for a build that isn't optimized.
set -e

for name in visitors black_frames large_changes large_forest; do
  stet build tests/$name.stet --quiet -o tmp/$name
  tmp/$name
done
