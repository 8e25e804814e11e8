#!/bin/sh
# Runs the checks whose frames are too large for a build that isn't optimized.
set -e

for name in visitors black_frames large_changes large_frames; do
  stet build tests/$name.stet --quiet -o tmp/$name
  tmp/$name
done
