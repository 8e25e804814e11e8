#!/bin/sh
# Compares the vector code with the plain version, in the widest vectors that the processor has. The
# other tests run that code a lane at a time, but this runs the real instructions.
set -e

stet build bench/kernel.stet --quiet -o tmp/kernel
tmp/kernel
