#!/bin/sh
# Compares the vector code with the plain version, as it's built for a processor without AVX-512.
set -e

stet build bench/kernel.stet --quiet --no-avx512 -o tmp/kernel-narrow
tmp/kernel-narrow
