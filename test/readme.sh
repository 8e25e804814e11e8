#!/bin/sh
# Runs README.md's example, and checks that it prints what README.md shows.
set -e

block() { sed -n "/^\`\`\`$1\$/,/^\`\`\`\$/p" README.md | grep -v '^```'; }

mkdir -p tmp
block stet | sed 's|local/trailcam|trailcam|' > tmp/readme.stet
stet run tmp/readme.stet > tmp/readme.txt
block text | diff - tmp/readme.txt
