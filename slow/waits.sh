#!/bin/sh
# Times the built page on many thickets, which takes about four minutes. Run it from the project's
# top after any change to how thickets grow.
set -e
stet build
export SITE=site/tmp/site

echo "The tall Moonlit ridges of 40 walks, which are the hardest to find perches in:"
test/waits.py $(for seed in $(seq 40); do echo "tall:$seed:5 tall:$seed:10"; done)

echo "Every habitat in both shapes, from seeds that are drawn afresh:"
test/waits.py $(for number in $(seq 2 11); do
  for field in tall wide; do echo "$field:$(od -An -N4 -tu4 /dev/urandom | tr -d ' '):$number"; done
done)
