#!/bin/sh
# The same limit for each observation has to do at both sizes, so nothing grows with the pairs.
set -e
stet build checks/paired.stet -o tmp/paired
for market in ticks walk wild noisy daily flat straight nearly_straight huge; do
  for count in 100000 1000000; do tmp/paired $market $count; done
done
