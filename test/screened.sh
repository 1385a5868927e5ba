#!/bin/sh
# The same limit for each observation has to do at both sizes, so nothing grows with the pairs.
set -e
stet build checks/screened.stet -o tmp/screened
for market in ticks walk wild noisy daily flat straight nearly_straight huge; do
  for count in 100001 1000000; do tmp/screened $market $count; done
done
