#!/bin/sh
# The same limit for each observation has to do at both sizes, so nothing grows with the pairs.
set -e
. checks/markets.sh
stet build checks/memory.stet -o tmp/memory
for market in $markets; do
  for count in 100000 2000000; do tmp/memory $market $count; done
done
