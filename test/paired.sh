#!/bin/sh
# The same limit for each observation has to do at both sizes, so nothing grows with the pairs.
set -e
. checks/markets.sh
stet build checks/paired.stet -o tmp/paired
for market in $markets; do
  for count in 100000 1000000; do tmp/paired $market $count; done
done
