#!/bin/sh
# The work of `Slopes.new` may grow no faster than n log n.
set -e
. checks/markets.sh
. checks/work.sh

# Below 2^19 observations, a sketch is short enough for a cheaper kind of sort.
check() {
  small=$(work prepare "$1" 19)
  large=$(work prepare "$1" 22)
  compare "$1" 19 22
}

for outage in no_outage opening closing; do check ":ticks, :$outage"; done
for market in $markets; do
  check ":$market, :flickering"
done
exit $status
