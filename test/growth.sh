#!/bin/sh
# The work of `Slopes.new` may grow no faster than n log n. It's counted and not timed, so a busy
# machine can't change the result.
set -e

# Prints the units of work for each of 2^$2 observations.
work() {
  units=$(stet eval checks/growth.stet --cost --for 10m "prepare($1, 1 << $2)" |
    sed -n '/=> ok$/{n;s/^ *cost: \([0-9]*\) units.*/\1/p;}')
  echo $((${units:?the call did not return} >> $2))
}

# Below 2^19 observations, a sketch is short enough for a cheaper kind of sort.
check() {
  small=$(work "$1" 19)
  large=$(work "$1" 22)
  echo "$1: $small units for each observation, and then $large"
  if [ $((19 * large)) -gt $((22 * small)) ]; then
    echo "  That's faster growth than n log n."
    status=1
  fi
}

status=0
for outage in no_outage opening closing; do check ":ticks, :$outage"; done
for market in ticks walk wild noisy daily flat straight nearly_straight huge; do
  check ":$market, :flickering"
done
exit $status
