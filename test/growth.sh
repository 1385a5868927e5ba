#!/bin/sh
# The work of `Slopes.new`, and of fitting and screening, may grow no faster than n log n. It's
# counted and not timed, so a busy machine can't change the result.
set -e

# Prints the units of work for each of 2^$3 observations, when $1 is called with $2.
work() {
  units=$(stet eval checks/growth.stet --cost --for 10m "$1($2, 1 << $3)" |
    sed -n '/=> ok$/{n;s/^ *cost: \([0-9]*\) units.*/\1/p;}')
  echo $((${units:?the call did not return} >> $3))
}

# Compares `small`, at 2^$2 observations, with `large`, at 2^$3.
compare() {
  echo "$1: $small units for each observation, and then $large"
  if [ $(($2 * large)) -gt $(($3 * small)) ]; then
    echo "  That's faster growth than n log n."
    status=1
  fi
}

# Below 2^19 observations, a sketch is short enough for a cheaper kind of sort.
check() {
  small=$(work prepare "$1" 19)
  large=$(work prepare "$1" 22)
  compare "$1" 19 22
}

# The median slope's work is left out, since it jumps with the number of sorts that a search needs.
check_screening() {
  small=$(work screen "$1" 14)
  median=$(work find_median "$1" 14)
  small=$((small - median))
  large=$(work screen "$1" 19)
  median=$(work find_median "$1" 19)
  large=$((large - median))
  compare "screening $1" 14 19
}

status=0
for outage in no_outage opening closing; do check ":ticks, :$outage"; done
for market in ticks walk wild noisy daily flat straight nearly_straight huge; do
  check ":$market, :flickering"
  check_screening ":$market"
done
exit $status
