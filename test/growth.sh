#!/bin/sh
# The work of `Slopes.new` may grow no faster than n log n. It's counted and not timed, so a busy
# machine can't change the result.
set -e

# Prints the units of work for each of 2^$1 observations.
work() {
  units=$(stet eval checks/growth.stet --cost --for 10m "prepare(1 << $1)" |
    sed -n '/=> ok$/{n;s/^ *cost: \([0-9]*\) units.*/\1/p;}')
  echo $((${units:?the call did not return} >> $1))
}

small=$(work 16)
large=$(work 21)
echo "$small units for each observation, and then $large"
[ $((16 * large)) -le $((21 * small)) ]
