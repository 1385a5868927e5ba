#!/bin/sh
# The same limit for each observation has to do at both sizes, so nothing grows with the pairs.
set -e
. checks/markets.sh
stet build checks/screened.stet -o tmp/screened
for market in $markets; do
  for count in 100001 1000000; do tmp/screened $market $count; done
done
