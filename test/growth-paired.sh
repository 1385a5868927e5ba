#!/bin/sh
# The work of finding a slope's pairs may grow no faster than n log n, however many they are.
set -e
. checks/work.sh
for market in ticks daily flat straight huge; do
  check_after_slope find_pairs find_middle ":$market"
done
exit $status
