#!/bin/sh
# The work of fitting and screening may grow no faster than n log n.
set -e
. checks/work.sh
for market in ticks walk wild noisy daily flat straight nearly_straight huge; do
  check_after_slope screen find_median ":$market"
done
exit $status
