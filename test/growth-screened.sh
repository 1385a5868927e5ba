#!/bin/sh
# The work of fitting and screening may grow no faster than n log n.
set -e
. checks/markets.sh
. checks/work.sh
for market in $markets; do
  check_after_slope screen find_median ":$market"
done
exit $status
