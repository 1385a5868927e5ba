#!/bin/sh
# The same as test/trends.sh, for a thousand more trends. Run it from the project's top.
set -e
stet build checks/trends.stet -o tmp/more-trends
STET_CORES=1 tmp/more-trends 80 1080
