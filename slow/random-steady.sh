#!/bin/sh
# The same as test/random-steady.sh, for a thousand more trends. Run it from the project's top.
set -e
stet build checks/random_steady.stet -o tmp/more-random-steady
STET_CORES=1 tmp/more-random-steady 80 1080
