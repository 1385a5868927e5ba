#!/bin/sh
# The limit on time is for one core, so that it's the same on any machine.
# slow/random-steady.sh tries more.
set -e
stet build checks/random_steady.stet -o tmp/random-steady
STET_CORES=1 tmp/random-steady 0 80
