#!/bin/sh
# The limit on time is for one core, so that it's the same on any machine. slow/trends.sh tries more.
set -e
stet build checks/trends.stet -o tmp/trends
STET_CORES=1 tmp/trends 0 80
