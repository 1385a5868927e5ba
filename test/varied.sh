#!/bin/sh
# A script in Stet isn't optimized, and would run the vector code a lane at a time.
set -e
stet build checks/varied.stet -o tmp/varied
tmp/varied
STET_CORES=1 tmp/varied
