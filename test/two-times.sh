#!/bin/sh
# A script in Stet isn't optimized, and would run the vector code a lane at a time.
set -e
stet build checks/two_times.stet -o tmp/two-times
tmp/two-times
