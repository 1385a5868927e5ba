#!/bin/sh
# A script in Stet isn't optimized, and would run the vector code a lane at a time.
set -e
stet build checks/patterned.stet -o tmp/patterned
tmp/patterned
