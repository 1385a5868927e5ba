#!/bin/sh
# A script in Stet isn't optimized, so its times would say little.
set -e
stet build checks/crafted.stet -o tmp/crafted
tmp/crafted
