#!/bin/sh
# The limits on time are for one core, so that they're the same on any machine.
set -e
stet build checks/steady.stet -o tmp/steady
STET_CORES=1 tmp/steady
