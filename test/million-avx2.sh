#!/bin/sh
# The same as million.sh, on one core and without AVX-512.
set -e
stet build checks/million.stet --no-avx512 -o tmp/million-avx2
STET_CORES=1 tmp/million-avx2
