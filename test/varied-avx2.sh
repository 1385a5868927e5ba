#!/bin/sh
# The same as varied.sh, with the vector code that a processor without AVX-512 runs.
set -e
stet build checks/varied.stet --no-avx512 -o tmp/varied-avx2
tmp/varied-avx2
STET_CORES=1 tmp/varied-avx2
