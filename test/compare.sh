#!/bin/sh
# The other tests run on development builds, which have no vector instructions. This one compares
# the optimized code with plain loops, with AVX-512 and without, and on one core.
set -e
stet build tests/compare.stet -o tmp/compare
tmp/compare
STET_CORES=1 tmp/compare
stet build tests/compare.stet -o tmp/compare --no-avx512
tmp/compare
