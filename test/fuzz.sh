#!/bin/sh
# Compares the optimized code with the plain version on random jobs, and on every 32-bit float.
set -e
export STET_CORES=4
stet build fuzz/main.stet -o tmp/fuzz
tmp/fuzz 0 10000
tmp/fuzz floats

# Most laptops run the versions for narrower vectors.
stet build fuzz/main.stet --no-avx512 -o tmp/fuzz
tmp/fuzz 10000 10000
tmp/fuzz floats
