#!/bin/sh
# Compares the optimized code with the plain version on random jobs that flip channels.
set -e
export STET_CORES=4
stet build fuzz/main.stet -o tmp/fuzz_flips
tmp/fuzz_flips flips 0 5000

# Most laptops run the versions for narrower vectors.
stet build fuzz/main.stet --no-avx512 -o tmp/fuzz_flips
tmp/fuzz_flips flips 5000 5000
