#!/bin/sh
# Compares the optimized code with the plain version on random jobs that flip channels.
. test/fuzzer.sh

check() { "$1" flips $(($2 * 5000)) 5000; }

check_both_builds tmp/fuzz_flips
