#!/bin/sh
# Compares the optimized code with the plain version on random jobs, and on every 32-bit float.
. test/fuzzer.sh

check() {
  "$1" $(($2 * 10000)) 10000
  "$1" floats
}

check_both_builds tmp/fuzz
