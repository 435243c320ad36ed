#!/bin/sh
# Converts every 32-bit float to each kind of integer, and every 32-bit integer to each kind of float.
set -e
for flag in "" --no-avx512; do
  stet build fuzz/main.stet $flag -o tmp/words
  tmp/words words
done
