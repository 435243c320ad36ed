#!/bin/sh
# Checks every sample of the ten jobs in bench/session.stet, of a trip to floats and back with a
# refusal on the way, and of two trips that flip microphones. It needs 8 GB of memory.
set -e
stet build bench/session.stet -o tmp/session
tmp/session
stet build bench/overs.stet -o tmp/session
tmp/session trip
stet build bench/flips.stet -o tmp/session
tmp/session interleaved 64 28800000 planar float32 same 63,5
tmp/session interleaved 64 28800000 planar int24 same 63,5
