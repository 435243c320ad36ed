#!/bin/sh
# Checks every sample of the ten jobs in bench/session.stet, and of a trip to floats and back with a
# refusal on the way. It needs 8 GB of memory.
set -e
stet build bench/session.stet -o tmp/session
tmp/session
stet build bench/overs.stet -o tmp/session
tmp/session trip
