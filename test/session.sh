#!/bin/sh
# Checks every sample of the ten jobs in bench/session.stet. It needs 7 GB of memory.
set -e
stet build bench/session.stet -o tmp/session
tmp/session
