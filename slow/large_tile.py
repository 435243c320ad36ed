#!/usr/bin/env python3
# Fails unless a large tile speeds up a job on thousands of channels, both when it fits in the limit
# on memory and when it has to be shortened. It compares times, so run it on a quiet machine.
from timing import build, seconds

JOB = ("interleaved", "int16", 8192, 65_537, "planar", "int16", 8192)

build()
tiles = ["default", 2**22, 2**40]
best = {tile: min(seconds(*JOB, tile, cores=4) for _ in range(5)) for tile in tiles}
print(f"The seconds for each tile size: {best}")
assert max(best[2**22], best[2**40]) < 0.8 * best["default"]
