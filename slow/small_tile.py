#!/usr/bin/env python3
# Fails if a tiny tile slows a large job down. It compares times, so run it on a quiet machine.
from timing import build, seconds

build()
tracks = seconds("planar", "int32", 3, 7_689_557, "planar", "int32", 3, 1, cores=4)
print(f"Reordering three tracks with a tile of 1: {tracks} s")

orchestra = ("interleaved", "int24", 64, 28_800_000, "planar", "int24", "all")
tiles = ["default", 1, 512]
times = {tile: min(seconds(*orchestra, tile, cores=4) for _ in range(3)) for tile in tiles}
print(f"The seconds to separate five minutes, for each tile size: {times}")
assert tracks < 1 and max(times[1], times[512]) < 2 * times["default"]
