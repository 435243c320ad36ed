#!/usr/bin/env python3
# Fails if a tiny tile slows a large job down. It compares times, so run it on a quiet machine.
import os, re, subprocess


def seconds(*words):
    output = subprocess.check_output(
        ["tmp/job", *map(str, words)], text=True, env={**os.environ, "STET_CORES": "4"}
    )
    return float(re.search(r"([\d.]+) s ", output)[1])


subprocess.run(["stet", "build", "bench/job.stet", "-o", "tmp/job"], check=True)
tracks = seconds("planar", "int32", 3, 7_689_557, "planar", "int32", 3, 1)
print(f"Reordering three tracks with a tile of 1: {tracks} s")

orchestra = ("interleaved", "int24", 64, 28_800_000, "planar", "int24", "all")
times = {tile: min(seconds(*orchestra, tile) for _ in range(3)) for tile in ["default", 1, 512]}
print(f"The seconds to separate five minutes, for each tile size: {times}")
assert tracks < 1 and max(times[1], times[512]) < 2 * times["default"]
