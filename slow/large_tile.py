#!/usr/bin/env python3
# Fails unless a large tile speeds up a job on thousands of channels, both when it fits in the limit
# on memory and when it has to be shortened. It compares times, so run it on a quiet machine.
import os, re, subprocess


def seconds(tile):
    words = ("interleaved", "int16", 8192, 65_537, "planar", "int16", 8192, tile)
    output = subprocess.check_output(
        ["tmp/job", *map(str, words)], text=True, env={**os.environ, "STET_CORES": "4"}
    )
    return float(re.search(r"([\d.]+) s ", output)[1])


subprocess.run(["stet", "build", "bench/job.stet", "-o", "tmp/job"], check=True)
best = {tile: min(seconds(tile) for _ in range(5)) for tile in ["default", 2**22, 2**40]}
print(f"The seconds for each tile size: {best}")
assert max(best[2**22], best[2**40]) < 0.8 * best["default"]
