#!/usr/bin/env python3
# Fails if taking five minutes of an orchestra to 32-bit floats, or back, takes over three times as
# long as it does with 32-bit integers. It compares times, so run it on a quiet machine.
import itertools, re, subprocess

LAYOUTS = ["interleaved", "planar"]


def seconds(layout, sample, new_layout, new_sample, kept):
    words = (layout, sample, 64, 28_800_000, new_layout, new_sample, kept, "default")
    output = subprocess.check_output(["tmp/job", *map(str, words)], text=True)
    return float(re.search(r"([\d.]+) s ", output)[1])


subprocess.run(["stet", "build", "bench/job.stet", "-o", "tmp/job"], check=True)
for layout, new_layout, kept in itertools.product(LAYOUTS, LAYOUTS, ["all", 60]):
    there = [seconds(layout, "int24", new_layout, kind, kept) for kind in ["int32", "float32"]]
    back = [seconds(layout, kind, new_layout, "int24", kept) for kind in ["int32", "float32"]]
    print(f"{layout} to {new_layout}, keeping {kept}: {there} s from 24 bits, and {back} s to them")
    assert there[1] <= 3 * there[0] and back[1] <= 3 * back[0]
