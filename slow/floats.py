#!/usr/bin/env python3
# Fails if taking five minutes of an orchestra to 32-bit floats, or back, takes over three times as
# long as it does with 32-bit integers. It compares times, so run it on a quiet machine.
import itertools
from timing import build, seconds

LAYOUTS = ["interleaved", "planar"]


def five_minutes(layout, sample, new_layout, new_sample, kept):
    return seconds(layout, sample, 64, 28_800_000, new_layout, new_sample, kept, "default")


build()
for layout, new_layout, kept in itertools.product(LAYOUTS, LAYOUTS, ["all", 60]):
    there = [five_minutes(layout, "int24", new_layout, kind, kept) for kind in ["int32", "float32"]]
    back = [five_minutes(layout, kind, new_layout, "int24", kept) for kind in ["int32", "float32"]]
    print(f"{layout} to {new_layout}, keeping {kept}: {there} s from 24 bits, and {back} s to them")
    assert there[1] <= 3 * there[0] and back[1] <= 3 * back[0]
