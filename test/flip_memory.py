#!/usr/bin/env python3
# Flips channels in recordings of every shape, and back. It fails if a sample is wrong, or if a job
# takes more memory beside its buffer than README.md says to leave for it.
from jobs import LAYOUTS, MIB, WIDTHS, build, memory_limit, peak_memory


def check(channels, frames, new_sample, keep, flip):
    def count(listed):
        return {"same": 0, "all": channels}.get(listed, len(listed.split(",")))

    buffer_size = frames * max(channels * 3, (count(keep) or channels) * WIDTHS[new_sample])
    limit = memory_limit(buffer_size, count(keep) + count(flip))
    for layout in LAYOUTS:
        for new_layout in LAYOUTS:
            words = (layout, channels, frames, new_layout, new_sample, keep, flip)
            extra = peak_memory(program, *words) - buffer_size
            assert extra < limit, f"{words} took {extra // MIB} MiB of {limit // MIB}"


program = build("tmp/flips", "bench/flips.stet")
for new_sample in ["int16", "int24", "float64"]:
    check(1, 20_000_001, new_sample, "same", "0")
    check(1021, 20_001, new_sample, "all", "1020,7")

    # The channels that aren't listed cost nothing.
    check(50_000_000, 1, new_sample, "same", "49999999,3")

# A set of this many channels has just doubled its room.
for keep in ["same", "all", "5,3"]:
    check(2**22 + 1, 1, "int24", keep, "all")
