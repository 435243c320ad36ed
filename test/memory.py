#!/usr/bin/env python3
# Runs jobs of about 250 MB and of every shape, from one channel to one frame. It fails if a sample
# is wrong, or if a job takes more memory beside its buffer than a recording of that size should.
import os, subprocess, sys

MIB = 2**20
WIDTHS = {"int16": 2, "int24": 3, "int32": 4, "float32": 4, "float64": 8}
LAYOUTS = ["interleaved", "planar"]

# Channels and frames. The middle ones are on both sides of the point where a job turns sideways.
SHAPES = [
    (1, 64_000_001), (2, 32_000_001), (1021, 62_683), (8192, 7811), (8193, 7811), (8209, 8219),
    (65_535, 977), (1_000_000, 130), (3_400_000, 18), (20_000_000, 3), (64_000_000, 1),
]

# Planning a job takes memory for each channel that the caller lists.
FOR_ANY_JOB = 32 * MIB
FOR_EACH_LISTED = 64


def check(layout, sample, channels, frames, new_layout, new_sample, kept, tile="default"):
    words = (layout, sample, channels, frames, new_layout, new_sample, kept, tile)
    job = [str(word) for word in words]
    child = subprocess.Popen(
        ["tmp/job", *job], stdout=subprocess.DEVNULL, env={**os.environ, "STET_CORES": "4"}
    )
    _, status, usage = os.wait4(child.pid, 0)
    assert status == 0, f"{job} failed"

    (listed, new_channels) = (0, channels) if kept == "all" else (kept, kept)
    buffer = frames * max(channels * WIDTHS[sample], new_channels * WIDTHS[new_sample])
    extra = usage.ru_maxrss * (1 if sys.platform == "darwin" else 1024) - buffer
    assert extra < FOR_ANY_JOB + FOR_EACH_LISTED * listed, f"{job} took {extra // MIB} MiB"


def check_every_job(channels, frames, tile="default"):
    for layout in LAYOUTS:
        for new_layout in LAYOUTS:
            jobs = [("int16", "int16", "all"), ("int32", "int24", "all")]
            jobs.append(("float32", "float64", min(channels, 2)))
            if 2 < channels <= 1_000_000:
                jobs.append(("int24", "int32", channels - 1))

            for sample, new_sample, kept in jobs:
                check(layout, sample, channels, frames, new_layout, new_sample, kept, tile)


subprocess.run(["stet", "build", "bench/job.stet", "-o", "tmp/job"], check=True)
for channels, frames in SHAPES:
    check_every_job(channels, frames)

# A tile size is a limit, so a generous one mustn't get the recording copied. These shapes have too
# few channels, or frames, to gain from a large tile.
for channels, frames in [(2, 32_000_001), (64, 1_300_000), (500_000, 130)]:
    check_every_job(channels, frames, tile=2**40)

# The channels that are dropped cost nothing, even when the kept ones are spread among them.
for layout in LAYOUTS:
    check(layout, "int16", 500_000_000, 1, "interleaved", "int16", 15_000)
