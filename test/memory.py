#!/usr/bin/env python3
# Runs jobs of about 250 MB and of every shape, from one channel to one frame. It fails if a sample
# is wrong, or if a job takes more memory beside its buffer than a recording of that size should.
from jobs import LAYOUTS, MIB, Job, build

# Channels and frames. The middle ones are on both sides of the point where a job turns sideways.
SHAPES = [
    (1, 64_000_001), (2, 32_000_001), (1021, 62_683), (8192, 7811), (8193, 7811), (8209, 8219),
    (65_535, 977), (1_000_000, 130), (3_400_000, 18), (20_000_000, 3), (64_000_000, 1),
]

# Planning a job takes memory for each channel that the caller lists.
FOR_ANY_JOB = 32 * MIB
FOR_EACH_LISTED = 64


def check(*words):
    job = Job(*words)
    extra = job.memory_beside_buffer(program)
    assert extra < FOR_ANY_JOB + FOR_EACH_LISTED * job.listed(), f"{job} took {extra // MIB} MiB"


def check_every_job(channels, frames, tile="default"):
    for layout in LAYOUTS:
        for new_layout in LAYOUTS:
            jobs = [("int16", "int16", "all"), ("int32", "int24", "all")]
            jobs.append(("float32", "float64", min(channels, 2)))
            if 2 < channels <= 1_000_000:
                jobs.append(("int24", "int32", channels - 1))

            for sample, new_sample, kept in jobs:
                check(layout, sample, channels, frames, new_layout, new_sample, kept, tile)


program = build("tmp/job")
for channels, frames in SHAPES:
    check_every_job(channels, frames)

# A tile size is a limit, so a generous one mustn't get the recording copied. These shapes have too
# few channels, or frames, to gain from a large tile.
for channels, frames in [(2, 32_000_001), (64, 1_300_000), (500_000, 130)]:
    check_every_job(channels, frames, tile=2**40)

# The channels that are dropped cost nothing, even when the kept ones are spread among them.
for layout in LAYOUTS:
    check(layout, "int16", 500_000_000, 1, "interleaved", "int16", 15_000)
