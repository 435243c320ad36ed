#!/usr/bin/env python3
# Changes layouts with tiles of many sizes. It fails if a sample is wrong, or if a job takes more
# memory beside its buffer than README.md says to leave for it. It needs 6 GB of memory.
import random, sys
from jobs import LAYOUTS, MIB, WIDTHS, Job, build, memory_limit, peak_memory

KINDS = [["int16", "int24", "int32"], ["float32", "float64"]]

program = build("tmp/tile_job")
failures = []


def check(job, limit=None):
    limit = limit or memory_limit(job.buffer_size(), job.listed())
    extra = job.memory_beside_buffer(program)
    if extra >= limit:
        failures.append(f"{job} took {extra / MIB:.1f} MiB of {limit / MIB:.1f}")


# Thousands of channels would use all of a large tile.
check(Job("interleaved", "int16", 8192, 16_385, "planar", "int16", 8192, 16 * MIB))
check(Job("planar", "int16", 8192, 16_385, "interleaved", "int16", 8192, 16 * MIB))
check(Job("planar", "int24", 4096, 20_001, "interleaved", "int32", 4095, 2**40))
check(Job("interleaved", "int16", 65_536, 4097, "planar", "int16", 65_536, 2**40))
check(Job("interleaved", "int16", 8192, 65_537, "planar", "int16", 8192, 4 * MIB))
check(Job("planar", "int16", 11_916, 21_556, "interleaved", "int32", 11_915, 2**40))

# Five minutes of an orchestra have no use for one, or for a tiny one.
for tile in ["default", 2**40, 1, 512]:
    check(Job("interleaved", "int24", 64, 28_800_000, "planar", "int24", 64, tile), limit=5 * MIB)

# No tile near the default's length divides these frames well, so many blocks would be held.
check(Job("interleaved", "float64", 8184, 770, "planar", "float64", "all"))
check(Job("interleaved", "float32", 8184, 3074, "planar", "float64", "all"))
check(Job("planar", "float64", 7200, 4034, "interleaved", "float32", "all"))

# A tile of 7 frames, just under the default, would set aside nearly all of these.
check(Job("interleaved", "float64", 8184, 673, "planar", "float64", 8184, 500_000))
check(Job("planar", "float64", 8184, 673, "interleaved", "float64", 8184, 500_000))

# A sample can grow or shrink fourfold. The last three came closest to the limit in a search.
check(Job("interleaved", "int16", 8192, 16_385, "planar", "float64", "all", 2**40))
check(Job("interleaved", "float64", 7992, 2681, "planar", "int16", "all"))
check(Job("planar", "float64", 7992, 587, "interleaved", "int16", "all"))
check(Job("planar", "int16", 6960, 2015, "interleaved", "float64", "all"))

# Looking for overs takes no memory for each dropped channel, or for each over.
for layout in LAYOUTS:
    check(Job(layout, "float32", 50_000_000, 1, "interleaved", "int16", 1000))

size = 50_000_000 * WIDTHS["float32"]
assert peak_memory(build("tmp/overs", "bench/overs.stet"), "clip") - size < memory_limit(size)

# These have 16 to 512 MiB, and hundreds to thousands of channels or of frames.
rng = random.Random(14)
for mixes_kinds in [False] * 100 + [True] * 50:
    kinds, new_kinds = rng.sample(KINDS, 2) if mixes_kinds else [rng.choice(KINDS)] * 2
    sample, new_sample = rng.choice(kinds), rng.choice(new_kinds)
    samples = int(2 ** rng.uniform(24, 29)) // max(WIDTHS[sample], WIDTHS[new_sample])
    channels = int(2 ** rng.uniform(8, 16))
    layout, new_layout = rng.sample(LAYOUTS, 2)
    kept = rng.choice(["all", channels, channels - 1, rng.randint(1, channels)])
    tile = rng.choice(["default", int(2 ** rng.uniform(20, 26)), 2**40])
    check(Job(layout, sample, channels, samples // channels, new_layout, new_sample, kept, tile))

# Tiles under the default, in jobs of every kind. A third have nearly 8 MiB of room, which is the
# most that uses such a tile, and the rest have up to 128 MiB.
for room in [8 * MIB] * 30 + [int(2 ** rng.uniform(23, 27)) for _ in range(60)]:
    sample, new_sample = rng.choices(list(WIDTHS), k=2)
    samples = room // max(WIDTHS[sample], WIDTHS[new_sample])
    channels = int(2 ** rng.choice([rng.uniform(0, 20), rng.uniform(12, 13)]))
    layout, new_layout = rng.sample(LAYOUTS, 2) if rng.random() < 0.75 else [rng.choice(LAYOUTS)] * 2
    kept = rng.choice(["all", channels, rng.randint(1, channels)])
    tile = rng.choice([1, int(2 ** rng.uniform(0, 19)), rng.randrange(2**18, 2**19)])
    check(Job(layout, sample, channels, samples // channels, new_layout, new_sample, kept, tile))

if failures:
    sys.exit("\n".join(failures))
