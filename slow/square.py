#!/usr/bin/env python3
# Fails if a square recording takes much longer to convert than a longer one of the same size, which
# is 4 GiB. It compares times, so run it on a quiet machine.
from timing import build, seconds


def convert(layout, new_layout, channels, frames):
    return seconds(layout, "int16", channels, frames, new_layout, "int16", "all", "default")


build()
for layouts in [("interleaved", "planar"), ("planar", "interleaved")]:
    (long, square) = (convert(*layouts, 8192, 262_147), convert(*layouts, 46_341, 46_343))
    print(f"{layouts[0]} to {layouts[1]}: {long} s for 8,192 channels, and {square} s for 46,341")
    assert square < 4 * long
