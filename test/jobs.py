# Measures jobs for the scripts beside it, with bench/job.stet, which also checks every sample.
import os, subprocess, sys
from typing import NamedTuple

MIB = 2**20
WIDTHS = {"int16": 2, "int24": 3, "int32": 4, "float32": 4, "float64": 8}
LAYOUTS = ["interleaved", "planar"]


# Scripts run side by side, so each needs a path of its own.
def build(program, source="bench/job.stet"):
    subprocess.run(["stet", "build", source, "-o", program], check=True)
    return program


# What README.md says to leave beside the buffer, for a job that lists this many channels.
def memory_limit(buffer_size, listed=0):
    return 32 * MIB + buffer_size // 16 + 64 * listed


class Job(NamedTuple):
    layout: str
    sample: str
    channels: int
    frames: int
    new_layout: str
    new_sample: str
    kept: object  # This is a number of channels to list, or "all" for no list.
    tile: object = "default"

    def listed(self):
        return 0 if self.kept == "all" else self.kept

    def buffer_size(self):
        new_frame_size = (self.listed() or self.channels) * WIDTHS[self.new_sample]
        return self.frames * max(self.channels * WIDTHS[self.sample], new_frame_size)

    def memory_beside_buffer(self, program):
        return peak_memory(program, *self) - self.buffer_size()


def peak_memory(program, *words):
    child = subprocess.Popen(
        [program, *map(str, words)],
        stdout=subprocess.DEVNULL,
        env={**os.environ, "STET_CORES": "4"},
    )
    _, status, usage = os.wait4(child.pid, 0)
    assert status == 0, f"{words} failed"
    return usage.ru_maxrss * (1 if sys.platform == "darwin" else 1024)
