#!/bin/sh
# Other tests run on one core, with small tiles and no vector instructions. This one runs the
# optimized code on a 1 GiB buffer, and fails if a sample is wrong or it takes 24 MiB more than that.
set -e
stet build bench/main.stet -o tmp/large
STET_CORES=4 python3 - <<'PYTHON'
import resource, subprocess, sys

subprocess.run(["tmp/large", "1024"], check=True)
unit = 1 if sys.platform == "darwin" else 1024
extra = resource.getrusage(resource.RUSAGE_CHILDREN).ru_maxrss * unit / 2**20 - 1024
print(f"{extra:.0f} MiB beside the buffer")
assert extra < 24
PYTHON

# Most laptops run the versions for narrower vectors.
stet build bench/main.stet --no-avx512 -o tmp/large
tmp/large 128
