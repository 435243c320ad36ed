# Times jobs for the scripts beside it, with bench/job.stet, which also checks every sample.
import os, re, subprocess

PROGRAM = "tmp/job"


def build():
    subprocess.run(["stet", "build", "bench/job.stet", "-o", PROGRAM], check=True)


# The words are bench/job.stet's arguments.
def seconds(*words, cores=None):
    env = {**os.environ, "STET_CORES": str(cores)} if cores else None
    output = subprocess.check_output([PROGRAM, *map(str, words)], text=True, env=env)
    return float(re.search(r"([\d.]+) s ", output)[1])
