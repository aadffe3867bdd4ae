#!/usr/bin/env python3
"""Measures README.md's sizing table, prints its rows, and fails if README.md has any others.

Run it from the package's folder. It takes a few minutes.
"""

import os
import subprocess
import sys
import tempfile
from concurrent.futures import ThreadPoolExecutor

SMALLEST_SIZES = [100, 150, 200, 300, 500, 700]
SIZES = [size * scale for scale in (1, 10, 100, 1000) for size in SMALLEST_SIZES] + [1_000_000]
SEEDS = range(20)
LOADS = [33, 40, 45, 50]
INSERTIONS = 5_000_000


def row_for(program, load):
    def measure(run):
        slots, seed = run
        output = subprocess.check_output([program, str(slots), str(load), str(seed)])
        return tuple(map(int, output.split()))

    with ThreadPoolExecutor(os.cpu_count()) as pool:
        queues, refusals = zip(*pool.map(measure, [(n, seed) for n in SIZES for seed in SEEDS]))

    most = max(refusals)
    share = f" ({most / INSERTIONS:.1%})" if most >= INSERTIONS / 1000 else ""
    return f"| {load}% | {max(queues)} | {most:,}{share} |"


with tempfile.TemporaryDirectory() as folder:
    program = os.path.join(folder, "sizing")
    subprocess.run(["stet", "build", "bench/sizing.stet", "-o", program], check=True)
    rows = "\n".join(row_for(program, load) for load in LOADS)

print(rows)
with open("README.md") as readme:
    sys.exit(0 if rows in readme.read() else "README.md has other figures")
