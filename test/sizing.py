#!/usr/bin/env python3
"""Checks some known runs of bench/sizing.stet, and that README.md's figures are no more hopeful."""

import os
import re
import subprocess
import sys
import tempfile

# The slots and the percentage in use, and then the longest queue and the refusals, with seed 0.
RUNS = [(5000, 40, 11, 0), (5000, 45, 16, 143), (100_000, 50, 16, 70_494)]

with open("README.md") as readme:
    rows = re.findall(r"^\| (\d+)% \| (\d+) \| ([\d,]+)", readme.read(), re.MULTILINE)
figures = {int(load): (int(queue), int(most.replace(",", ""))) for load, queue, most in rows}

problems = []
with tempfile.TemporaryDirectory() as folder:
    program = os.path.join(folder, "sizing")
    subprocess.run(["stet", "build", "bench/sizing.stet", "-o", program], check=True)
    for slots, load, queue, refusals in RUNS:
        output = subprocess.check_output([program, str(slots), str(load), "0"], text=True)
        if output != f"{queue} {refusals}\n":
            problems.append(f"{slots} slots at {load}% gave {output.strip()}")
        if figures[load][0] < queue or figures[load][1] < refusals:
            problems.append(f"README.md is too hopeful for {slots} slots at {load}%")

sys.exit("\n".join(problems) or 0)
