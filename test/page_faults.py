#!/usr/bin/env python3
"""Checks that calls after startup cause no page faults, in an optimized build."""

import ctypes
import os
import subprocess
import sys
import tempfile

CASES = ["small-values", "large-slots", "large-queue", "least-limits"]
CASES += ["locals-4k", "locals-8k", "locals-20k"]
CASES += ["drawn-small", "drawn-large-values", "drawn-optional-values"]
CASES += ["drawn-large-keys", "drawn-large-both"]
PR_SET_THP_DISABLE = 41

if sys.platform != "linux":
    with open(os.environ["SKIP_FILE"], "w") as reason:
        reason.write("only Linux's count of page faults is read")
    sys.exit()

with tempfile.TemporaryDirectory() as folder:
    program = os.path.join(folder, "page_faults")
    subprocess.run(["stet", "build", "bench/page_faults.stet", "-o", program], check=True)

    # One huge page would hide hundreds of small ones that startup had missed. The program inherits
    # this setting.
    if ctypes.CDLL(None).prctl(PR_SET_THP_DISABLE, 1, 0, 0, 0) != 0:
        sys.exit("huge pages couldn't be turned off")

    # Each case has its own process, so that it can't be given pages that another has used.
    runs = [[program, case, sweeps] for case in CASES for sweeps in ("0", "2")]
    failed = [run[1:] for run in runs if subprocess.run(run).returncode != 0]
    sys.exit(f"these cases failed: {failed}" if failed else 0)
