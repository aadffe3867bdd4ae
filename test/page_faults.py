#!/usr/bin/env python3
"""Checks that calls after startup cause no page faults, in an optimized build.

It runs every case that the programs in page_faults/ list.
"""

import ctypes
import os
import subprocess
import sys
import tempfile

PROGRAMS = ["table_memory", "after_startup"]
PR_SET_THP_DISABLE = 41

if sys.platform != "linux":
    with open(os.environ["SKIP_FILE"], "w") as reason:
        reason.write("only Linux's count of page faults is read")
    sys.exit()

with tempfile.TemporaryDirectory() as folder:
    runs = []
    for name in PROGRAMS:
        program = os.path.join(folder, name)
        source = f"page_faults/{name}.stet"
        subprocess.run(["stet", "build", source, "-o", program], check=True)
        cases = subprocess.check_output([program], text=True).split()
        if not cases:
            sys.exit(f"{source} lists no cases")

        # Each case has its own process, so that it can't be given pages that another has used.
        runs += [[program, case, sweeps] for case in cases for sweeps in ("0", "2")]

    # One huge page would hide hundreds of small ones that startup had missed. The programs inherit
    # this setting.
    if ctypes.CDLL(None).prctl(PR_SET_THP_DISABLE, 1, 0, 0, 0) != 0:
        sys.exit("huge pages couldn't be turned off")

    failed = [run[1:] for run in runs if subprocess.run(run).returncode != 0]
    sys.exit(f"these cases failed: {failed}" if failed else 0)
