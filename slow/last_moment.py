#!/usr/bin/env python3
"""Has robots stall before a stop, and wake just under a minute after it. This takes 90 s.

    PROGRAM=tmp/main PORT=7400 slow/last_moment.py
"""
import os
import sys
import tempfile
from concurrent.futures import ThreadPoolExecutor

sys.path.append(os.path.join(os.path.dirname(os.path.abspath(__file__)), "..", "test"))
from run import running_relay, write_resumable_chart
from stalled import each_way_of_speaking

os.environ["PROGRAM"] = os.path.abspath(os.environ["PROGRAM"])
with tempfile.TemporaryDirectory() as folder:
    os.chdir(folder)
    write_resumable_chart("resumable.chart")
    with running_relay("resumable.chart"), ThreadPoolExecutor(100) as pool:
        for check in each_way_of_speaking(pool, stall=58, stall_before=20):
            check.result()
