"""Runs the built program, whose path is in $PROGRAM."""

import json
import os
import subprocess
import time


def report_text(academy):
    return subprocess.check_output([os.environ["PROGRAM"]], input=json.dumps(academy), text=True)


def seconds_for(academy):
    started = time.monotonic()
    report_text(academy)
    return time.monotonic() - started
