#!/usr/bin/env python3
"""Checks that a signal which comes after the last answer doesn't cut the report short."""
import os
import signal
import subprocess
import time

from helpers import ANSWERS_HEADER, LICENSES_HEADER, MANIFEST_HEADER, restore_signals, write

write("manifest", MANIFEST_HEADER, (f"C{number},TEA,IN,1,1.00,yes" for number in range(30_000)))
write("licenses", LICENSES_HEADER, ["L,TEA,IN,30000,9999-12-31"])
write("answers", ANSWERS_HEADER, [])

command = [os.environ["PROGRAM"], *"manifest licenses --answers answers --date 2027-03-01".split()]
report = subprocess.run(command, stdout=subprocess.PIPE, check=True, timeout=60).stdout
assert len(report) > 2**20, "the report has to be too long to fit in a pipe"


def start_reporting():
    """Returns the program once it has begun its report, of which one byte has been read."""
    run = subprocess.Popen(command, stdout=subprocess.PIPE, bufsize=0, preexec_fn=restore_signals)
    assert run.stdout.read(1) == report[:1]
    return run


for stop in [signal.SIGINT, signal.SIGTERM, signal.SIGHUP]:
    with start_reporting() as run:
        run.send_signal(stop)
        rest, _ = run.communicate(timeout=60)
        assert rest == report[1:], f"{stop.name} left {1 + len(rest)} of {len(report)} bytes"
        assert run.returncode == -stop, (stop.name, run.returncode)

# If nobody reads the report, pressing Ctrl-C again still ends the program.
with start_reporting() as run:
    for _ in range(60):
        run.send_signal(signal.SIGINT)
        time.sleep(0.5)
        if run.poll() is not None:
            break

    assert run.poll() == -signal.SIGINT, run.poll()
