#!/usr/bin/env python3
"""Checks that a run which is cut short while it's computing only reports filings that it sent.

This needs real time, because computing takes none in a simulation.
"""
import os
import signal
import subprocess
import time

from helpers import ANSWERS_HEADER, LICENSES_HEADER, MANIFEST_HEADER, restore_signals, write

CONSIGNMENTS, LICENSES = 5_000, 5_000

write("manifest", MANIFEST_HEADER, (f"C{number},TEA,IN,1,1.00,yes" for number in range(CONSIGNMENTS)))

# With so many licenses to choose from, nearly all of the run is spent choosing.
write("licenses", LICENSES_HEADER, (f"L{number},TEA,IN,1,9999-12-31" for number in range(LICENSES)))

# Customs accepts all that it gets at once, so whatever was sent is cleared.
write("answers", ANSWERS_HEADER, [])

command = [os.environ["PROGRAM"], *"manifest licenses --answers answers --date 2027-03-01".split()]


def check(report):
    """Each consignment is cleared or unfiled, and only the cleared ones have drawn anything."""
    tables = {table.split()[0]: table.splitlines()[1:] for table in report.split("\n\n")[1:]}
    cleared, held_up = tables.get("Cleared", []), tables.get("Held", [])
    assert len(cleared) + len(held_up) == CONSIGNMENTS
    for row in held_up:
        assert row.endswith("  the run ended before it was filed"), row

    assert sum(int(row.split()[4]) for row in tables["License"]) == LICENSES - len(cleared)


def start(*options):
    return subprocess.Popen(
        [*command, *options], stdout=subprocess.PIPE, text=True, preexec_fn=restore_signals
    )


for milliseconds in [2, 5, 10]:
    with start("--deadline", f"{milliseconds}ms") as run:
        report, _ = run.communicate(timeout=60)

    assert run.returncode == 1, "the run has to outlast its deadline"
    check(report)

# The delay is adjusted until three signals have come in the midst of the filing.
for stop in [signal.SIGINT, signal.SIGTERM, signal.SIGHUP]:
    delay, hits = 0.02, 0
    for _ in range(50):
        with start() as run:
            time.sleep(delay)
            run.send_signal(stop)
            report, _ = run.communicate(timeout=60)

        if not report:  # It was still reading its files.
            assert run.returncode == -stop, (stop.name, run.returncode)
            delay *= 1.5
            continue

        check(report)
        if "the run ended" not in report:  # It had already filed everything.
            delay /= 2
            continue

        assert run.returncode == -stop, (stop.name, run.returncode)
        hits += 1
        if hits == 3:
            break

    assert hits == 3, stop.name
