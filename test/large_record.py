#!/usr/bin/env python3
"""Clears the largest ship on a record, through real kills, a real lock and a real limit on size."""
import os
import resource
import subprocess
import time

from helpers import ANSWERS_HEADER, DECISIONS_HEADER, LICENSES_HEADER, MANIFEST_HEADER, write

CONSIGNMENTS, LINES_EACH, LICENSES = 25_000, 4, 200
INTERRUPTED = "interrupted, so ask customs whether it arrived; holds "

# The licenses have just enough for two ships, so a filing that's counted twice makes one short.
QUOTA = 2 * CONSIGNMENTS * LINES_EACH // LICENSES

for ship in "AB":
    write(
        ship,
        MANIFEST_HEADER,
        (
            f"{ship}{line // LINES_EACH},P{line % LICENSES},IN,1,1.00,yes"
            for line in range(CONSIGNMENTS * LINES_EACH)
        ),
    )

write(
    "licenses",
    LICENSES_HEADER,
    (f"L{number},P{number},IN,{QUOTA},9999-12-31" for number in range(LICENSES)),
)
write("at-once", ANSWERS_HEADER, [])
write("first-is-slow", ANSWERS_HEADER, ["A0,accept,100000,"])


def command(ship, *options, answers="at-once"):
    return [os.environ["PROGRAM"], ship, "licenses", "--record", "book", "--answers", answers, *options]


def run(arguments, **settings):
    return subprocess.run(arguments, capture_output=True, text=True, timeout=100, **settings)


def read_report(report):
    """Returns how many were cleared, how many were filed, and each table by its first word."""
    summary, *tables = report.split("\n\n")
    cleared, filed = (int(line.split()[1].replace(",", "")) for line in summary.splitlines())
    rows = {table.split()[0]: table.splitlines()[1:] for table in tables}
    return cleared, filed, rows


def kill_at_size(size):
    with subprocess.Popen(command("A", answers="first-is-slow"), stdout=subprocess.DEVNULL) as first:
        try:
            while not os.path.exists("book") or os.path.getsize("book") < size:
                assert first.poll() is None
                time.sleep(0.001)

            second = run(command("B"))
            assert (second.returncode, second.stdout) == (2, ""), second.stderr
            assert "another run is using the record" in second.stderr
        finally:
            first.kill()


def limit_size(size):
    return lambda: resource.setrlimit(resource.RLIMIT_FSIZE, (size, size))


# A0 keeps the first run going until it's killed. The next run files all that it hadn't.
kill_at_size(1_000_000)
resumed = run(command("A"))
cleared, filed, tables = read_report(resumed.stdout)
assert resumed.returncode == 1 and filed < CONSIGNMENTS
interrupted = [row.split()[0] for row in tables["Held"]]
assert all(INTERRUPTED in row for row in tables["Held"]), tables["Held"]
assert "A0" in interrupted and cleared + len(interrupted) == CONSIGNMENTS

# A record that can't grow is refused. One that fills up has just what the report says was filed.
size = os.path.getsize("book")
refused = run(command("B"), preexec_fn=limit_size(size))
assert (refused.returncode, refused.stdout, os.path.getsize("book")) == (2, "", size), refused.stderr

stopped = run(command("B"), preexec_fn=limit_size(size + 1_000_000))
cleared, filed_first, tables = read_report(stopped.stdout)
assert stopped.returncode == 3 and "the record couldn't be written" in stopped.stderr
assert 0 < cleared == filed_first < CONSIGNMENTS
assert all(row.endswith("  the run ended before it was filed") for row in tables["Held"])
assert [row.split()[0] for row in tables["Still"]] == interrupted

_, filed_next, tables = read_report(run(command("B")).stdout)
assert filed_first + filed_next == CONSIGNMENTS
interrupted += [row.split()[0] for row in tables.get("Held", [])]

# Once customs has answered for those too, the licenses are used up exactly.
write("decisions", DECISIONS_HEADER, (f"{name},1,accept," for name in interrupted))
last = run(command("A", "--decisions", "decisions"))
cleared, filed, tables = read_report(last.stdout)
assert (last.returncode, cleared, filed) == (0, CONSIGNMENTS, 0) and "Still" not in tables
assert all(row.split()[1:5] == [str(QUOTA), str(QUOTA), "0", "0"] for row in tables["License"])
