#!/usr/bin/env python3
"""Merges the largest ship and the longest consignment, turning --merge on and off on one record."""
import os
import subprocess

from helpers import ANSWERS_HEADER, LICENSES_HEADER, MANIFEST_HEADER, write

ROWS = 100_000

write("licenses", LICENSES_HEADER, [f"L,P0;P1,IN,{2 * ROWS},9999-12-31"])
write("answers", ANSWERS_HEADER, [])


def clear(record, *options):
    """Returns how many were filed, and the cleared rows."""
    command = [os.environ["PROGRAM"], "manifest", "licenses", "--answers", "answers", "--record", record]
    run = subprocess.run([*command, *options], capture_output=True, text=True, timeout=60)
    assert (run.returncode, run.stderr) == (0, ""), (run.returncode, run.stderr)
    summary, cleared, _ = run.stdout.split("\n\n")
    filed = int(summary.splitlines()[1].split()[1].replace(",", ""))
    return filed, [" ".join(row.split()) for row in cleared.splitlines()[1:]]


def check(consignments, products):
    """Each consignment's rows are spread over the whole manifest, and its products take turns."""
    write(
        "manifest",
        MANIFEST_HEADER,
        (f"C{row % consignments},P{row // consignments % products},IN,2,0.50,yes" for row in range(ROWS)),
    )
    each = ROWS // consignments // products
    merged = [
        f"C{number} {product + 1} P{product} IN {2 * each} {each / 2:.2f} L"
        for number in range(consignments)
        for product in range(products)
    ]
    assert clear(f"merged-{consignments}", "--merge") == (consignments, merged)
    assert clear(f"merged-{consignments}") == (0, merged)

    filed, unmerged = clear(f"unmerged-{consignments}")
    assert (filed, len(unmerged)) == (consignments, ROWS)
    assert clear(f"unmerged-{consignments}", "--merge") == (0, unmerged)


check(consignments=25_000, products=2)
check(consignments=1, products=1)
