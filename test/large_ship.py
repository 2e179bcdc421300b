#!/usr/bin/env python3
"""Clears a ship as large as the largest afloat, and audits the report against the input files."""
import os
import random
import subprocess
from collections import Counter, namedtuple

CONSIGNMENTS, LINES_EACH, LICENSES, PRODUCTS = 25_000, 4, 1_000, 200
TODAY = "2027-03-03"

License = namedtuple("License", "products origin quantity expires")
Line = namedtuple("Line", "product origin quantity cents needs_license")

rng = random.Random(1)


def any_product():
    return f"P{rng.randrange(PRODUCTS)}"


def any_origin():
    return rng.choice(["CH", "NZ"])


licenses = {
    f"L{number}": License(
        [any_product(), any_product()],
        any_origin(),
        rng.randrange(6000),
        f"2027-03-{rng.randint(1, 31):02}",
    )
    for number in range(LICENSES)
}
lines = {
    (f"C{number}", str(at + 1)): Line(
        any_product(), any_origin(), rng.randint(1, 100), rng.randrange(10**6), rng.random() < 0.8
    )
    for number in range(CONSIGNMENTS)
    for at in range(LINES_EACH)
}

with open("licenses", "w") as file:
    print("license,products,origins,quantity,expires", file=file)
    for name, (products, *rest) in licenses.items():
        print(name, ";".join(products), *rest, sep=",", file=file)

with open("manifest", "w") as file:
    print("consignment,product,origin,quantity,value,needs_license", file=file)
    for (name, _), line in lines.items():
        value, needs = f"{line.cents / 100:.2f}", "yes" if line.needs_license else "no"
        print(name, line.product, line.origin, line.quantity, value, needs, sep=",", file=file)

command = [os.environ["PROGRAM"], "manifest", "licenses", "--date", TODAY, "--jobs", "1000"]
run = subprocess.run(command, capture_output=True, text=True, timeout=300)
assert (run.returncode, run.stderr) == (1, ""), (run.returncode, run.stderr)
_, parts, held_up, balances = (
    [row.split() for row in table.splitlines()[1:]] for table in run.stdout.split("\n\n")
)

# Each consignment is either cleared or held up.
cleared, held = {row[0] for row in parts}, {row[0] for row in held_up}
assert not cleared & held and len(cleared | held) == CONSIGNMENTS

# Each part is on a license that suits it, and the parts add up to their line.
quantities, values, drawn = Counter(), Counter(), Counter()
for consignment, number, _, _, quantity, value, name in parts:
    line = lines[consignment, number]
    quantities[consignment, number] += int(quantity)
    values[consignment, number] += int(value.replace(".", ""))
    drawn[name] += int(quantity)
    assert (name != "-") == line.needs_license
    if line.needs_license:
        used = licenses[name]
        assert line.product in used.products and line.origin == used.origin
        assert TODAY <= used.expires

assert len(parts) > len(quantities), "no line was split"
for key, line in lines.items():
    if key[0] in cleared:
        assert (quantities[key], values[key]) == (line.quantity, line.cents), key

# Each license is accounted for to the unit.
assert len(balances) == LICENSES
for name, _, accepted, unanswered, remaining, *_ in balances:
    assert int(accepted) == drawn[name] and int(remaining) >= 0, name
    assert int(accepted) + int(unanswered) + int(remaining) == licenses[name].quantity, name
