#!/usr/bin/env python3
"""Clears a ship as large as the largest afloat, and audits the report against the input files."""
import os
import random
import re
import subprocess
from collections import Counter, defaultdict, namedtuple
from itertools import combinations

from helpers import ANSWERS_HEADER, LICENSES_HEADER, MANIFEST_HEADER, write

CONSIGNMENTS, LINES_EACH, LICENSES, PRODUCTS = 25_000, 4, 1_000, 200
TODAY = "2027-03-03"

License = namedtuple("License", "products origin quantity expires")
Line = namedtuple("Line", "product origin quantity cents needs_license")

rng = random.Random(1)


def any_product():
    return f"P{rng.randrange(PRODUCTS)}"


def any_origin():
    return rng.choice(["CH", "NZ"])


licenses = {
    f"L{number}": License(
        [any_product(), any_product()],
        any_origin(),
        rng.randrange(6000),
        f"2027-03-{rng.randint(1, 31):02}",
    )
    for number in range(LICENSES)
}
lines = {
    (f"C{number}", str(at + 1)): Line(
        any_product(), any_origin(), rng.randint(1, 100), rng.randrange(10**6), rng.random() < 0.8
    )
    for number in range(CONSIGNMENTS)
    for at in range(LINES_EACH)
}


def license_row(name, license):
    return f"{name},{';'.join(license.products)},{license.origin},{license.quantity},{license.expires}"


def manifest_row(name, line):
    value, needs = f"{line.cents / 100:.2f}", "yes" if line.needs_license else "no"
    return f"{name},{line.product},{line.origin},{line.quantity},{value},{needs}"


write("licenses", LICENSES_HEADER, (license_row(name, license) for name, license in licenses.items()))
write("manifest", MANIFEST_HEADER, (manifest_row(name, line) for (name, _), line in lines.items()))
write("no-rejections", ANSWERS_HEADER, (f"C{number},query,0,why?" for number in range(0, CONSIGNMENTS, 10)))

# The licenses for each product and origin, soonest expiry first, and then as they're listed.
covering = defaultdict(list)
for name, license in sorted(licenses.items(), key=lambda item: item[1].expires):
    for product in set(license.products):
        covering[product, license.origin].append(name)

in_date = defaultdict(list)
for goods, names in covering.items():
    in_date[goods] = [name for name in names if TODAY <= licenses[name].expires]


def suitable(line):
    return in_date[line.product, line.origin] if line.needs_license else []


def licensed_lines(consignment):
    """Returns the consignment's lines that need a license, by their number."""
    numbered = ((str(at + 1), lines[consignment, str(at + 1)]) for at in range(LINES_EACH))
    return {number: line for number, line in numbered if line.needs_license}


def least_missing(needy, free):
    """By Hall's theorem, this is the most that any group of lines lacks on all its licenses."""
    groups = (group for size in range(len(needy) + 1) for group in combinations(needy, size))
    return max(
        sum(line.quantity for line in group)
        - sum(free[name] for name in {name for line in group for name in suitable(line)})
        for group in groups
    )


def check_parts(parts):
    """Each part is on a license that suits it, and the parts add up to their line."""
    quantities, values, drawn = Counter(), Counter(), Counter()
    for consignment, number, _, _, quantity, value, name in parts:
        line = lines[consignment, number]
        quantities[consignment, number] += int(quantity)
        values[consignment, number] += int(value.replace(".", ""))
        drawn[name] += int(quantity)
        assert (name != "-") == line.needs_license
        if line.needs_license:
            used = licenses[name]
            assert line.product in used.products and line.origin == used.origin
            assert TODAY <= used.expires

    assert len(parts) > len(quantities), "no line was split"
    cleared = {row[0] for row in parts}
    for key, line in lines.items():
        if key[0] in cleared:
            assert (quantities[key], values[key]) == (line.quantity, line.cents), key

    return drawn


def check_holdings(consignment, reason):
    """A queried filing holds enough for its lines, and nothing more."""
    held = Counter({name: int(amount) for amount, name in re.findall(r"(\d+) of (L\d+)", reason)})
    needy = licensed_lines(consignment).values()
    assert least_missing(needy, held) == 0, consignment
    assert sum(held.values()) == sum(line.quantity for line in needy), consignment
    return held


def check_shortfalls(consignment, reasons, remaining, held):
    """The consignment can't be covered. It could without its shortfalls, and no less would do."""
    needy = licensed_lines(consignment)
    least, total = least_missing(needy.values(), remaining), 0
    for reason in reasons:
        number = re.match(r"line (\d+),", reason)[1]
        line = needy[number]
        names, expired = suitable(line), covering[line.product, line.origin]
        short = int(reason.split(": ")[1].split()[0]) if names else line.quantity
        if names:
            unanswered = sum(held[name] for name in names)
            why = f"{short} short on {', '.join(names)}"
            why += f"; unanswered filings hold {unanswered}" if unanswered else ""
        elif expired:
            expires, name = max((licenses[name].expires, name) for name in expired)
            why = f"{name} expired on {expires}"
        else:
            why = "no license covers it"

        goods = f"{line.quantity} of {line.product} from {line.origin}"
        assert reason == f"line {number}, {goods}: {why}" and 0 < short <= line.quantity, reason
        needy[number] = line._replace(quantity=line.quantity - short)
        total += short

    assert total == least and least_missing(needy.values(), remaining) == 0, consignment


def audit(*options):
    """Returns the parts that were cleared, and what remains of each license."""
    command = [os.environ["PROGRAM"], "manifest", "licenses", "--date", TODAY, *options]
    run = subprocess.run(command, capture_output=True, text=True, timeout=300)
    assert (run.returncode, run.stderr) == (1, ""), (run.returncode, run.stderr)
    _, parts, held_up, balances = (
        [row.split() for row in table.splitlines()[1:]] for table in run.stdout.split("\n\n")
    )

    reasons = defaultdict(list)
    for consignment, *words in held_up:
        reasons[consignment].append(" ".join(words))

    # Each consignment is either cleared or held up.
    cleared = {row[0] for row in parts}
    assert cleared.isdisjoint(reasons) and len(cleared) + len(reasons) == CONSIGNMENTS
    drawn = check_parts(parts)

    held, unfiled = Counter(), []
    for consignment, (first, *rest) in reasons.items():
        if first.startswith("queried ("):
            assert not rest
            held.update(check_holdings(consignment, first))
        elif first.startswith("rejected ("):
            assert not rest and "holds" not in first
        else:
            unfiled.append(consignment)

    # Each license is accounted for to the unit.
    assert len(balances) == LICENSES
    remaining = {}
    for name, _, accepted, unanswered, left, *_ in balances:
        assert (int(accepted), int(unanswered)) == (drawn[name], held[name]), name
        assert 0 <= int(left) == licenses[name].quantity - drawn[name] - held[name], name
        remaining[name] = int(left)

    assert held and unfiled
    for consignment in unfiled:
        check_shortfalls(consignment, reasons[consignment], remaining, held)

    return parts, remaining


audit("--jobs", "1000")

# If nothing is given back, a license that a line passed over is still empty at the end.
parts, remaining = audit("--answers", "no-rejections")
for consignment, number, *_, name in parts:
    if name != "-":
        order = suitable(lines[consignment, number])
        assert not any(remaining[sooner] for sooner in order[: order.index(name)]), consignment
