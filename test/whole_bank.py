#!/usr/bin/env python3
"""Runs the built program on a large bank, through a real SMTP connection, and compares the mail
that arrives with a plain model of SPEC.md, with and without --retest and --min-seeds. Pass a
number of lots to try another size."""
import email
import email.policy
import math
import os
import random
import re
import socketserver
import subprocess
import sys
import threading
from collections import namedtuple
from datetime import date, timedelta
from fractions import Fraction
from functools import cache
from statistics import NormalDist

LOT_COUNT = int(sys.argv[1]) if len(sys.argv) > 1 else 10_000
TODAY, HORIZON_END = date(2027, 1, 7), date(2029, 1, 7)
THRESHOLD = 0.85
RETEST_YEARS = 10
MIN_SEEDS = 1500
normal = NormalDist()
rng = random.Random(1)

Species = namedtuple("Species", "name default_slope temperature moisture cw")
Test = namedtuple("Test", "on sown germinated temperature moisture")
Row = namedtuple("Row", "due notes sow regrow", defaults=[None, None])
SPECIES = [Species("Zea mays", 0.04, -18, 5, 5.0), Species("Allium cepa", 0.25, 4, 6, 3.5)]
STORES = [(-18, 5), (-18, 7.5), (-10, 5), (4, 6), (-80, 5), (-18, 2.5)]


def speed(species, temperature, moisture):
    """Returns how many times faster seeds age here than in the species' own conditions."""

    def longevity(t, m):
        t, m = max(t, -20), max(m, 3)
        return m**-species.cw / 10 ** (0.0329 * t + 0.000478 * t * t)

    return longevity(species.temperature, species.moisture) / longevity(temperature, moisture)


def draw_tests(species):
    """Returns tests on a few dates, in order. Some have replicates, and some lots change store."""
    level, slope = rng.uniform(1.2, 2.6), rng.uniform(0, species.default_slope / 2)
    tests, store, before = [], STORES[0], 0
    for day in sorted(rng.sample(range(14_000), rng.randrange(8))):
        if rng.random() < 0.3:
            store = rng.choice(STORES)
        level = max(0, level - slope * speed(species, *store) * (day - before) / 365.25)
        before = day
        for place in [store, rng.choice(STORES)][: rng.choice([1, 1, 1, 2])]:
            sown = rng.choice([25, 50, 100, 200])
            germinated = sum(rng.random() < normal.cdf(level) for _ in range(sown))
            tests.append(Test(TODAY - timedelta(14_000 - day), sown, germinated, *place))
    return tuple(tests)


def regress(points):
    """Fits (years, sown, germinated) by Finney's method of working probits. It takes only part of
    each step, since whole ones can swing between two lines for ever."""
    level = slope = 0.0
    for _ in range(80):
        w = wx = wy = wxx = wxy = 0.0
        for x, sown, germinated in points:
            z = max(-7, min(level + slope * x, 7))
            share, density = normal.cdf(z), normal.pdf(z)
            weight = sown * density**2 / (share * (1 - share))
            y = level + slope * x + (germinated / sown - share) / density
            w, wx, wy = w + weight, wx + weight * x, wy + weight * y
            wxx, wxy = wxx + weight * x * x, wxy + weight * x * y
        next_slope = (w * wxy - wx * wy) / (w * wxx - wx * wx)
        next_level = (wy - next_slope * wx) / w
        level, slope = level + 0.7 * (next_level - level), slope + 0.7 * (next_slope - slope)
    return level, slope


def project(species, tests):
    """Returns the crossing, in days after the latest test, the lot's mark, and whether it has a fit
    that shows no decline but is below the threshold on that day."""
    dates = sorted({test.on for test in tests})
    groups = [[test for test in tests if test.on == on] for on in dates]
    speeds = [max(speed(species, *test[3:]) for test in group) for group in groups]
    days = [(on - dates[-1]).days for on in dates]
    periods = list(zip([-math.inf, *days[:-1]], [*days[:-1], math.inf], speeds))

    def age(day):
        """Returns the years that the lot ages from its latest test to this day."""
        clamp = lambda x, start, end: max(start, min(x, end))
        return sum((clamp(day, a, b) - clamp(0, a, b)) * v for a, b, v in periods) / 365.25

    points = [
        (age(day), sum(test.sown for test in group), sum(test.germinated for test in group))
        for day, group in zip(days, groups)
    ]
    _, sown, germinated = points[-1]
    level = normal.inv_cdf(max(0.5, min(germinated, sown - 0.5)) / sown)
    slope = -species.default_slope
    mark, is_poor = "default slope (too few tests)", False
    if len(dates) >= 3:
        edge = 0.5 / max(n for _, n, _ in points)
        moved_in = [(x, n, n * max(edge, min(k / n, 1 - edge))) for x, n, k in points]

        # No lot here dies outright, so there's a best line unless only one end has dead seeds.
        with_dead = [at for at, (_, n, k) in enumerate(points) if k < n]
        fit = regress(moved_in if with_dead in ([], [0], [len(dates) - 1]) else points)
        mark = "default slope (no decline)"
        if fit[1] * points[0][0] >= 1e-6:
            (level, slope), mark = fit, ""
        else:
            is_poor = fit[0] < normal.inv_cdf(THRESHOLD) - 1e-7

    # Search for the crossing, to within a second, where the program solves for it.
    above, below = -(2**22), 2**22
    while below - above > 2**-17:
        day = (above + below) / 2
        if level + slope * age(day) >= normal.inv_cdf(THRESHOLD):
            above = day
        else:
            below = day
    return above, mark, is_poor


def month_of(start, days):
    """Returns the first of the month that's this many days after a date."""
    day = start.toordinal() + math.floor(days)
    if day > date.max.toordinal():
        return "9999-12-01"

    # Python has no year 0, but the calendar repeats every 400 years.
    if day < 1:
        return f"0000-{date.fromordinal(max(day, -365) + 146_097).month:02}-01"
    return date.fromordinal(day).replace(day=1).isoformat()


def projected_month(species, tests):
    """Returns the date and notes that a lot gets from all of these tests."""
    latest = tests[-1].on
    days, mark, is_poor = project(species, tests)
    latest_tests = [test for test in tests if test.on == latest]
    if any(test.germinated / test.sown < THRESHOLD for test in latest_tests):
        return month_of(latest, min(days, 0)), ", ".join(filter(None, ["below threshold", mark]))
    if (default_days := project(species, latest_tests)[0]) < days:
        days, mark = default_days, mark or "default slope (slow fit)"
    if is_poor and month_of(latest, 0) < month_of(latest, days):
        days, mark = 0, "poor record"
    return month_of(latest, days), mark


@cache
def regrowing(species, tests):
    """Returns the lot's regrow date and notes, whatever the horizon."""
    if not tests:
        return TODAY.replace(day=1).isoformat(), "never tested"

    def share(on):
        pooled = [test for test in tests if test.on == on]
        return Fraction(sum(test.germinated for test in pooled), sum(test.sown for test in pooled))

    due, notes = projected_month(species, tests)
    dates = sorted({test.on for test in tests})
    best = max(dates, key=share)
    if "below threshold" not in notes and len(dates) - dates.index(best) >= 3:
        again, marks = projected_month(species, [test for test in tests if test.on >= best])
        if again < due:
            return again, ", ".join(filter(None, [marks, "since best test"]))
    return due, notes


def reminder(species, tests):
    """Returns the lot's row without --retest, or None if it isn't listed."""
    due, notes = regrowing(species, tests)
    return Row(due, notes) if due <= HORIZON_END.isoformat() else None


def reminder_with_retest(species, tests, seeds):
    """Returns the lot's row with --retest, or None if it isn't listed."""
    regrow, notes = regrowing(species, tests)
    sow = min(seeds // 10, 100)
    if not tests:
        if sow < 20:
            return Row(regrow, "never tested, too few seeds to test")
        return Row(regrow, notes, str(sow), "-")

    latest = tests[-1].on
    months = 12 * (int(regrow[:4]) - latest.year) + int(regrow[5:7]) - latest.month
    years, month = divmod(latest.month - 1 + min(max(months // 3, 12), RETEST_YEARS * 12), 12)
    test_due = date(latest.year + years, month + 1, 1).isoformat()
    if sow < 20 and test_due < regrow:
        row = Row(test_due, ", ".join(filter(None, ["too few seeds to test", notes])))
    elif sow < 20 or regrow <= HORIZON_END.isoformat():
        row = Row(regrow, notes)
    else:
        row = Row(test_due, notes, str(sow), regrow)
    return row if row.due <= HORIZON_END.isoformat() else None


def low_reminder(species, tests):
    """Returns a low lot's row. By rule 1 of NOTES.md, it's no later than its regrow date."""
    regrow, notes = regrowing(species, tests)
    due = min(regrow, TODAY.replace(day=1).isoformat())
    return Row(due, ", ".join(filter(None, ["low stock", notes])))


class Relay(socketserver.StreamRequestHandler):
    received = []

    def handle(self):
        self.wfile.write(b"220 ready\r\n")
        for line in self.rfile:
            if line.startswith(b"QUIT"):
                return
            if line.startswith(b"RCPT"):
                recipient = re.search(rb"<(.*)>", line)[1].decode()
            if line.startswith(b"DATA"):
                self.wfile.write(b"354 go on\r\n")
                lines = (each.removeprefix(b".") for each in iter(self.rfile.readline, b".\r\n"))
                mail = email.message_from_bytes(b"".join(lines), policy=email.policy.default)
                self.received.append((recipient, mail.get_content()))
            self.wfile.write(b"250 ok\r\n")


def write_csv(name, header, rows):
    with open(name, "w") as file:
        file.write("\n".join([header, *rows]) + "\n")


def read_rows(body):
    """Yields the lot, the seeds left and the rest of each row of a message's tables."""
    for line in body.splitlines():
        cells = re.split("  +", line)
        if "Accession" in cells:
            header = cells
        elif line[:4].isdigit():
            named = dict(zip(header, cells))
            row = Row(cells[0], named.get("Notes", ""), named.get("Sow"), named.get("Regrow"))
            yield named["Lot"], named["Seeds left"], row


def check_mail(expected):
    """Compares the mail that has arrived since the last call with each curator's expected rows."""
    assert sorted(curator for curator, _ in Relay.received) == sorted(expected)
    for curator, body in Relay.received:
        got = list(read_rows(body))
        want = sorted(expected[curator], key=lambda each: (each[2].sow is not None, each[2].due))
        assert got == want, (curator, set(got) ^ set(want))
    Relay.received.clear()


lot_rows, test_rows, expected = [], [], {}
for number in range(LOT_COUNT):
    lot, curator, seeds = f"L{number}", f"c{rng.randrange(20)}@bank.example", rng.randrange(9000)
    species = rng.choice(SPECIES)
    tests = draw_tests(species)
    lot_rows.append(f"{lot},A{number},{species.name},{curator},{seeds}")
    test_rows += [",".join(map(str, [lot, *test])) for test in tests]
    usual, with_retest = reminder(species, tests), reminder_with_retest(species, tests, seeds)
    low = low_reminder(species, tests) if seeds < MIN_SEEDS else None
    row_by_options = {
        "": usual,
        f"--retest {RETEST_YEARS}": with_retest,
        f"--min-seeds {MIN_SEEDS}": low or usual,
        f"--min-seeds {MIN_SEEDS} --retest {RETEST_YEARS}": low or with_retest,
    }
    for options, row in row_by_options.items():
        by_curator = expected.setdefault(options, {})
        if row:
            by_curator.setdefault(curator, []).append((lot, f"{seeds:,}", row))

rng.shuffle(test_rows)
species_rows = [",".join(map(str, species)) for species in SPECIES]
write_csv("species", "species,default_slope,temperature,moisture,cw", species_rows)
write_csv("lots", "lot,accession,species,curator,seeds_remaining", lot_rows)

# The tests are in two exports, which overlap by a decade.
for name, start, end in [("early", "0000", "2015"), ("late", "2005", "9999")]:
    rows = [row for row in test_rows if start <= row.split(",")[1] < end]
    write_csv(name, "lot,date,sown,germinated,temperature,moisture", rows)

with socketserver.TCPServer(("127.0.0.1", 0), Relay) as relay:
    threading.Thread(target=relay.serve_forever, daemon=True).start()
    arguments = f"--species species --lots lots early late --today {TODAY} --from a@bank.example"
    command = [os.environ["PROGRAM"], *arguments.split()]
    settings = {**os.environ, "SMTP": f"127.0.0.1:{relay.server_address[1]}"}

    # This relay has no TLS, so nothing goes to it unless that's been allowed.
    run = subprocess.run(command, env=settings, timeout=300, capture_output=True)
    assert run.returncode == 1 and Relay.received == [], run

    for options, by_curator in expected.items():
        arguments = ["--no-tls", *options.split()]
        subprocess.run([*command, *arguments], env=settings, timeout=300, check=True)
        check_mail(by_curator)
