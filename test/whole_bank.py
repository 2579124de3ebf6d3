#!/usr/bin/env python3
"""Runs the built program on a large bank, through a real SMTP connection, and compares the mail
that arrives with a plain model of SPEC.md. Pass a number of lots to try another size."""
import email
import email.policy
import os
import random
import re
import socketserver
import subprocess
import sys
import threading
from datetime import date, timedelta
from statistics import NormalDist

LOT_COUNT = int(sys.argv[1]) if len(sys.argv) > 1 else 10_000
TODAY, HORIZON_END = date(2027, 1, 7), date(2029, 1, 7)
THRESHOLD, DEFAULT_SLOPE = 0.85, 0.04
normal = NormalDist()
rng = random.Random(1)


def draw_tests():
    """Returns (date, sown, germinated) for a few different dates, in order."""
    start, slope = rng.uniform(1.2, 2.6), rng.uniform(0, 0.04)
    tests = []
    for day in sorted(rng.sample(range(14_000), rng.randrange(8))):
        sown = rng.choice([25, 50, 100, 200])
        share = normal.cdf(start - slope * day / 365.25)
        germinated = sum(rng.random() < share for _ in range(sown))
        tests.append((TODAY - timedelta(14_000 - day), sown, germinated))
    return tests


def regress(points):
    """Fits (years, sown, germinated) by Finney's method of working probits."""
    level = slope = 0.0
    for _ in range(60):
        w = wx = wy = wxx = wxy = 0.0
        for x, sown, germinated in points:
            z = max(-7, min(level + slope * x, 7))
            share, density = normal.cdf(z), normal.pdf(z)
            weight = sown * density**2 / (share * (1 - share))
            y = level + slope * x + (germinated / sown - share) / density
            w, wx, wy = w + weight, wx + weight * x, wy + weight * y
            wxx, wxy = wxx + weight * x * x, wxy + weight * x * y
        slope = (w * wxy - wx * wy) / (w * wxx - wx * wx)
        level = (wy - slope * wx) / w
    return level, slope


def project(tests):
    """Returns the crossing, in years after the latest test, and the lot's mark."""
    points = [((on - tests[-1][0]).days / 365.25, n, k) for on, n, k in tests]
    moved_in = [(x, n, max(0.5, min(k, n - 0.5))) for x, n, k in points]
    mark = "default slope (too few tests)"
    if len(tests) >= 3:
        # No lot here dies outright, so there's a best line unless only one end has dead seeds.
        with_dead = [at for at, (_, n, k) in enumerate(points) if k < n]
        level, slope = regress(moved_in if with_dead in ([], [0], [len(tests) - 1]) else points)
        if slope * points[0][0] >= 1e-6:
            return (normal.inv_cdf(THRESHOLD) - level) / slope, ""
        mark = "default slope (no decline)"
    _, sown, germinated = moved_in[-1]
    return (normal.inv_cdf(germinated / sown) - normal.inv_cdf(THRESHOLD)) / DEFAULT_SLOPE, mark


def reminder(tests):
    """Returns the lot's date and notes, or None if it isn't flagged."""
    if not tests:
        return TODAY.replace(day=1).isoformat(), "never tested"
    latest, sown, germinated = tests[-1]
    years, mark = project(tests)
    if germinated / sown < THRESHOLD:
        years, mark = min(years, 0), ", ".join(filter(None, ["below threshold", mark]))
    day = int((latest.toordinal() + years * 365.25) // 1)
    if day > date.max.toordinal():
        return None

    # Python has no year 0, but the calendar repeats every 400 years.
    if day < 1:
        return f"0000-{date.fromordinal(max(day, -365) + 146_097).month:02}-01", mark
    due = date.fromordinal(day).replace(day=1)
    return (due.isoformat(), mark) if due <= HORIZON_END else None


class Relay(socketserver.StreamRequestHandler):
    received = []

    def handle(self):
        self.wfile.write(b"220 ready\r\n")
        for line in self.rfile:
            if line.startswith(b"QUIT"):
                return
            if line.startswith(b"RCPT"):
                recipient = re.search(rb"<(.*)>", line)[1].decode()
            if line.startswith(b"DATA"):
                self.wfile.write(b"354 go on\r\n")
                lines = (each.removeprefix(b".") for each in iter(self.rfile.readline, b".\r\n"))
                mail = email.message_from_bytes(b"".join(lines), policy=email.policy.default)
                self.received.append((recipient, mail.get_content()))
            self.wfile.write(b"250 ok\r\n")


def write_csv(name, header, rows):
    with open(name, "w") as file:
        file.write("\n".join([header, *rows]) + "\n")


lot_rows, test_rows, expected = [], [], {}
for number in range(LOT_COUNT):
    lot, curator, seeds = f"L{number}", f"c{rng.randrange(20)}@bank.example", rng.randrange(9000)
    tests = draw_tests()
    lot_rows.append(f"{lot},A{number},Zea mays,{curator},{seeds}")
    test_rows += [f"{lot},{on},{sown},{germinated},-18,5" for on, sown, germinated in tests]
    if flagged := reminder(tests):
        expected.setdefault(curator, []).append((flagged[0], lot, f"{seeds:,}", flagged[1]))

rng.shuffle(test_rows)
write_csv("species", "species,default_slope,temperature,moisture", ["Zea mays,0.04,-18,5"])
write_csv("lots", "lot,accession,species,curator,seeds_remaining", lot_rows)
write_csv("tests", "lot,date,sown,germinated,temperature,moisture", test_rows)

with socketserver.TCPServer(("127.0.0.1", 0), Relay) as relay:
    threading.Thread(target=relay.serve_forever, daemon=True).start()
    arguments = f"--species species --lots lots tests --today {TODAY} --from seeds@bank.example"
    command = [os.environ["PROGRAM"], *arguments.split()]
    settings = {**os.environ, "SMTP": f"127.0.0.1:{relay.server_address[1]}"}

    # This relay has no TLS, so nothing goes to it unless that's been allowed.
    run = subprocess.run(command, env=settings, timeout=300, capture_output=True)
    assert run.returncode == 1 and Relay.received == [], run
    subprocess.run([*command, "--no-tls"], env=settings, timeout=300, check=True)

assert sorted(curator for curator, _ in Relay.received) == sorted(expected)
for curator, body in Relay.received:
    rows = [re.split("  +", line) + [""] for line in body.splitlines() if line[:4].isdigit()]
    got = [(row[0], row[1], row[4], row[6]) for row in rows]
    want = sorted(expected[curator], key=lambda row: row[0])
    assert got == want, (curator, sorted(set(got) ^ set(want)))
