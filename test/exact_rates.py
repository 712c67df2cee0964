#!/usr/bin/env python3
"""Runs the built broker on random formulas and ticks, and checks each batch against Python.

Python parses the same expressions and works them out from scratch, with its own fractions and its
own rounding. So this also covers what the proofs leave out: reading a formula and writing a batch.
"""
import decimal
import os
import random
import re
import socket
import subprocess
from fractions import Fraction

MODES = ["up", "down", "ceiling", "floor", "half_up", "half_down", "half_even"]
STEPS = ["0.01", "0.01", "0.01", "0.05", "1", "10", "0.0001", "0.00000001"]
BASES = ["gold", "silver", "inr", "purity"]
PORT = int(os.environ["PORT"])

decimal.getcontext().prec = 2000  # Far more digits than could make a near miss look like a tie.
rng = random.Random(1)


class Client:
    def __init__(self, role):
        self.file = socket.create_connection(("127.0.0.1", PORT), timeout=30).makefile("rw")
        self.send(f"HELLO {role} secret-token-of-{role}")

    def line(self):
        while (line := self.file.readline()) == "ALIVE\n":
            pass
        assert line, "the broker closed the connection"
        return line.rstrip("\n")

    def send(self, request):
        print(request, file=self.file, flush=True)
        reply = self.line()
        assert reply == "OK", (request, reply)

    def batch(self):
        assert self.line().startswith("BATCH ")
        return list(iter(self.line, "END"))


def random_amount():
    """Has few digits as often as many, so that ties and zeros come up."""
    places = rng.choice([0, 1, 3, 3, 8])
    units = rng.randrange(10 ** rng.choice([1, 3, places + 4]))
    return f"{decimal.Decimal(units).scaleb(-places):f}"


def random_expression(names, depth):
    if depth == 0:
        return rng.choice(names) if rng.random() < 0.6 else random_amount()
    left, right = (random_expression(names, rng.randrange(depth)) for _ in range(2))
    return rng.choice(["{}", "{}", "({})", "-({})"]).format(f"{left} {rng.choice('+-*/')} {right}")


def calculate(expression, mode, step, values):
    """Returns a Fraction, or the reason that the rate is withdrawn."""
    for name in re.findall(r"[a-z]\w*", expression):
        if isinstance(values[name], str):
            return values[name]
    source = re.sub(r"\b\d[\d.]*", r"Fraction('\g<0>')", expression)
    try:
        steps = eval(source, {"Fraction": Fraction}, values) / Fraction(step)
    except ZeroDivisionError:
        return "division_by_zero"
    quotient = decimal.Decimal(steps.numerator) / steps.denominator
    rate = int(quotient.to_integral_value(f"ROUND_{mode.upper()}")) * Fraction(step)
    return rate if -(2**63) <= rate * 10**8 < 2**63 else "out_of_range"


def expected_batch(figures, formulas, watched):
    values = {name: figures.get(name, "quiet") for name in BASES}
    for name, formula in formulas.items():
        values[name] = calculate(*formula, values)
    return [row(name, values[name]) for name in watched]


def row(name, value):
    if isinstance(value, str):
        return f"WITHDRAWN {name} {value}"
    digits = f"{decimal.Decimal(value.numerator) / value.denominator:.8f}"
    return f"RATE {name} {digits[:-6]}{digits[-6:].rstrip('0')}"


def check():
    office, feed, counter = Client("office"), Client("feed"), Client("counter")
    topics = BASES + [f"rate_{number}" for number in range(30)]
    figures, formulas, rate_count = {}, {}, 0

    def define(position):
        formula = random_expression(topics[:position], 4), rng.choice(MODES), rng.choice(STEPS)
        office.send("DEFINE {} = {} ROUND {} TO {}".format(topics[position], *formula))
        formulas[topics[position]] = formula

    for name in BASES:
        office.send(f"BASE {name} FROM market QUIET 3600s")
    for position in range(len(BASES), len(topics)):
        define(position)

    for step in range(2000):
        if step % 20 == 0:
            watched, shown = rng.sample(topics, 15), None
            counter.send(f"WATCH {' '.join(watched)}")
        elif rng.random() < 0.2:
            define(rng.randrange(len(BASES), len(topics)))
        else:
            tick = {name: random_amount() for name in rng.sample(BASES, rng.randint(1, 3))}
            feed.send("TICK " + " ".join(f"{name}={amount}" for name, amount in tick.items()))
            figures.update({name: Fraction(amount) for name, amount in tick.items()})

        # A batch that shouldn't have been sent would be read in place of the next one.
        expected = expected_batch(figures, formulas, watched)
        if expected != shown:
            shown = counter.batch()
            assert shown == expected, (step, set(shown) ^ set(expected))
            rate_count += sum(line.startswith("RATE") for line in shown)

    assert rate_count > 10_000, f"only {rate_count} rates were compared"


tokens = {
    "OFFICE_TOKENS": "meera:secret-token-of-office",
    "FEED_TOKENS": "market:secret-token-of-feed",
    "COUNTER_TOKENS": "shops:secret-token-of-counter",
}
command = [os.environ["PROGRAM"], "--listen", f"127.0.0.1:{PORT}"]
with subprocess.Popen(command, env=os.environ | tokens, stdout=subprocess.PIPE) as broker:
    try:
        assert broker.stdout.readline().startswith(b"listening"), "the broker didn't start"
        check()
    finally:
        broker.terminate()
assert broker.returncode == 0, "the broker didn't stop cleanly"
