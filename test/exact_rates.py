#!/usr/bin/env python3
"""Sends the built broker random requests, and checks each reply and batch against Python.

Python keeps its own definitions, limits, figures and levels, decides which requests are refused,
and works every rate out from scratch, with its own parser, fractions and rounding. So this also
covers what the proofs leave out: reading a request, keeping track of who watches what, and writing
a batch.
"""
import collections
import decimal
import os
import random
import re
import socket
import subprocess
import time
from fractions import Fraction

MODES = ["up", "down", "ceiling", "floor", "half_up", "half_down", "half_even"]
STEPS = ["0.01", "0.01", "0.01", "0.05", "1", "10", "0.0001", "0.00000001"]
FEEDS = ["metals", "forex"]
BASES = ["gold", "silver", "inr", "purity"]
TOPICS = BASES + [f"rate_{number}" for number in range(30)]
OUTCOMES = [
    "quiet", "division_by_zero", "out_of_range", "undefined", "suspect",
    "TICK OK", "TICK skipped", "TICK not_yours",
    "DEFINE OK", "DEFINE cycle", "DEFINE unknown_topic",
    "DROP OK", "DROP in_use", "DROP unknown_topic",
    "BASE OK", "BASE unknown_feed", "SET OK", "WATCH OK", "WATCH unknown_topic",
    "SET outside_limit", "LIMIT OK", "LIMIT outside_limit", "LIMIT unknown_topic",
    "TRUST OK", "TRUST outside_limit", "TRUST not_base", "TRUST unknown_topic",
    "range", "jump", "largest step", "formula outside",
]
PORT = int(os.environ["PORT"])

decimal.getcontext().prec = 2000  # Far more digits than could make a near miss look like a tie.
rng = random.Random(1)
seen = collections.Counter()  # How often each kind of reply and row has been checked.


class Client:
    def __init__(self, role, name):
        self.file = socket.create_connection(("127.0.0.1", PORT), timeout=30).makefile("rw")
        assert self.ask(f"HELLO {role} secret-token-of-{name}") == "OK"

    def line(self):
        deadline = time.monotonic() + 30
        while (line := self.file.readline()) == "ALIVE\n":
            assert time.monotonic() < deadline, "only heartbeats are arriving"
        assert line, "the broker closed the connection"
        return line.rstrip("\n")

    def ask(self, request):
        print(request, file=self.file, flush=True)
        return self.line()

    def listing(self, request):
        return [self.line() for _ in range(int(self.ask(request).removeprefix("OK ")))]

    def send(self, request, errors=(), ok="OK"):
        """Expects one of the errors that apply, or `ok` if none does. Returns whether it was OK."""
        reply = self.ask(request)
        assert reply in ([f"ERR {error}" for error in errors] or [ok]), (request, reply, errors)
        seen[f"{request.split()[0]} {reply.removeprefix('ERR ').split()[0]}"] += 1
        return not errors


class Counter(Client):
    def __init__(self):
        super().__init__("counter", "counter")
        self.watched, self.shown, self.number = [], [], 0

    def watch(self, names, definitions):
        errors = [f"unknown_topic {name}" for name in names if name not in definitions]
        if self.send(" ".join(["WATCH", *names]), errors):
            self.watched, self.shown = names, []

    def check(self, values):
        """A batch that shouldn't have been sent would be read in place of the next one."""
        expected = [row(name, values.get(name, "undefined")) for name in self.watched]
        if expected == self.shown:
            return
        number = int(self.line().removeprefix("BATCH "))
        assert number > self.number or (number == self.number and not self.shown)
        self.number, self.shown = number, list(iter(self.line, "END"))
        assert self.shown == expected, set(self.shown) ^ set(expected)
        for kind, _, value in map(str.split, self.shown):
            seen[value if kind == "WITHDRAWN" else "negative" if value[0] == "-" else "rate"] += 1


def random_amount():
    """Has few digits as often as many, so that ties and zeros come up."""
    places = rng.choice([0, 1, 3, 3, 8])
    units = rng.randrange(10 ** rng.choice([1, 3, places + 4]))
    return f"{rng.choice(['', '', '-'])}{decimal.Decimal(units).scaleb(-places):f}"


def random_expression(names, depth):
    if depth == 0:
        return rng.choice(names) if rng.random() < 0.6 else random_amount()
    left, right = (random_expression(names, rng.randrange(depth)) for _ in range(2))
    return rng.choice(["{}", "{}", "({})", "-({})"]).format(f"{left} {rng.choice('+-*/')} {right}")


def names_in(expression):
    return re.findall(r"[a-z]\w*", expression)


def calculate(expression, mode, step, values):
    """Returns a Fraction, or the reason that the rate is withdrawn."""
    for name in names_in(expression):
        if isinstance(values[name], str):
            return values[name]
    source = re.sub(r"\b\d[\d.]*", r"Fraction('\g<0>')", expression)
    try:
        steps = eval(source, {"Fraction": Fraction}, values) / Fraction(step)
    except ZeroDivisionError:
        return "division_by_zero"
    quotient = decimal.Decimal(steps.numerator) / steps.denominator
    rate = int(quotient.to_integral_value(f"ROUND_{mode.upper()}")) * Fraction(step)
    return rate if -(2**63) <= rate * 10**8 < 2**63 else "out_of_range"


def shown(value):
    digits = f"{decimal.Decimal(value.numerator) / value.denominator:.8f}"
    return digits[:-6] + digits[-6:].rstrip("0")


def row(name, value):
    if isinstance(value, str):
        return f"WITHDRAWN {name} {value}"
    return f"RATE {name} {shown(value)}"


def random_limit():
    low, high = sorted(Fraction(random_amount()) for _ in range(2))
    if rng.random() < 0.6:
        low, high = Fraction(-5000), Fraction(5000)
    percent = rng.choice([None, Fraction(2), Fraction("12.5"), Fraction(50), Fraction(100)])
    return rng.choice([None, (low, high, percent)])


def limit_request(name, limit):
    if not limit:
        return f"LIMIT {name} NONE"
    low, high, percent = limit
    jump = f" JUMP {shown(percent)}%" if percent else ""
    return f"LIMIT {name} {shown(low)} TO {shown(high)}{jump}"


class Shop:
    """Sends each request to the broker, and carries it out on plain dictionaries too."""

    def __init__(self):
        self.office = Client("office", "office")
        self.feeds = {name: Client("feed", name) for name in FEEDS}
        self.definitions = {}  # ("BASE", feed), ("SET", amount) or ("DEFINE", *formula)
        self.figures = {}
        self.limits = {}  # (low, high, percent or None)
        self.levels = {}
        self.doubts = {}  # What SUSPECTS says of a figure, from when it was last judged.

    def is_outside(self, name, amount):
        return name in self.limits and not self.limits[name][0] <= amount <= self.limits[name][1]

    def allowance(self, name):
        """How far a figure may be from the level, or None if it can't jump."""
        if name in self.levels and name in self.limits and self.limits[name][2]:
            return abs(self.levels[name]) * self.limits[name][2] / 100

    def judge(self, name):
        if name not in self.figures:
            return
        figure, allowance = self.figures[name], self.allowance(name)
        if self.is_outside(name, figure):
            self.doubts[name] = "range"
        elif allowance is not None and abs(figure - self.levels[name]) > allowance:
            self.doubts[name] = f"jump {shown(self.levels[name])}"
        else:
            seen["largest step"] += bool(allowance) and abs(figure - self.levels[name]) == allowance
            self.doubts.pop(name, None)
            self.levels[name] = figure

    def forget_figure(self, name):
        for known in self.figures, self.doubts:
            known.pop(name, None)

    def inputs(self, name):
        kind, text, *_ = self.definitions[name]
        return names_in(text) if kind == "DEFINE" else []

    def values(self):
        values = {}

        def work_out(name):
            kind, *details = self.definitions[name]
            for other in self.inputs(name):
                if other not in values:
                    work_out(other)
            if kind == "BASE":
                values[name] = "suspect" if name in self.doubts else self.figures.get(name, "quiet")
            else:
                values[name] = Fraction(*details) if kind == "SET" else calculate(*details, values)
                if not isinstance(values[name], str) and self.is_outside(name, values[name]):
                    values[name] = "suspect"
                    seen["formula outside"] += 1

        for name in self.definitions:
            work_out(name)
        return values

    def cycles(self, path, inputs):
        """Yields each way back from these inputs to the start of the path, from each member."""
        for name in set(inputs):
            if name == path[0]:
                yield from (path[start:] + path[:start] for start in range(len(path)))
            elif name in self.definitions:
                yield from self.cycles(path + [name], self.inputs(name))

    def store(self, name, definition):
        if self.definitions.get(name) != definition:
            self.forget_figure(name)
        self.definitions[name] = definition

    def base(self, name, feed):
        errors = [] if feed in FEEDS else ["unknown_feed"]
        if self.office.send(f"BASE {name} FROM {feed} QUIET 3600s", errors):
            self.store(name, ("BASE", feed))

    def set(self, name):
        amount = random_amount()
        errors = [f"outside_limit {name}"] if self.is_outside(name, Fraction(amount)) else []
        if self.office.send(f"SET {name} {amount}", errors):
            self.store(name, ("SET", amount))

    def define(self, name, choices):
        formula = random_expression(choices, 4), rng.choice(MODES), rng.choice(STEPS)
        inputs = names_in(formula[0])
        errors = [f"unknown_topic {other}" for other in set(inputs) - {name, *self.definitions}]
        errors += [f"cycle {' '.join(cycle)}" for cycle in self.cycles([name], inputs)]
        if self.office.send("DEFINE {} = {} ROUND {} TO {}".format(name, *formula), errors):
            self.store(name, ("DEFINE", *formula))

    def drop(self, name):
        errors = [f"in_use {user}" for user in self.definitions if name in self.inputs(user)]
        if name not in self.definitions:
            errors = [f"unknown_topic {name}"]
        if self.office.send(f"DROP {name}", errors):
            del self.definitions[name]
            self.limits.pop(name, None)
            self.levels.pop(name, None)
            self.forget_figure(name)

    def limit(self, name, limit):
        kind, *details = self.definitions.get(name, [None])
        errors = [] if kind else [f"unknown_topic {name}"]
        if kind == "SET" and limit and not limit[0] <= Fraction(*details) <= limit[1]:
            errors = [f"outside_limit {name}"]
        if self.office.send(limit_request(name, limit), errors):
            self.limits.pop(name, None)
            if limit:
                self.limits[name] = limit
            self.judge(name)

    def trust(self, name):
        amount = self.figures.get(name) if rng.random() < 0.5 else None
        amount = amount or Fraction(random_amount())
        errors = [f"outside_limit {name}"] if self.is_outside(name, amount) else []
        if name not in self.definitions:
            errors = [f"unknown_topic {name}"]
        elif self.definitions[name][0] != "BASE":
            errors = [f"not_base {name}"]
        if self.office.send(f"TRUST {name} {shown(amount)}", errors):
            self.levels[name] = amount
            self.judge(name)

    def check_lists(self):
        suspects = sorted(self.doubts.items())
        expected = [f"{name} {shown(self.figures[name])} {doubt}" for name, doubt in suspects]
        assert self.office.listing("SUSPECTS") == expected, expected
        seen.update(doubt.split()[0] for _, doubt in suspects)
        expected = [limit_request(*pair) for pair in sorted(self.limits.items())]
        assert self.office.listing("LIST")[len(self.definitions):] == expected, expected

    def random_figure(self, name):
        """Is often at the very edge of a jump, or just past it."""
        allowance = self.allowance(name)
        if allowance is None or rng.random() < 0.3:
            return random_amount()
        step = Fraction(int(allowance * 10**8) + rng.choice([0, 0, 0, 1]), 10**8)
        return shown(self.levels[name] + rng.choice([step, -step]))

    def topics_of(self, feed):
        return [name for name in self.definitions if self.definitions[name] == ("BASE", feed)]

    def tick(self, feed, names):
        tick = {name: self.random_figure(name) for name in names}
        own = {name: Fraction(tick[name]) for name in self.topics_of(feed) if name in tick}
        skipped = [name for name in tick if name not in own]
        errors = [] if own else [f"not_yours {names[0]}"]
        ok = " ".join(["OK skipped", *skipped]) if skipped else "OK"
        request = " ".join(["TICK", *(f"{name}={amount}" for name, amount in tick.items())])
        if self.feeds[feed].send(request, errors, ok):
            self.figures.update(own)
            for name in own:
                self.judge(name)
            seen["TICK skipped"] += bool(skipped)


def take_random_step(shop, counters):
    position, feed = rng.randrange(len(BASES), len(TOPICS)), rng.choice(FEEDS)
    name = TOPICS[position]

    # A careless request can name any topic at all, and so is often refused.
    is_careless = rng.random() < 0.2

    def usually(names):
        return TOPICS if is_careless or not names else names

    kinds = ["TICK", "DEFINE", "SET", "DROP", "BASE", "WATCH", "LIMIT", "TRUST"]
    [kind] = rng.choices(kinds, [50, 22, 6, 6, 4, 12, 15, 10])
    if kind == "TICK":
        own = shop.topics_of(feed)
        names = rng.sample(own, rng.randint(0, len(own)))
        names += rng.choices(usually(own), k=rng.randint(1, 3))
        shop.tick(feed, rng.sample(names, len(names)))
    elif kind == "DEFINE":
        shop.define(name, usually([each for each in TOPICS[:position] if each in shop.definitions]))
    elif kind == "SET":
        shop.set(rng.choice(usually([name])))
    elif kind == "DROP":
        shop.drop("typo" if is_careless else rng.choice(TOPICS))
    elif kind == "BASE":
        shop.base(rng.choice(usually(BASES)), rng.choice([feed] * 5 + ["nobody"]))
    elif kind == "LIMIT":
        shop.limit(rng.choice([name, rng.choice(BASES)]), random_limit())
    elif kind == "TRUST":
        shop.trust(rng.choice([*usually(BASES), "typo"]))
    else:
        names = rng.sample(usually(list(shop.definitions)), rng.choice([0, 1, 15, 15, 15]))
        rng.choice(counters).watch(names, shop.definitions)


def check():
    shop, counters = Shop(), [Counter() for _ in range(3)]
    for position, name in enumerate(TOPICS):
        if name in BASES:
            shop.base(name, FEEDS[position % 2])
        else:
            shop.define(name, TOPICS[:position])

    for _ in range(8000):
        take_random_step(shop, counters)
        values = shop.values()
        for counter in counters:
            counter.check(values)
        shop.check_lists()
        watched = {name for counter in counters for name in counter.watched}
        status = shop.office.ask("STATUS")
        assert status.startswith(f"OK topics={len(values)} watched={len(watched)} "), status

    for counter in counters:
        counter.watch([], shop.definitions)  # A stray batch would come before this reply.

    assert seen["rate"] > 10_000 and seen["negative"] > 5_000, seen
    for outcome in OUTCOMES:
        assert seen[outcome] >= 10, f"{outcome} came up only {seen[outcome]} times"


tokens = {
    "OFFICE_TOKENS": "meera:secret-token-of-office",
    "FEED_TOKENS": "metals:secret-token-of-metals,forex:secret-token-of-forex",
    "COUNTER_TOKENS": "shops:secret-token-of-counter",
}
command = [os.environ["PROGRAM"], "--listen", f"127.0.0.1:{PORT}"]
with subprocess.Popen(command, env=os.environ | tokens, stdout=subprocess.PIPE) as broker:
    try:
        assert broker.stdout.readline().startswith(b"listening"), "the broker didn't start"
        check()
    finally:
        broker.terminate()
assert broker.returncode == 0, "the broker didn't stop cleanly"
