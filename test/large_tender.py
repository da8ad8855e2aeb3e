#!/usr/bin/env python3
# Runs the built program on a tender far larger than a real one, and compares every place, total
# and rejection in its report with what Python's exact fractions give.
import json
import os
import random
import re
import subprocess
from bisect import bisect_right
from collections import Counter
from fractions import Fraction
from itertools import count
from math import floor

BID_COUNT = 10_000
rng = random.Random(2027)

evaluators = ["Ana", "Ben", "Chidi", "Dara", "Eli"]
criteria = [
    {"name": f"C{n}", "weight": "7.5", "max_mark": rng.choice([3, 7, 10])} for n in range(8)
]
rules = {
    "title": "Large",
    "currency": "EUR",
    "deadline": "2027-01-05T12:00:00Z",
    "price_weight": 40,
    "criteria": criteria,
    "evaluators": evaluators,
    "tie_breaks": ["earlier_receipt"],
}

bids = []
for n in range(BID_COUNT):
    price = f"{rng.randrange(10**6, 10**9)}.{rng.randrange(100):02}"
    marks = {
        c["name"]: {e: str(rng.randrange(c["max_mark"] * 10) / 10) for e in evaluators}
        for c in criteria
    }
    if n % 3 == 2:  # A copy makes equal totals, some of which the tie-break separates.
        price, marks = bids[-1]["price"], bids[-1]["marks"]
    hour = rng.choice([10, 11, 12, 13])
    if hour > 12 and n % 3 == 0:
        price = "0.01"
    received = f"2027-01-05T{hour}:00:00Z"
    bids.append({"bidder": f"B{n}", "received": received, "price": price, "marks": marks})


def run_program(*options):
    for name, content in [("rules.json", rules), ("bids.json", bids)]:
        with open(name, "w") as file:
            json.dump(content, file)

    command = [os.environ["PROGRAM"], *options, "rules.json", "bids.json"]
    return subprocess.run(command, capture_output=True, encoding="utf-8")


def average(bid, c):
    return sum(map(Fraction, bid["marks"][c["name"]].values())) / len(evaluators)


quality = {
    bid["bidder"]: sum(Fraction(c["weight"]) * average(bid, c) / c["max_mark"] for c in criteria)
    for bid in bids
}


def check_ranking(run, eligible):
    lowest = min(Fraction(bid["price"]) for bid in eligible)

    def merit(bid):
        total = 40 * lowest / Fraction(bid["price"]) + quality[bid["bidder"]]
        return total, -int(bid["received"][11:13])

    merits = {bid["bidder"]: merit(bid) for bid in eligible}
    ascending = sorted(merits.values())
    places = {name: 1 + len(merits) - bisect_right(ascending, m) for name, m in merits.items()}
    sharing = Counter(places.values())
    leaders = [name for name, place in places.items() if place == 1]

    assert run.returncode == (0 if len(leaders) == 1 else 1), run.stderr
    assert re.findall(r"^WINNER: (.*)", run.stdout, re.M) == (leaders if len(leaders) == 1 else [])

    rows = re.findall(r"^  (\d+)( \(tie\))? +(B\d+) +\S+ EUR +(\d+\.(\d+))$", run.stdout, re.M)
    assert [row[2] for row in rows] == sorted(places, key=places.get)
    for place, tie, name, total, decimals in rows:
        assert int(place) == places[name], name
        assert bool(tie) == (sharing[places[name]] > 1), name
        assert abs(Fraction(total) - merits[name][0]) <= Fraction(1, 2 * 10 ** len(decimals)), name
    assert len({row[3] for row in rows}) == len({total for total, _ in ascending})


on_time = [bid for bid in bids if bid["received"] <= rules["deadline"]]
run = run_program()
check_ranking(run, on_time)
rejected = re.findall(r"^  (B\d+), received .*\n    - Late", run.stdout, re.M)
assert rejected == [bid["bidder"] for bid in bids if bid["received"] > rules["deadline"]]


def shortfalls(bid):
    figures = [(average(bid, c), c["min_mark"]) for c in criteria if "min_mark" in c]
    figures.append((quality[bid["bidder"]], rules["min_quality"]))
    return [(shown_below(v, least), least) for v, least in figures if v < Fraction(least)]


def shown_below(value, least):
    for places in count(2):
        units = floor(value * 10**places + Fraction(1, 2))
        if Fraction(units, 10**places) < Fraction(least):
            return f"{units // 10**places}.{units % 10**places:0{places}}"


# The same tender with minimums, in both stages.
rules["min_quality"] = "28"
criteria[1]["min_mark"], criteria[6]["min_mark"] = "1.2", "1.5"
short = {bid["bidder"]: shortfalls(bid) for bid in bids}
passing = [bid for bid in on_time if not short[bid["bidder"]]]

full, first = run_program(), run_program("--quality")
check_ranking(full, passing)
assert first.returncode == 0
assert re.findall(r"^  - (B\d+)$", first.stdout, re.M) == [bid["bidder"] for bid in passing]
for run in [full, first]:
    shown = re.findall(r"^    - Below the minimum: .* (\S+), and .* (\S+)$", run.stdout, re.M)
    assert shown == [figure for figures in short.values() for figure in figures]


# With a rule for low prices too. Once they're explained, the rule only adds its row to the report.
rules["low_price_percent"] = "37.5"
prices = {bid["bidder"]: Fraction(bid["price"]) for bid in passing}
total = sum(prices.values())
averages = {name: (total - price) / (len(prices) - 1) for name, price in prices.items()}
low = [name for name, price in prices.items() if 1 - price / averages[name] > Fraction(375, 1000)]

held = run_program()
assert held.returncode == 1 and low
shown = re.findall(r"^  - (B\d+): .* average of (\S+) EUR, and needs explaining$", held.stdout, re.M)
assert [name for name, _ in shown] == low
for name, figure in shown:
    assert 100 * Fraction(figure.replace(",", "")) == floor(100 * averages[name] + Fraction(1, 2))

for name in low:
    bids[int(name[1:])]["price_explained"] = True
released = run_program()
assert released.returncode == full.returncode
assert re.sub(r"^  Low price .*\n", "", released.stdout, flags=re.M) == full.stdout
