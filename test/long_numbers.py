#!/usr/bin/env python3
# Runs the built program with each kind of number very long. Where that leaves two totals that only
# differ far beyond the point, the report still has to tell them apart, and in good time.
import json
import os
import re
import subprocess

ZEROS = "0" * 100_000
NINES = "9" * len(ZEROS)


def report_for(
    price="5", mark="5", price_weight="40", weight="60", max_mark="10", least=None, low=None
):
    rules = {
        "title": "Long",
        "currency": "EUR",
        "deadline": "2027-01-05T12:00:00Z",
        "low_price_percent": low,
        "price_weight": price_weight,
        "criteria": [{"name": "Method", "weight": weight, "max_mark": max_mark, "min_mark": least}],
        "min_quality": least and "30",
        "evaluators": ["Ana"],
    }
    bids = [
        {"bidder": b, "received": rules["deadline"], "price": p, "marks": {"Method": {"Ana": m}}}
        for b, p, m in [("Behind", price, mark), ("Ahead", "5", "5")]
    ]
    for name, content in [("rules.json", rules), ("bids.json", bids)]:
        with open(name, "w") as file:
            json.dump(content, file)

    command = [os.environ["PROGRAM"], "rules.json", "bids.json"]
    return subprocess.run(command, capture_output=True, encoding="utf-8", timeout=30).stdout


def run(**numbers):
    report = report_for(**numbers)
    assert "\nWINNER: Ahead\n" in report
    first, second = re.findall(r" EUR +([\d.]+)$", report, re.M)
    assert first != second and len(first) < 1.2 * len(ZEROS)


run(price=f"5.{ZEROS}1")
run(mark=f"4.{NINES}")
run(mark="4", max_mark=f"1{ZEROS}")
run(mark="4", price_weight=f"99.{NINES}9", weight=f"0.{ZEROS}1")
run(price="6", price_weight=f"0.{ZEROS}1", weight=f"99.{NINES}9")

# So does a figure that only falls short of its minimum far beyond the point.
SIXES = "6" * len(ZEROS)
report = report_for(mark=f"4.{NINES}", least="5")
assert f"Method is 4.{NINES}, and" in report and f"points are 29.{NINES[1:]}, and" in report
assert f"Method is 4.{SIXES}, and" in report_for(mark=f"4.{SIXES}", least=f"4.{SIXES}1")

# A price may be low by its last decimal, or by the percentage's.
assert "Behind: 3.9" in report_for(price=f"3.{NINES}", low="20")
assert "Behind: 4 EUR is more" in report_for(price="4", low=f"19.{NINES}")
assert "\nWINNER: Behind\n" in report_for(price=f"4.{ZEROS}", low=f"20.{ZEROS}")
