#!/usr/bin/env python3
"""Compares the built program with a plain simulation that shares no code or luck with it, and
checks that shuffling a large sheet changes no byte of its quote."""
import json
import math
import os
import random
import re
import subprocess

rng = random.Random(1)


def make_sheet(task_count, risk_count, feature_count, trials):
    risks = [
        {"name": f"risk {n}", "chance": rng.randint(5, 60), "impact": rng.randint(10, 150)}
        for n in range(risk_count)
    ]
    features = [{"name": f"feature {n}", "is_on": n % 2 == 0} for n in range(feature_count)]
    tasks = []
    for n in range(task_count):
        low, likely, high = sorted(rng.sample(range(40), 3))
        tasks.append({
            "name": f"task {n}",
            "days": {"low": low, "likely": likely, "high": high},
            "feature": features[n // 3 % feature_count]["name"] if n % 3 == 0 else None,
            "risks": [risk["name"] for risk in rng.sample(risks, rng.randint(0, 2))],
        })
    return {"terms": {"trials": trials}, "tasks": tasks, "risks": risks, "features": features}


def quote_of(sheet, timeout=None):
    with open("sheet.json", "w") as file:
        json.dump(sheet, file)
    command = [os.environ["PROGRAM"], "sheet.json", "--print"]
    return subprocess.check_output(command, timeout=timeout).decode()


def one_trial(sheet):
    struck = [risk for risk in sheet["risks"] if rng.random() * 100 < risk["chance"]]
    off = [feature["name"] for feature in sheet["features"] if not feature["is_on"]]
    total = 0
    for task in sheet["tasks"]:
        if task["feature"] not in off:
            days = task["days"]
            growth = sum(risk["impact"] for risk in struck if risk["name"] in task["risks"])
            total += rng.triangular(days["low"], days["high"], days["likely"]) * (1 + growth / 100)
    return total


sheet = make_sheet(12, 3, 2, trials=100_000)
totals = [one_trial(sheet) for _ in range(50_000)]
quote = quote_of(sheet)
figures = re.findall(r"^ +(\d+)% +([\d ,]+)$", quote, re.M)
figures.append(("80", re.search(r"pays for ([\d ,]+) person-days", quote)[1]))
assert len(figures) == 8, quote
for confidence, shown in figures:
    effort = float(shown.replace(" ", "").replace(",", "."))
    covered = 100 * sum(total <= effort for total in totals) / len(totals)
    # One point is over three standard errors at every level.
    assert abs(covered - int(confidence)) < 1, (confidence, shown, covered)

# With 100 trials, the price at C% is that of place C. So the prices show where each range should end.
quotes = {c: quote_of({**sheet, "terms": {"trials": 100, "confidence": c}}) for c in range(1, 100)}
prices = {c: re.search(r"Net price +(.+) zł", quote)[1] for c, quote in quotes.items()}
for place, quote in quotes.items():
    margin = math.ceil(3 * math.sqrt(100 * place * (100 - place)) / 100)
    has_range = 1 <= place - margin and place + margin <= 100
    assert ("Another seed" in quote) == has_range == ("Too few trials" not in quote), quote
    if has_range and place + margin in prices:
        shown = [prices[at] for at in (place - margin, place, place + margin)]
        low, net, high = (int(re.sub(r"\D", "", price)) for price in shown)
        ends = f"{shown[0]} to {shown[2]} zł net."
        assert f"Another seed could give about {ends}" in quote, quote
        is_lucky = any(abs(end - net) * 20 > net for end in (low, high))
        assert (f"The price hangs on the seed: {ends}" in quote) == is_lucky, quote

sheet = make_sheet(2000, 50, 50, trials=10_000)
quote = quote_of(sheet)
for rows in "tasks", "risks", "features":
    rng.shuffle(sheet[rows])
assert quote_of(sheet) == quote

# Each risk here touches few of the features, so this is little more work than its tasks are.
quote_of(make_sheet(1000, 1000, 1000, trials=10_000), timeout=30)
