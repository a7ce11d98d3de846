#!/usr/bin/env python3
"""Opens and exports an offer of 120 tasks and ten options on a pseudo-terminal, and compares its
prices with the firm's quotes for some picks. Then it gives them list prices."""
import json
import os
import random
import re
import subprocess
import time

import terminal

rng = random.Random(1)
risks = [{"name": f"risk {n}", "chance": rng.randint(5, 40), "impact": 80} for n in range(9)]
tasks = [
    {
        "name": f"task {n}",
        "days": dict(zip(["low", "likely", "high"], sorted(rng.sample(range(40), 3)))),
        "feature": f"feature {n % 10}" if n < 60 else None,
        "risks": [risk["name"] for risk in rng.sample(risks, 2)],
    }
    for n in range(120)
]


def write_sheet(path, pick, **fields):
    features = [{"name": f"feature {n}", "is_on": n in pick, **fields} for n in range(10)]
    with open(path, "w") as file:
        json.dump({"tasks": tasks, "risks": risks, "features": features}, file)


def printed(path, flag):
    return subprocess.check_output([terminal.PROGRAM, path, flag]).decode()


def grosze(label, document):
    return [int(re.sub(r"\D", "", price)) for price in re.findall(f"{label} (.+) zł", document)]


os.mkdir("plans")
write_sheet("plans/large.json", [])
program, keyboard = terminal.start("plans/large.json")
started = time.monotonic()
os.write(keyboard, b"o")
terminal.wait_for(b"Confidence", keyboard)
took = time.monotonic() - started
assert took < 5, took

os.write(keyboard, b"xq")
output = terminal.read_to_end(keyboard)
assert program.wait() == 0, output
with open("large.offer.txt", "rb") as file:
    offer = file.read().decode()
assert offer == printed("plans/large.json", "--print-offer")

base, *options = grosze("Cena netto", offer)
assert len(options) == 10, offer
for size in range(11):
    pick = rng.sample(range(10), size)
    write_sheet("picked.json", pick)
    [quoted] = grosze("Net price", printed("picked.json", "--print"))
    assert quoted <= base + sum(options[n] for n in pick), pick

for list_price in 100_000_000, 99_999_999.99:
    write_sheet("listed.json", [], list_price=list_price)
    listed = printed("listed.json", "--print-offer")
    assert grosze("Cena netto", listed) == [base] + [round(100 * list_price)] * 10, listed
    assert printed("listed.json", "--print") == printed("plans/large.json", "--print")

write_sheet("free.json", [], list_price=0)
refused = subprocess.run([terminal.PROGRAM, "free.json", "--print-offer"], capture_output=True)
assert (refused.returncode, refused.stdout) == (1, b""), refused
assert refused.stderr.count(b"calculated") == 10, refused

# --offer may name a file outside the working folder, but not a link to where the quote will go.
os.chdir("plans")
os.symlink("quote.txt", "../link")
terminal.run("oxq", "large.json", "--offer", "../link", "--quote", "../quote.txt")
terminal.run("oxq", "large.json", "--offer", "../offer.txt", "--quote", "../quote.txt")
assert os.path.exists("../offer.txt") and not os.path.exists("../quote.txt")
