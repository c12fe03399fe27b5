#!/usr/bin/env python3
"""Checks the built program's fair rates against Python's fractions, over very many positions, and
that a file of counts which can't be read holds up no decision. Set POSITIONS for a larger run.
"""
import json, os, random, subprocess
from fractions import Fraction

PROGRAM = os.environ["PROGRAM"]
POSITIONS = int(os.environ.get("POSITIONS", 5000))
AT = "2027-01-08T09:00:00Z"


def command(*words):
    done = subprocess.run([PROGRAM, *words], check=True, capture_output=True, text=True, timeout=60)
    return done.stdout


def record(story, action, **fields):
    with open("trials/journal.jsonl", "a") as journal:
        print(json.dumps({"at": AT, "story": story, "action": action, **fields}), file=journal)


def start_trial(story):
    command("submit", story, "A", "B", "C", "D")
    record(story, {"change": "admit"})
    record(story, {"change": {"confirm": [2, AT]}})


def draw_count(headline, position):
    views = random.randint(1, 3000)
    clicks = random.randint(0, views // 5)
    return {"headline": headline, "position": position, "views": views, "clicks": clicks}


random.seed(1)
counts = {n: [draw_count(n, position) for position in range(POSITIONS)] for n in (1, 2, 3, 4)}
start_trial("big")
record("big", {"change": "expire"}, counts=sum(counts.values(), []))
command("withdraw", "big", "1")
del counts[1]

weights = [min(count["views"] for count in row) for row in zip(*counts.values())]
rates = {
    n: sum(Fraction(w * c["clicks"], c["views"]) for w, c in zip(weights, own)) / sum(weights)
    for n, own in counts.items()
}
leader = max(rates, key=rates.get)
lines = command("report", "big").splitlines()
assert f"headline {leader} stays" in lines[0], lines
for n, rate in rates.items():
    ending = f"fair rate {int(rate * 10_000 + Fraction(1, 2)) / 100:.2f}%"
    assert lines[2 * n + 1].endswith(ending + (", leads" if n == leader else "")), lines

# Nobody writes to this pipe, so a plain read would never end.
start_trial("storm")
os.mkfifo("trials/counts.json")
command("override", "storm", "2")
assert "headline 2 stays" in command("status", "storm")
