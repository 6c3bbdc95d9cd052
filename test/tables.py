#!/usr/bin/env python3
# Draws games whose scores are a table. Each has 65,536 endings, and has to take under ten seconds.
import itertools
import os
import random
import re
import resource
import subprocess
import sys


# This counts the program's own time, since the other scripts are running too.
def limit_time():
    resource.setrlimit(resource.RLIMIT_CPU, (10, 10))


def turn(index, actions="ab"):
    mover = ["Ann", "Bob"][index % 2]
    return f"turn t{index}: {mover}\n  {', '.join(actions)}: seen by everyone"


def tests(play):
    return [f"t{index} is {action}" for index, action in enumerate(play)]


def won(row):
    return row * row % 19 - 9


def scores(rows):
    return [f"score {won(k)}, {-won(k)} if {' and '.join(row)}" for k, row in enumerate(rows)]


failures = []


def draw(name, lines):
    game = "\n".join(["players Ann, Bob"] + lines).encode()
    run = subprocess.run(
        os.environ["PROGRAM"], input=game, capture_output=True, preexec_fn=limit_time
    )
    drawn = re.findall('class="score"[^>]*>([^<]*)', run.stdout.decode().replace("−", "-"))
    if run.returncode != 0 or run.stderr:
        failures.append(f"{name}: too slow, or refused: {run.returncode} {run.stderr[:200]}")
    elif [int(score) for score in drawn] != [sign * won(k) for sign in (1, -1) for k in range(65536)]:
        failures.append(f"{name}: the scores are wrong")


turns = [turn(index) for index in range(16)]
table = [tests(play) for play in itertools.product("ab", repeat=16)]
draw("sixteen turns", turns + scores(table))

# The time doesn't depend on how the table is written.
rng = random.Random(1)
draw("shuffled", turns + rng.sample(scores(rng.sample(row, 16) for row in table), 65536))
draw("with not", turns + [line.replace("is b", "is not a") for line in scores(table)])

by_score = {}
for k, row in enumerate(table):
    by_score.setdefault(won(k), []).append(" and ".join(row))
draw("with or", turns + [f"score {n}, {-n} if {' or '.join(rows)}" for n, rows in by_score.items()])

paces = [str(pace) for pace in range(256)]
square = [tests(play) for play in itertools.product(paces, paces)]
draw("256 by 256", [turn(0, paces), turn(1, paces)] + scores(square))

# Each opening leads to its own turns and its own table, which doesn't mention the opening.
parts = [turn(0, "wxyz")]
for part, opening in enumerate("wxyz"):
    for index in range(14):
        parts.append(f"turn {opening}{index}: Bob if t0 is {opening}\n  a, b: seen by Ann")
    for k, play in enumerate(itertools.product("ab", repeat=14), start=part << 14):
        row = [f"{opening}{index} is {action}" for index, action in enumerate(play)]
        parts.append(f"score {won(k)}, {-won(k)} if {' and '.join(row)}")
draw("four tables", parts)

sys.exit("\n".join(failures) or 0)
