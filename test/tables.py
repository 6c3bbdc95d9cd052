#!/usr/bin/env python3
# Draws games whose scores are a table. Each has 65,536 endings, and has to take under ten seconds.
import itertools
import random
import re

from harness import expect, finish, run
from open_turns import rows, scores, turn, turns, won


def draw(name, lines):
    picture = run(name, "\n".join(["players Ann, Bob"] + lines))
    drawn = re.findall('class="score"[^>]*>([^<]*)', picture.replace("−", "-"))
    wanted = [sign * won(k) for sign in (1, -1) for k in range(65536)]
    expect(name, [int(score) for score in drawn] == wanted, "the scores are wrong")


sixteen, table = turns(16), rows(16)
draw("sixteen turns", sixteen + scores(table))

# The time doesn't depend on how the table is written.
rng = random.Random(1)
draw("shuffled", sixteen + rng.sample(scores(rng.sample(row, 16) for row in table), 65536))
draw("with not", sixteen + [line.replace("is b", "is not a") for line in scores(table)])

by_score = {}
for k, row in enumerate(table):
    by_score.setdefault(won(k), []).append(" and ".join(row))
draw("with or", sixteen + [f"score {n}, {-n} if {' or '.join(ifs)}" for n, ifs in by_score.items()])

paces = [str(pace) for pace in range(256)]
draw("256 by 256", turns(2, paces) + scores(rows(2, paces)))

# Each opening leads to its own turns and its own table, which doesn't mention the opening.
parts = [turn(0, "wxyz")]
for part, opening in enumerate("wxyz"):
    for index in range(14):
        parts.append(f"turn {opening}{index}: Bob if t0 is {opening}\n  a, b: seen by Ann")
    for k, play in enumerate(itertools.product("ab", repeat=14), start=part << 14):
        row = [f"{opening}{index} is {action}" for index, action in enumerate(play)]
        parts.append(f"score {won(k)}, {-won(k)} if {' and '.join(row)}")
draw("four tables", parts)

finish()
