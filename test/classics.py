#!/usr/bin/env python3
# Solves well-known games, each of which has to take under ten seconds.
import itertools
import random

from harness import expect, finish, run
from open_turns import PLAYERS, rows, scores, turns


def zero_sum(won):
    return f"score {won:.6f}, {-won:.6f}"


def leduc(ranks, score=zero_sum):
    cards, ids = range(ranks), itertools.count()
    lines = ["turn x: chance", f"  {', '.join(map(str, cards))}: seen by Ann", "turn y: chance"]

    # Returns the ways that the round can go on.
    def betting(condition, pot, size, who=0, bets=0):
        turn, ends = f"t{next(ids)}", []
        actions = ["fold", "call", "bet"][: 4 - bets] if bets else ["check", "bet"]
        lines.append(f"turn {turn}: {PLAYERS[who]}{condition}")
        lines.append(f"  {', '.join(actions)}: seen by everyone")
        for action in actions:
            after = f" if {turn} is {action}"
            if action == "fold":
                lines.append(score((pot - size) * (1 if who else -1)) + after)
            elif action == "bet":
                ends += betting(after, pot + size, size, 1 - who, bets + 1)
            elif action == "check" and not who:
                ends += betting(after, pot, size, 1)
            else:
                ends.append((after, pot))
        return ends

    for c in cards:
        lines += [f"  {c} if x is {c}: seen by Bob", f"  {c} if x is not {c}: seen by Bob: odds 2"]
    first_round = betting("", 1, 2)
    lines.append("turn z: chance")
    for c in cards:
        one_left = f"x is {c} and y is not {c} or x is not {c} and y is {c}"
        lines.append(f"  {c} if {one_left}: seen by everyone")
        lines.append(f"  {c} if x is not {c} and y is not {c}: seen by everyone: odds 2")
    for after, pot in [end for start in first_round for end in betting(*start, 4)]:
        for x, y, z in itertools.product(cards, repeat=3):
            won = 0 if x == y else pot if (x == z, x) > (y == z, y) else -pot
            if not x == y == z:
                lines.append(f"{score(won)}{after} and x is {x} and y is {y} and z is {z}")
    return "\n".join(lines)


def duel(n, score=zero_sum):
    paces = range(1, n + 1)
    actions = f"  {', '.join(map(str, paces))}: seen by nobody"
    lines = ["turn a: Ann", actions, "turn b: Bob", actions]
    for a, b in itertools.product(paces, paces):
        won = (a - b) / n + ((a < b) - (a > b)) * a * b / n / n
        lines.append(f"{score(won)} if a is {a} and b is {b}")
    return "\n".join(lines)


def open_turns(n, score=zero_sum):
    return "\n".join(turns(n) + scores(rows(n), score))


# The program checks that its plan is exactly stable, and fails if it isn't.
def solve(name, game, ann_expects=""):
    first_line = run(name, "players Ann, Bob\n" + game, "--solve").partition("\n")[0]
    expect(name, first_line.startswith(f"Ann expects {ann_expects}"), first_line)


solve("Leduc poker, three ranks", leduc(3), "-0.086")
solve("Leduc poker, five ranks", leduc(5), "-0.113")
solve("the silent duel", duel(80), "0.000")
solve("twelve open turns", open_turns(12), "-3.000")

# Nor does an edit bring the wait back, whether it changes the scores, the odds or the size.
rng = random.Random(1)
for edit, score in [
    ("a rake", lambda won: f"score {min(won, 0.95 * won):.6f}, {min(-won, -0.95 * won):.6f}"),
    ("near ties", lambda won: zero_sum(won + rng.randint(-999, 999) / 10**6)),
    ("large scores", lambda won: zero_sum(won * 10**6 + 10**9)),
    ("random scores", lambda won: zero_sum(rng.randint(-99, 99))),
]:
    for game, size in [(leduc, 5), (duel, 80), (open_turns, 12)]:
        solve(f"{game.__name__} with {edit}", game(size, score))

for line, odds in [("4: seen by Ann", "1, 1000000, 7, 999983, 500"), ("by everyone", "1, 999983")]:
    solve(f"leduc with odds {odds}", leduc(5).replace(line, f"{line}: odds {odds}", 1))

solve("a longer duel", duel(100), "0.000")
solve("sixteen open turns", open_turns(16))

finish()
