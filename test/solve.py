#!/usr/bin/env python3
# Solves Kuhn poker with 13 cards, which has 780 endings and has to take under ten seconds.
import itertools
import os
import random
import subprocess
import sys

BETTING = """\
turn opening: Ann
  check, bet: seen by everyone
turn after a bet: Bob if opening is bet
  call, fold: seen by everyone
turn after a check: Bob if opening is check
  check, bet: seen by everyone
turn last word: Ann if after a check is bet
  call, fold: seen by everyone
"""


def kuhn(odds, scores, betting=BETTING):
    deals = list(itertools.permutations(range(13), 2))
    game = "players Ann, Bob\nturn deal: chance\n"
    for hers, his in deals:
        game += f"  {hers} {his}: seen by Ann as {hers}, Bob as {his}: odds {odds()}\n"
    game += betting
    for hers, his in deals:
        showdown = 1 if hers > his else -1
        for won, test in [
            (1, "after a bet is fold"),
            (-1, "last word is fold"),
            (showdown, "after a check is check"),
            (2 * showdown, "after a bet is call"),
            (2 * showdown, "last word is call"),
        ]:
            game += f"score {scores(won)} if deal is {hers} {his} and {test}\n"
    return game


def solve(game):
    command = [os.environ["PROGRAM"], "--solve", "-o", "kuhn.svg"]
    report, again = [
        subprocess.check_output(command, input=game, text=True, timeout=10) for _ in range(2)
    ]
    if report != again:
        sys.exit("one game gave two plans")
    with open("kuhn.svg", encoding="utf-8") as file:
        if file.read().count('class="percentage"') != 156 * 9:
            sys.exit("not every branch has a percentage")
    return report.splitlines()


# Ann expects -5/78. The report has 52 enclosures, each with two actions.
plain = solve(kuhn(lambda: 1, lambda won: f"{won}, {-won}"))
if plain[:2] != ["Ann expects -0.064", "Bob expects 0.064"] or len(plain) != 2 + 52 * 3:
    sys.exit(f"the report is wrong: {plain}")

# The fractions are longest with large odds, and with large scores that don't cancel out.
rng = random.Random(1)


def large(won):
    return f"{won * 4 * 10**12 + rng.randrange(10**12)}.{rng.randrange(10**6):06}"


uneven = solve(kuhn(lambda: rng.randint(1, 10**6), lambda won: f"{large(won)}, {large(-won)}"))
if uneven[2] != "Other plans may be stable too" or len(uneven) != 3 + 52 * 3:
    sys.exit(f"the report is wrong: {uneven}")


# Each player has habits with every other card. No two have the same odds, so few factors cancel.
def with_habits(turn, actions):
    lines = turn + "\n"
    for card in range(13):
        others = [other for other in range(13) if other != card]
        deals = [f"{card} {other}" if ": Ann" in turn else f"{other} {card}" for other in others]
        odds = f": odds {rng.randint(1, 10**6)}, {rng.randint(1, 10**6)}" if card % 2 else ""
        lines += actions.replace(":", f" if deal is {' or '.join(deals)}:") + odds + "\n"
    return lines


rules = BETTING.splitlines()
betting = "".join(map(with_habits, rules[::2], rules[1::2]))
habitual = solve(
    kuhn(lambda: rng.randint(1, 10**6), lambda won: f"{large(won)}, {large(-won)}", betting)
)
if sum("(habit)" in line for line in habitual) != 4 * 6 or len(habitual) != 3 + 52 * 3:
    sys.exit(f"the report is wrong: {habitual}")
