#!/usr/bin/env python3
# Solves Kuhn poker with 13 cards, which has 780 endings and has to take under ten seconds.
import itertools
import pathlib
import random

from harness import expect, finish, run

BETTING = """\
turn opening: Ann
  check, bet: seen by everyone
turn after a bet: Bob if opening is bet
  call, fold: seen by everyone
turn after a check: Bob if opening is check
  check, bet: seen by everyone
turn last word: Ann if after a check is bet
  call, fold: seen by everyone
"""


def kuhn(odds, scores, betting=BETTING):
    deals = list(itertools.permutations(range(13), 2))
    game = "players Ann, Bob\nturn deal: chance\n"
    for hers, his in deals:
        game += f"  {hers} {his}: seen by Ann as {hers}, Bob as {his}: odds {odds()}\n"
    game += betting
    for hers, his in deals:
        showdown = 1 if hers > his else -1
        for won, test in [
            (1, "after a bet is fold"),
            (-1, "last word is fold"),
            (showdown, "after a check is check"),
            (2 * showdown, "after a bet is call"),
            (2 * showdown, "last word is call"),
        ]:
            game += f"score {scores(won)} if deal is {hers} {his} and {test}\n"
    return game


# Returns the report's lines.
def solve(name, game):
    picture = pathlib.Path("kuhn.svg")
    picture.write_text("")
    report, again = [run(name, game, "--solve", "-o", picture, by_the_clock=True) for _ in range(2)]
    expect(name, report == again, "one game gave two plans")
    percentages = picture.read_text("utf-8").count('class="percentage"')
    expect(name, percentages == 156 * 9, "not every branch has a percentage")
    return report.splitlines()


# Ann expects -5/78. The report has 52 enclosures, each with two actions.
plain = solve("plain", kuhn(lambda: 1, lambda won: f"{won}, {-won}"))
expect("plain", plain[:2] == ["Ann expects -0.064", "Bob expects 0.064"], plain)
expect("plain", len(plain) == 2 + 52 * 3, plain)

# The fractions are longest with large odds, and with large scores that don't cancel out.
rng = random.Random(1)


def large(won):
    return f"{won * 4 * 10**12 + rng.randrange(10**12)}.{rng.randrange(10**6):06}"


def uneven_kuhn(betting=BETTING):
    return kuhn(lambda: rng.randint(1, 10**6), lambda won: f"{large(won)}, {large(-won)}", betting)


uneven = solve("uneven", uneven_kuhn())
expect("uneven", uneven[2:3] == ["Other plans may be stable too"], uneven)
expect("uneven", len(uneven) == 3 + 52 * 3, uneven)


# Each player has habits with every other card. No two have the same odds, so few factors cancel.
def with_habits(turn, actions):
    lines = turn + "\n"
    for card in range(13):
        others = [other for other in range(13) if other != card]
        deals = [f"{card} {other}" if ": Ann" in turn else f"{other} {card}" for other in others]
        odds = f": odds {rng.randint(1, 10**6)}, {rng.randint(1, 10**6)}" if card % 2 else ""
        lines += actions.replace(":", f" if deal is {' or '.join(deals)}:") + odds + "\n"
    return lines


rules = BETTING.splitlines()
betting = "".join(map(with_habits, rules[::2], rules[1::2]))
habitual = solve("with habits", uneven_kuhn(betting))
expect("with habits", sum("(habit)" in line for line in habitual) == 4 * 6, habitual)
expect("with habits", len(habitual) == 3 + 52 * 3, habitual)

finish()
