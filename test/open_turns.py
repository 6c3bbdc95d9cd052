# Games in which Ann and Bob take turns in the open, and a table gives each ending its own score.
import itertools

PLAYERS = ["Ann", "Bob"]


def turn(index, actions):
    return f"turn t{index}: {PLAYERS[index % 2]}\n  {', '.join(actions)}: seen by everyone"


def turns(count, actions="ab"):
    return [turn(index, actions) for index in range(count)]


# The table's rows, each of which has the tests that pick out one ending.
def rows(count, actions="ab"):
    plays = itertools.product(actions, repeat=count)
    return [[f"t{index} is {action}" for index, action in enumerate(play)] for play in plays]


# Ann's score in the row with this number.
def won(number):
    return number * number % 19 - 9


def scores(rows, score=lambda won: f"score {won}, {-won}"):
    return [f"{score(won(number))} if {' and '.join(row)}" for number, row in enumerate(rows)]
