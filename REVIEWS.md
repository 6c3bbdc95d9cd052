# Reviews

These describe the program as it was then. README.md has today's rules and times.

## 2027-01-09, after habits (22d2ad2)

One bug, which is about time. I saw no wrong answer, panic or wrong picture.

### Bug: `--solve` takes minutes on Leduc poker, where a second would do
**Input.** Leduc poker is the usual next step after Kuhn poker: one private card each, one shared
card, and two rounds of betting. Its scores are whole numbers from -13 to 13, and add up to 0. Save
the script below as leduc.py, and run `python3 leduc.py 5 | tmp/main --solve`.

**The right answer** is the same report within seconds. README.md says that solving time has no
limit, but its slow examples have random scores, and it gives five seconds for a poker game that's
larger than these. A separate solver (a linear program, with its optimum checked in exact fractions)
got the same expected scores in the times below.

**What it did.** It was silent for up to six minutes, and then gave the right expected scores.
Drawing any of these games takes under a second.

| Ranks of cards | Endings | Ann expects | `--solve` | The separate solver |
|-|-|-|-|-|
| 3, the standard game | 1,116 | -0.086 | 21 s | 0.1 s |
| 4 | 2,764 | -0.102 | 78 s | 0.3 s |
| 5 | 5,500 | -0.113 | 365 s | 0.8 s |

Liar's dice with one die each is slow too: 15 s against 0.3 s with four faces (4,080 endings), and
479 s against 13 s with five (25,575 endings).

```python
import itertools, sys
R = range(int(sys.argv[1]))
ids = itertools.count()

def betting(cond, pot, size, who=0, bets=0):  # Returns the ways that the round can go on.
    t, ends = f"t{next(ids)}", []
    acts = ["fold", "call", "bet"][:4 - bets] if bets else ["check", "bet"]
    print(f"turn {t}: {['Ann', 'Bob'][who]}{cond}\n  {', '.join(acts)}: seen by everyone")
    for a in acts:
        c, lost = f" if {t} is {a}", (pot - size) * (1 if who else -1)
        if a == "fold": print(f"score {lost}, {-lost}{c}")
        elif a == "bet": ends += betting(c, pot + size, size, 1 - who, bets + 1)
        elif a == "check" and not who: ends += betting(c, pot, size, 1)
        else: ends.append((c, pot))
    return ends

print(f"players Ann, Bob\nturn x: chance\n  {', '.join(map(str, R))}: seen by Ann\nturn y: chance")
for c in R:
    print(f"  {c} if x is {c}: seen by Bob\n  {c} if x is not {c}: seen by Bob: odds 2")
first = betting("", 1, 2)
print("turn z: chance")
for c in R:
    print(f"  {c} if x is {c} and y is not {c} or x is not {c} and y is {c}: seen by everyone")
    print(f"  {c} if x is not {c} and y is not {c}: seen by everyone: odds 2")
for c, pot in [end for c, pot in first for end in betting(c, pot, 4)]:
    for x, y, z in itertools.product(R, repeat=3):
        won = 0 if x == y else pot if (x == z, x) > (y == z, y) else -pot
        if not x == y == z: print(f"score {won}, {-won}{c} and x is {x} and y is {y} and z is {z}")
```

### For the owner to decide
README.md or NOTES.md names the first three, and I saw each of the four.
- **A piped game can be lost.** `cat my.game | tmp/main -o my.game` replaces the game with its
  picture, and exits with 0. Should `-o` refuse to replace a file that isn't a picture?
- **A large game's order can be far from the best, with no warning.** Let chance pick one of N
  numbers, which Ann sees only as odd or even, and let her then bet or fold. Her two enclosures could
  each be one unbroken run. They are for N = 100, but they come in 50 runs for 250, and 358 for 500.
- **A habit that depends on a hidden card is drawn, but can't be solved.** In examples/bluff.game,
  give Bob odds only `if card is high`. The picture shows the percentages with no warning, and
  `--solve` refuses clearly. This is the open question in NOTES.md.
- **A forgotten colon can drop a habit silently.** `call: seen by Ann as a move odds 3` is read as
  the disguise "a move odds 3". So Bob chooses freely, and Ann can tell that action from another
  that's disguised as "a move". Should a disguise that ends like odds get a warning?

### What I tried
- 2,500 random games with habits, disguises, skipped turns and ties, against a separate model. The
  refusals, enclosures, number of dimmed branches, habits' shares and marks matched. So did the
  expected scores, stability and worths, as closely as the report's rounding can show.
- On 1,000 of them, each outline held just its own positions, and the habits' percentages were right.
  I also looked at a picture with habits in Chromium.
- Blotto, auctions and other games of one hidden move each, with up to 14,400 endings, all solved in
  under 3 s. A play of 20,000 turns worked, in 4.6 GB.
- Odd text: a byte order mark, CRLF, control characters, markup, and the extreme scores and odds.
- Files: a game cut short or given twice, links, pipes, a full disk, closed streams, the program piped
  into itself, and other ways to name the game's own file as the output.

## 2027-01-09, a second look (6de4c22)

One new bug, and more inputs for the open one above. Both are about time. I saw no wrong answer,
panic or wrong picture.

### Bug: drawing takes minutes when each ending has its own score line
**Input.** A game whose scores are a table, as a script or a spreadsheet would write them. The format
has no arithmetic, so that's the natural way to give scores that depend on the whole play. Save this
as table.py, and run `python3 table.py 16 | tmp/main > table.svg`.

```python
import itertools, sys
n = int(sys.argv[1])
print("players Ann, Bob")
for i in range(n):
    print(f"turn t{i}: {['Ann', 'Bob'][i % 2]}\n  a, b: seen by everyone")
for k, play in enumerate(itertools.product("ab", repeat=n)):
    won = k * k % 19 - 9
    print(f"score {won}, {-won} if", " and ".join(f"t{i} is {a}" for i, a in enumerate(play)))
```

**The right answer** is the picture within seconds. README.md says that "65,536 endings take about 3
seconds and 200 MB, and each doubling takes about twice that". Its only exceptions are a turn with
many actions and a long play, and this game has neither. Reading the file isn't the cost: with
`score 0, 0` put above the other scores, the same file is drawn in 1.1 s.

**What it did.** It was silent for 11 minutes, and then wrote the picture. Each doubling took at
least four times as long. The last run below shared the machine with other work.

| Turns | 12 | 13 | 14 | 15 | 16 |
|-|-|-|-|-|-|
| Endings | 4,096 | 8,192 | 16,384 | 32,768 | 65,536 |
| Time | 0.5 s | 2.6 s | 11 s | 116 s | 657 s |

Five rounds of rock, paper, scissors (59,049 endings) took 351 s to draw, and a 256 by 256 table of
scores took 42 s. A game that's small enough to write by hand isn't affected.

### Still open: `--solve` takes minutes, and not just on poker
These are other shapes of game, so try them too when that bug is fixed.
- **One hidden move each.** In a silent duel, each player secretly picks the pace at which to fire.
  Save the script below as duel.py, and run `python3 duel.py 80 | tmp/main --solve`. It took 8.5 s
  for 50 paces, 52 s for 60 and 362 s for 80 (6,400 endings), and gave the right expected scores,
  which are 0. I stopped 100 paces at 560 s. An exact simplex method in plain Python took at most
  3.3 s for 60, 80 or 100.
- **Nothing hidden.** `python3 table.py 12 | tmp/main --solve` (4,096 endings) took 78 s and 386 MB,
  and 11 turns took 14 s. Working back from the endings gives the same scores in a millisecond.

```python
import sys
n = int(sys.argv[1])
paces = ", ".join(map(str, range(1, n + 1)))
print(f"players Ann, Bob\nturn a: Ann\n  {paces}: seen by nobody\nturn b: Bob\n  {paces}: seen by nobody")
for a in range(1, n + 1):
    for b in range(1, n + 1):
        won = (a - b) / n + ((a < b) - (a > b)) * a * b / n / n
        print(f"score {won:.6f}, {-won:.6f} if a is {a} and b is {b}")
```

### For the owner to decide
- **A plan can rest on a choice that helps nobody.** NOTES.md allows this, but README.md doesn't warn
  of it. In the game below, nothing is hidden and the players always score the same. `--solve` says
  that each expects 1, since Bob would refuse, at a position that's `(not reached)`. Write
  `accept, refuse`, and each expects 10. Both reports say that other plans may be stable too. Should
  a plan play well where it isn't reached?

      players Ann, Bob
      turn ask: Ann
        stay, invite: seen by Bob
      score 1, 1 if ask is stay
      turn reply: Bob
        refuse, accept: seen by Ann
      score 0, 0 if reply is refuse
      turn last: Ann
        spoil, share: seen by Bob
      score -1, -1 if last is spoil
      score 10, 10

- **An invisible character can give a disguise away.** Disguise one hidden card `as ♥`, and the other
  as the same heart with U+FE0F after it, as an emoji keyboard types it. Bob can then tell them apart,
  with no warning. In a game of guessing the card, he expects 1 in place of 0. Should disguises that
  differ only by invisible characters be the same, or get a warning?

### What I tried
- 2,000 random games of up to 400 endings, with habits, many ties, or the largest scores and odds.
  Each passed the command's own stability check within 8 s. I didn't compare these with a model.
- Timing of auctions with private values, signaling, inspection and centipede games, and poker with a
  rake, uneven odds or a habit for each of 52 cards. Each was solved within 12 s.
- The order of branches, on 270 shuffled games of up to 250 endings that can be drawn with no breaks.
  It found such an order every time.
- Every Unicode character in a name, and spaces, controls and format characters in eight places in a
  file. Each picture was well-formed XML. Also 28 ways to write a score.
- About 50 ways to name the input and output: descriptors, `..` through links, the longest name,
  names that aren't UTF-8, and 16 runs saving to one file at once. None lost the game being read.
- In Chromium, a picture in Hebrew, and a solved one with three enclosures that cross between columns.
