# Reviews

## 2027-01-09, after habits (22d2ad2)

One bug, which is about time. I saw no wrong answer, panic or wrong picture.

### Bug: `--solve` takes minutes on Leduc poker, where a second would do
**Input.** Leduc poker is the usual next step after Kuhn poker: one private card each, one shared
card, and two rounds of betting. Its scores are whole numbers from -13 to 13, and add up to 0. Save
the script below as leduc.py, and run `python3 leduc.py 5 | tmp/main --solve`.

**The right answer** is the same report within seconds. README.md says that solving time has no
limit, but its slow examples have random scores, and it gives five seconds for a poker game that's
larger than these. A separate solver (a linear program, with its optimum checked in exact fractions)
got the same expected scores in the times below.

**What it did.** It was silent for up to six minutes, and then gave the right expected scores.
Drawing any of these games takes under a second.

| Ranks of cards | Endings | Ann expects | `--solve` | The separate solver |
|-|-|-|-|-|
| 3, the standard game | 1,116 | -0.086 | 21 s | 0.1 s |
| 4 | 2,764 | -0.102 | 78 s | 0.3 s |
| 5 | 5,500 | -0.113 | 365 s | 0.8 s |

Liar's dice with one die each is slow too: 15 s against 0.3 s with four faces (4,080 endings), and
479 s against 13 s with five (25,575 endings).

```python
import itertools, sys
R = range(int(sys.argv[1]))
ids = itertools.count()

def betting(cond, pot, size, who=0, bets=0):  # Returns the ways that the round can go on.
    t, ends = f"t{next(ids)}", []
    acts = ["fold", "call", "bet"][:4 - bets] if bets else ["check", "bet"]
    print(f"turn {t}: {['Ann', 'Bob'][who]}{cond}\n  {', '.join(acts)}: seen by everyone")
    for a in acts:
        c, lost = f" if {t} is {a}", (pot - size) * (1 if who else -1)
        if a == "fold": print(f"score {lost}, {-lost}{c}")
        elif a == "bet": ends += betting(c, pot + size, size, 1 - who, bets + 1)
        elif a == "check" and not who: ends += betting(c, pot, size, 1)
        else: ends.append((c, pot))
    return ends

print(f"players Ann, Bob\nturn x: chance\n  {', '.join(map(str, R))}: seen by Ann\nturn y: chance")
for c in R:
    print(f"  {c} if x is {c}: seen by Bob\n  {c} if x is not {c}: seen by Bob: odds 2")
first = betting("", 1, 2)
print("turn z: chance")
for c in R:
    print(f"  {c} if x is {c} and y is not {c} or x is not {c} and y is {c}: seen by everyone")
    print(f"  {c} if x is not {c} and y is not {c}: seen by everyone: odds 2")
for c, pot in [end for c, pot in first for end in betting(c, pot, 4)]:
    for x, y, z in itertools.product(R, repeat=3):
        won = 0 if x == y else pot if (x == z, x) > (y == z, y) else -pot
        if not x == y == z: print(f"score {won}, {-won}{c} and x is {x} and y is {y} and z is {z}")
```

### For the owner to decide
README.md or NOTES.md names the first three, and I saw each of the four.
- **A piped game can be lost.** `cat my.game | tmp/main -o my.game` replaces the game with its
  picture, and exits with 0. Should `-o` refuse to replace a file that isn't a picture?
- **A large game's order can be far from the best, with no warning.** Let chance pick one of N
  numbers, which Ann sees only as odd or even, and let her then bet or fold. Her two enclosures could
  each be one unbroken run. They are for N = 100, but they come in 50 runs for 250, and 358 for 500.
- **A habit that depends on a hidden card is drawn, but can't be solved.** In examples/bluff.game,
  give Bob odds only `if card is high`. The picture shows the percentages with no warning, and
  `--solve` refuses clearly. This is the open question in NOTES.md.
- **A forgotten colon can drop a habit silently.** `call: seen by Ann as a move odds 3` is read as
  the disguise "a move odds 3". So Bob chooses freely, and Ann can tell that action from another
  that's disguised as "a move". Should a disguise that ends like odds get a warning?

### What I tried
- 2,500 random games with habits, disguises, skipped turns and ties, against a separate model. The
  refusals, enclosures, number of dimmed branches, habits' shares and marks matched. So did the
  expected scores, stability and worths, as closely as the report's rounding can show.
- On 1,000 of them, each outline held just its own positions, and the habits' percentages were right.
  I also looked at a picture with habits in Chromium.
- Blotto, auctions and other games of one hidden move each, with up to 14,400 endings, all solved in
  under 3 s. A play of 20,000 turns worked, in 4.6 GB.
- Odd text: a byte order mark, CRLF, control characters, markup, and the extreme scores and odds.
- Files: a game cut short or given twice, links, pipes, a full disk, closed streams, the program piped
  into itself, and other ways to name the game's own file as the output.
