# Hidden Move Game Trees

This command helps a game's designer examine one short bluffing exchange. You describe the turns,
the actions, who sees each action and the final scores. It draws the game as a tree, in SVG, with a
column for each turn and a row of scores for each ending.

- **Dashed enclosures** join the positions that the choosing player can't tell apart. Branches are
  reordered to bring those together, and an enclosure threads past any positions still in its way.
  A numbered key says what the player has seen in each.
- **Dimmed actions** are always worse: at every position of the enclosure, their best outcome is
  below the worst outcome of one alternative, which is named under the branch.
- **`--solve`** finds a stable plan for two players, and says whom the game favors, how often to
  take each action, and what a mistake costs.
- **Habits** fix how often a player takes each action, so you can see what that costs her, and how
  the other should answer.

## Drawing a game

This is examples/bluff.game. Ann sees a card and may bet, and Bob has to answer without seeing it.

    title One-card bluff
    players Ann, Bob

    turn card: chance
      high, low: seen by Ann

    turn opening: Ann
      bet, fold: seen by Bob

    score -1, 1 if opening is fold

    turn reply: Bob
      call, fold: seen by Ann

    score 1, -1 if reply is fold
    score 2, -2 if card is high
    score -2, 2

From the project's folder, build the command and draw that game. Then open the picture in a browser.

    stet build
    tmp/main examples/bluff.game -o tmp/bluff.svg

With no file, it reads the game from standard input, and with no `-o`, it prints the picture. There
are more games in examples/.

    tmp/main < examples/kuhn.game > tmp/kuhn.svg

### Writing your own game

Play goes down the file, skipping each line whose `if` doesn't hold, and ends at the first `score`
that applies. These are the kinds of line.

| Line | Meaning |
|-|-|
| `title TEXT` | This gives the picture a heading, and is optional. |
| `players NAME, …` | This names the players, and comes before the turns and scores. |
| `turn NAME: WHO` | This starts a turn of a player, or of `chance`. It may end with an `if`. |
| `ACTION, …: seen by WHO, …` | A turn's actions are indented under it, on as many lines as you like. An `if` before the colon says when they are available. |
| `ACTION, …: seen by WHO, …: odds NUMBER, …` | This also gives odds for each action. In a player's turn, they give her a habit. |
| `score NUMBER, …` | This gives each player a score, in order, with up to six decimals. Higher is better. It may end with an `if`. |

- **Who sees an action** is a list of players, `everyone` or `nobody`. Players always see their own.
  `as` disguises it: with `seen by Ann, everyone as a card`, the others only see "a card". To change
  who sees an action, list it twice with different conditions.
- **A player's history** is the actions that they saw, in order: who moved, and what it looked like.
  Turns' names aren't part of it, and an unseen action leaves no trace. If Bob should know that
  something happened but not what, disguise it.
- **Odds** are whole numbers from 1 to 1,000,000, as in `high, low: seen by Ann: odds 1, 3`. A line
  without them gives each action 1. An action's probability is its odds over the total of those that
  are available at that position. In a turn of chance with any odds, each branch shows its
  percentage, at all of the turn's positions.
- **A habit** is odds in a player's turn, as in `call, fold: seen by Ann: odds 1, 2`. She has one at
  any position where an available action has odds written, and its shares are worked out as chance's
  probabilities are. At the turn's other positions she chooses freely. A habit's branches show their
  percentages, and a free choice's don't. Enclosures, dimming and order stay as they are.
- **Conditions** test earlier turns, as in `if card is queen or king and reply is not fold`. An `or`
  can also start a whole alternative, as in `if reply is call or opening is check`, and an `and`
  only joins tests within one alternative. `card is not queen or king` means neither. A turn that
  was skipped `is not` any action.
- **Names** can have several words. Put one in double quotes if it has `,`, `:` or `#` in it, or one
  of the words `if`, `is`, `not`, `and`, `or` and `as`. A disguise also needs them if it ends with
  `odds` and a number, which would otherwise be refused as a missing colon. Outside a title, `#`
  starts a comment.

## Solving a game

`--solve` finds a plan for a game of two players, which gives each action's share of each enclosure.
It follows every habit, and it's stable: neither player can expect more by changing her free choices
while the other keeps to it. If several plans are stable it picks one, and always the same one. It
prints a report in place of the picture.

    tmp/main examples/bluff.game --solve

The report says that Ann should bluff with one low card in three, and Bob should call two bets in
three.

    Ann expects 0.333
    Bob expects -0.333
    1. Ann has seen high (chance)
      bet: 100.0%, worth 1.667
      fold: 0.0%, worth -1.000
    2. Ann has seen low (chance)
      bet: 33.3%, worth -1.000
      fold: 66.7%, worth -1.000
    3. Bob has seen bet (Ann)
      call: 66.7%, worth -1.000
      fold: 33.3%, worth -1.000

- Enclosures are numbered as in the picture's key, and their actions are in written order.
- An action's **worth** is what the chooser can expect, once the plan has led to this enclosure, if
  she takes it and then plays her best against the other's plan, keeping to her later habits. An
  enclosure that the plan never leads to is marked `(not reached)`, and has no worths.
- Where no two positions share an enclosure, the plan is the best play from every position. Each
  free choice, reached or not, gives 100% to the action that's best for the chooser, given the plan
  from there on. Of equals, it takes the first written. In other games, a choice that isn't reached
  may be poor (see [Limits](#limits)).
- An enclosure with a habit is marked `(habit)`. A habit may give a dimmed action a share, but a
  free choice never does.
- A player can't act on what she doesn't see. So `--solve` refuses a game in which she has a habit
  at one position, and other shares or a free choice at one that looks the same. It names the two
  positions, and the game can still be drawn without `--solve`.
- `Other plans may be stable too` follows the expected scores if the two scores don't add up to the
  same total in every ending. Another stable plan might then give different scores.
- Each number is the exact value rounded by itself, with halves going away from zero. So the printed
  shares may not add up to 100.0%, and a very rare action can show as 0.0%.
- With `-o FILE`, it first saves the picture, with every branch's percentage and each player's
  expected score. If that fails, there's no report. `--solve -o -` is a wrong option.

## What's proved, and what's tested

The proofs are about what the command works out from a game: its tree, enclosures, dimming and plan.
Reading the game's file, drawing the picture and writing the report are only tested. The proofs
don't promise that a run will finish: it could still take too long, run out of memory, or stop with
an internal error (a panic).

These rules are proved for any game:
- **The tree is the game.** Each position has one branch for each available action, which leads to
  the next turn or score whose condition holds. Each ending has that line's scores, and all that's
  in the tree can be reached from its start.
- **Odds are kept as written.** A branch's probability is its action's odds, or 1, over its
  position's total. A player has a habit exactly where an available action has odds written.
- **Reordering changes only the order** of each position's branches, and not their actions or where
  they lead.
- **Two positions are grouped together exactly when** the same player chooses at both, with the same
  history. That history has the player's own moves and those marked as seen by them, in order, and a
  disguised move appears only as its disguise.
- **A game with no other mistake is refused exactly when** two positions that look the same offer
  different actions.
- **An action is dimmed exactly when** its best outcome is below one alternative's worst, at each
  position of its enclosure. The alternative that's named is such a one, and every position keeps at
  least one action that isn't dimmed.
- **A plan has one set of shares for each enclosure.** None is negative, they add up to exactly
  100%, and a free choice gives a dimmed action none. That a free choice's shares all go to actions
  that its enclosure offers is only tested.
- **A plan follows every habit exactly.** At each position with a habit, an action's share is its
  odds over that position's total.
- **`--solve` refuses a game that can be drawn exactly when** it doesn't have two players, or an
  enclosure has a habit at one position, and other shares or a free choice at another.
- **No picture or report is written for a game that's refused,** or before a check that it isn't
  going into the game's own file, and another that it replaces nothing but a picture. With `-o`,
  there's no report until the picture has been written. That the checks are right, and that the
  picture goes to the file you named, are only tested.

One rule is checked on every call:
- **The plan is stable.** The command works out, in exact fractions, the most that each player could
  expect by changing her free choices, and panics if that's more than the plan gives her. Working
  that out is only tested. The check and the solver use the same lists of each player's choices and
  each ending's probability, so the check wouldn't catch a mistake in those.

The rest is only tested, mostly by comparing with a separate model on random games that use every
kind of line, condition and witness:
- **The file is read as it's written,** including who sees each action, in what disguise, and with
  what odds. Outside a title, a comment or quotes, a missing or extra colon is a mistake at its
  line.
- **Well-known games are quick.** Leduc poker with five ranks, the duel of 80 paces and twelve open
  turns are each solved in ten seconds, with their own scores and with others. A table of 65,536
  scores is drawn in that time, written in six ways.
- **A stable plan is found.** On small games, the expected scores, best replies and worths match
  those found by trying every way to make the free choices. Where no two positions share an
  enclosure, the plan is the best play from every position, with ties going to the first action
  written. The report has the right numbering, order, marks and digits. The examples' reports and
  solved pictures match saved checksums.
- **The other refusals and the warnings are right.** A game that can be played through is unfolded,
  and one with a missing score, or a missing or repeated action, is refused.
- **Your files are protected.** `-o` leaves alone any file that isn't empty or a picture. The game's
  file is safe from a redirect too, unless the game comes through a pipe or the shell empties it
  first. After a kill, a power cut or a disk error, a picture that's saved by `-o` is the old one or
  the whole new one.
- **The picture shows the tree.** The tests read the SVG back by following its lines. Each play is
  drawn once, with its own scores under the right players. The right branches are pale, with a note
  that names the first better action. Each outline is dashed, surrounds its own positions and
  touches no other. The headings, the key, the percentages and the expected scores are right, and no
  words overlap or leave the page. Where Chromium is installed, that's also checked in its fonts,
  for Latin, Greek, Cyrillic, Hebrew, Arabic and common symbols. Odds and habits change no
  enclosure, dimming or order, and the examples' pictures match saved checksums.
- **The order of branches is good.** It never breaks up the enclosures more than the written order
  does, and it matches the best order's breaks on a thousand small games.

## Mistakes and exit codes

A game is refused if a play has no score, a turn offers no action or the same one twice, or it ends
before any turn. A turn or a score that no play reaches only gets a warning.

`-o` replaces an ordinary file only if it's empty or begins with `<svg`. Otherwise the command
writes nothing, not even a report. `-o` can also name a device or a pipe.

| Exit code | Meaning |
|-|-|
| 1 | The game has a mistake. |
| 2 | An option is wrong, the game can't be read, or writing would harm a file. |
| 3 | The picture or the report can't be written. |
| 102 | Memory ran out. |
| 141 | A pipe was closed, as `head` does. There's no message. |

## Limits

- **A tree has to fit in memory.** The command sets no limit on size, but each turn multiplies the
  tree. One that's too large for memory, such as thirty turns of two actions, stops with exit 102,
  unless the system kills the command first.
- **Disguises that differ only by an invisible character are different disguises.** An emoji
  keyboard may add one after `♥`, for example. A player can then tell the two apart, and there's no
  warning.
- **Where positions share enclosures, a choice that isn't reached may be poor,** and can sway the
  expected scores. Ann may stay away from an offer just because the plan has Bob answer it in a way
  that hurts them both.
- **The order of branches may not be the best.** It comes from a search that stops after about a
  second. From about 500 endings, it can stop well short.
- **The widths of words are estimates.** Words may overlap in scripts that aren't tested, or in much
  wider fonts.

### Time to draw

Drawing 65,536 endings takes one or two seconds, even if each has its own score line, and 200 to
450 MB. Each doubling takes about twice that. It's slow in these cases:
- The cost grows with the square of a turn's actions, of a play's length, and of the number of turns
  in the file. So 65,536 actions in one turn take 20 seconds, 8,000 turns in a row take up to 4 GB,
  and 32,768 endings with a separate turn for each position take 13 seconds.
- A table of 65,536 scores takes 10 seconds if its lines spell the same test in two ways at random,
  such as `is a` and `is not b`.

### Time to solve

These are the times for some well-known games.

| Game | Endings | Time to solve |
|-|-|-|
| Leduc poker, three ranks | 1,116 | 0.5 s |
| Leduc poker, five ranks | 5,500 | 0.8 s |
| Leduc poker, eight ranks | 22,936 | 5 s |
| Kuhn poker, 52 cards | 13,260 | 0.7 s |
| Liar's dice, five faces | 25,575 | 6 s |
| The silent duel, 80 paces | 6,400 | 0.2 s |
| The silent duel, 256 paces | 65,536 | 14 s |
| Twelve open turns, a table of scores | 4,096 | 0.1 s |
| Sixteen open turns, a table of scores | 65,536 | 1.3 s |

Where positions share enclosures, the time has no limit. It's slow in these cases:
- **There are many thousands of enclosures.** Sixteen turns, of which Ann's are hidden, have 22,100.
  That game was stopped after two minutes.
- **The scores are irregular, and don't cancel out.** Kuhn poker with a random score for each player
  took half a second with 26 cards, but was stopped after two minutes with 52.
- **The first guess is wrong.** The solver finds a plan in rounded numbers, and then works it out
  exactly. If rounding has misled it, it starts again in exact fractions, which can take hundreds of
  times as long. No game in the table needs that.
