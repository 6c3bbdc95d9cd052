# Hidden Move Game Trees

Draws a short bluffing game as a tree, in SVG, with a column for each turn and a row of scores for
each ending.

- **Dashed enclosures** join the positions that the choosing player can't tell apart. Branches are
  reordered to bring those together, and an enclosure threads past any positions still in its way.
  A numbered key says what the player has seen in each.
- **Dimmed actions** are always worse: at every position of the enclosure, their best outcome is
  below the worst outcome of one alternative, which is named under the branch.

## Running it

    stet build
    tmp/main examples/kuhn.game -o kuhn.svg
    tmp/main < examples/tipoff.game > tipoff.svg

It exits with 1 for a mistake in the game, 2 for a wrong option or a file that can't be read, and 3
if the picture can't be saved. It sets no limit on size, but each turn multiplies the tree: 65,536
endings take about 3 seconds and 200 MB, and each doubling takes about twice that.

## Describing a game

    title One-card bluff
    players Ann, Bob

    turn card: chance
      high, low: seen by Ann

    turn opening: Ann
      bet, fold: seen by Bob

    score -1, 1 if opening is fold

    turn reply: Bob
      call, fold: seen by Ann

    score 1, -1 if reply is fold
    score 2, -2 if card is high
    score -2, 2

Play goes down the file, skipping each line whose `if` doesn't hold, and ends at the first `score`
that applies. There are more games in examples/.

| Line | Meaning |
|-|-|
| `title TEXT` | An optional heading. |
| `players NAME, …` | Comes before the turns and scores. |
| `turn NAME: WHO` | A turn of a player, or of `chance`. It may end with an `if`. |
| `ACTION, …: seen by WHO, …` | Indented under a turn, on as many lines as you like. An `if` before the colon says when these actions are available. |
| `score NUMBER, …` | One score for each player, in order, with up to six decimals. Higher is better. It may end with an `if`. |

- **Who sees an action** is a list of players, `everyone` or `nobody`. Players always see their own.
  `as` disguises it: with `seen by Ann, everyone as a card`, the others only see "a card". To change
  who sees an action, list it twice with different conditions.
- **A player's history** is the actions that they saw, in order: who moved, and what it looked like.
  Turns' names aren't part of it, and an unseen action leaves no trace. If Bob should know that
  something happened but not what, disguise it.
- **Conditions** test earlier turns, as in `if card is queen or king and reply is not fold`. An `or`
  can also start a whole alternative, as in `if reply is call or opening is check`. A turn that was
  skipped `is not` any action.
- **Names** can have several words. Put one in double quotes if it has `,`, `:` or `#` in it, or one
  of the words `if`, `is`, `not`, `and`, `or` and `as`. Outside a title, `#` starts a comment.

## What's proved, and what's tested

Proved, for any unfolded tree:
- Two positions are grouped together exactly when the same player chooses at both, with the same
  history. That history has the player's own moves and those marked as seen by them, in order, and a
  disguised move appears only as its disguise.
- The grouping is refused exactly when two such positions offer different actions.
- An action is judged always worse exactly when one alternative scores more at every position of the
  enclosure, whatever happens next.

Reading the file, unfolding it (which includes finding the endings that follow each action) and
drawing are only tested. On random games, the tests read the SVG back by following its lines, and
compare it with a separate model: each play is drawn once with its own scores, the right actions are
dimmed, and each outline surrounds its own positions and touches no other.

The order of branches comes from a search that stops after about a second, so it may not be the
best. It's tested never to break up the enclosures more than the written order does, and to match
the best order's breaks on a thousand small games.
