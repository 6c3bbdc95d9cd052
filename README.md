# Hidden Move Game Trees

Draws a short bluffing game as a tree, in SVG, with a column for each turn and a row of scores for
each ending.

- **Dashed enclosures** join the positions that the choosing player can't tell apart. Branches are
  reordered to bring those together, and an enclosure threads past any positions still in its way.
  A numbered key says what the player has seen in each.
- **Dimmed actions** are always worse: at every position of the enclosure, their best outcome is
  below the worst outcome of one alternative, which is named under the branch.

## Running it

    stet build
    tmp/main examples/kuhn.game -o kuhn.svg
    tmp/main < examples/tipoff.game > tipoff.svg

It exits with 1 for a mistake in the game, 2 for a wrong option or a file that can't be read, and 3
if the picture can't be saved. A closed pipe, as after `| head`, ends it quietly with 141.

It sets no limit on size, but each turn multiplies the tree: 65,536 endings take about 3 seconds and
200 MB, and each doubling takes about twice that. The cost grows with the square of a turn's actions
or a play's length. So 65,536 actions in one turn take 20 seconds, and 8,000 turns in a row take
700 MB.

## Describing a game

    title One-card bluff
    players Ann, Bob

    turn card: chance
      high, low: seen by Ann

    turn opening: Ann
      bet, fold: seen by Bob

    score -1, 1 if opening is fold

    turn reply: Bob
      call, fold: seen by Ann

    score 1, -1 if reply is fold
    score 2, -2 if card is high
    score -2, 2

Play goes down the file, skipping each line whose `if` doesn't hold, and ends at the first `score`
that applies. There are more games in examples/.

| Line | Meaning |
|-|-|
| `title TEXT` | An optional heading. |
| `players NAME, …` | Comes before the turns and scores. |
| `turn NAME: WHO` | A turn of a player, or of `chance`. It may end with an `if`. |
| `ACTION, …: seen by WHO, …` | Indented under a turn, on as many lines as you like. An `if` before the colon says when these actions are available. |
| `ACTION, …: seen by WHO, …: odds NUMBER, …` | The same, in a turn of `chance`, with odds for each action. |
| `score NUMBER, …` | One score for each player, in order, with up to six decimals. Higher is better. It may end with an `if`. |

- **Who sees an action** is a list of players, `everyone` or `nobody`. Players always see their own.
  `as` disguises it: with `seen by Ann, everyone as a card`, the others only see "a card". To change
  who sees an action, list it twice with different conditions.
- **A player's history** is the actions that they saw, in order: who moved, and what it looked like.
  Turns' names aren't part of it, and an unseen action leaves no trace. If Bob should know that
  something happened but not what, disguise it.
- **Odds** are whole numbers from 1 to 1,000,000, as in `high, low: seen by Ann: odds 1, 3`. A line
  without them gives each action 1. An action's probability is its odds over the total of those that
  are available at that position. In a turn with any odds, each branch shows its percentage.
- **Conditions** test earlier turns, as in `if card is queen or king and reply is not fold`. An `or`
  can also start a whole alternative, as in `if reply is call or opening is check`, and an `and`
  only joins tests within one alternative. `card is not queen or king` means neither. A turn that
  was skipped `is not` any action.
- **Names** can have several words. Put one in double quotes if it has `,`, `:` or `#` in it, or one
  of the words `if`, `is`, `not`, `and`, `or` and `as`. Outside a title, `#` starts a comment.

## What's proved, and what's tested

The proofs start from the game as it has been read, and end at the reordered tree and the verdicts
that are handed to the drawing code. They cover the runs that finish, without a panic or running out
of memory.

Proved, for any game:
- **The tree is the game.** Each position has one branch for each available action, which leads to
  the next turn or score whose condition holds. Each ending has that line's scores, and all that's
  in the tree can be reached from its root.
- **Reordering changes only the order** of each position's branches, and not their actions or where
  they lead.
- **Two positions are grouped together exactly when** the same player chooses at both, with the same
  history. That history has the player's own moves and those marked as seen by them, in order, and a
  disguised move appears only as its disguise.
- **A game that can be unfolded is refused exactly when** two such positions offer different actions.
- **An action is judged always worse exactly when** one alternative scores more at that position and
  at all that look the same, in every ending that their branches lead to. The alternative that's
  given is such a one, and every position keeps at least one action that isn't judged worse.
- **No file is changed unless the game was accepted,** and the check that the picture isn't going
  into the game's own file has passed. That check itself is only tested.

Only tested, mostly by comparing with a separate model on random games that use every kind of line,
condition and witness:
- **Reading the file,** including who sees each action, and in what disguise.
- **The other refusals, and the warnings.** A game that can be played through is unfolded, and one
  with a missing score, or a missing or repeated action, is refused.
- **Saving.** The game's file is left alone, whether the input and output are named or redirected,
  unless it comes through a pipe or the shell empties it first. After a kill, a power cut or a disk
  error, a picture that's saved by `-o` is the old one or the whole new one.
- **Drawing.** The tests read the SVG back by following its lines. Each play is drawn once, with its
  own scores under the right players. The right branches are pale, with a note that names the first
  better action. Each outline is dashed, surrounds its own positions and touches no other. The
  headings and the key are right, and no words overlap or leave the page. Where Chromium is
  installed, that's also checked in its fonts, for Latin, Greek, Cyrillic, Hebrew, Arabic and common
  symbols. Widths are estimates, so other scripts or much wider fonts may still overlap.
- **How good the order is.** It comes from a search that stops after about a second, so it may not
  be the best. It never breaks up the enclosures more than the written order does, and it matches
  the best order's breaks on a thousand small games. From about 500 endings, it can stop well short.
