# Notes

## Rules that must always hold
1. Two positions share an enclosure exactly when the same player chooses at both, having seen the
   same things. An unseen action leaves no trace, not even that a turn went by.
2. If positions that look the same offer different actions, I'm told, and get no picture.
3. An action is dimmed exactly when its best outcome is below one alternative's worst, at every
   position of its enclosure. One and the same alternative has to win at each position, and the
   positions aren't pooled. A choice that could ever tie or win is never dimmed.
4. Every way to play my game is drawn once, with its own scores, however the branches are ordered.
5. A dashed outline goes around all of its own positions, and touches no other.
6. Reordering never leaves the enclosures more broken up than the order that I wrote.
7. Odds, whether chance's or a habit's, never change enclosures, dimming or the order of branches.
8. A plan is stable. Before rounding, neither player can raise their expected score by changing only
   their own free choices.
9. No plan lets a player act on what she can't see, so its shares are the same throughout an
   enclosure. Before rounding, and even where play never goes, they add up to 100%, follow every
   habit exactly, and give a dimmed action none of a free choice. A player has a habit at just the
   positions where an available action has odds written. If a position that looks the same has other
   shares or a free choice, even of one action, `--solve` tells me, and writes nothing. Only the
   shares have to match, so `odds 1, 2` and `odds 2, 4` do. Without `--solve`, the game is drawn as
   written.
10. One game always gives the same picture and the same plan. Where several plans are stable, only a
    new version may pick another.
11. My files are safe. `-o` never replaces a file that holds anything but a picture, and a refused
    game replaces nothing. Neither the picture nor the report ever goes into the game's own file,
    whether each is named or redirected. If either would, or a disk error makes that impossible to
    check, nothing is written. The command can't protect a game that the shell has already emptied,
    as `> GAME` does, or a piped game from a redirect, as in `cat GAME | … >> GAME`.
12. Where no two positions share an enclosure, a plan is the best play from every position, reached
    or not. Each free choice goes wholly to its chooser's best action, or the first written of
    equals.

## Other rules
- A position that looks like no other is an enclosure by itself. It has a number, and its actions
  can be dimmed, but it has no dashed outline.
- Players' colors repeat after seven. Each column's heading still says whose turn it is.
- Chance has no enclosures or dimmed actions. Best and worst outcomes range over all that chance and
  every player, including the chooser, could do next, however unlikely it is.
- Odds are written in digits alone, so `+2`, `2.0` and `1e3` are mistakes. But any such number after
  `odds` at the end of an unquoted disguise counts as a missing colon.
- `title : Hi`, with a space, gives the title ": Hi". Only a colon right after `title` is a mistake.
- Only the losing action's own branch is dimmed. What follows it is judged separately.
- If several alternatives beat an action, the picture names the first one written. Where look-alike
  positions list them differently, it goes by the position that the written order reaches first.
- Look-alike positions may list their actions in different orders, and may be in different turns.
- The order of branches aims first for the fewest breaks in enclosures, then for the fewest rows
  between their positions, and then for the written order.
- Unless rule 12 applies, where a player's own earlier choices keep her from a free choice, the plan
  gives all of it to the first action that isn't dimmed.
- An expected score in the picture has its sign written as the scores above it do.
- The report shows a control character or a direction mark in a name as U+FFFD.
- `-o` looks at what its file holds just before saving, so a mistake in the game is reported first.
  A file that isn't empty and can't be read is left alone, with exit code 3.
- A saved picture stays if the report is then lost. So `--solve -o FILE > FILE` leaves just the
  picture, and `--solve -o /dev/stdout` prints both.
