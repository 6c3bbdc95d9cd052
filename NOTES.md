# Notes

## Open questions about the spec
- **What does "throughout the enclosure" compare?** Here, one and the same alternative has to win at
  each position: its worst outcome from that position is above the action's best from that position.
  The other reading pools all the positions before comparing. It dims less: it wouldn't dim the
  second prisoner's silence in the prisoner's dilemma, though that loses whatever happens next.
- **What is in an observed history?** Here, it's the actions that the player saw, in order, each as
  who moved and what the action looked like. An unseen action leaves no trace, not even that a turn
  went by, and the names of turns are never seen. Players see and remember their own actions.
- **How large a game has to be well ordered?** Here, the search for an order has a fixed budget,
  which suits a short exchange. If each player is dealt one card and Bob then makes a choice, it
  joins up all his enclosures for a deck of 15 (420 endings). For 16 it leaves 34 breaks that could
  be avoided, and for 20 it leaves 216. The outlines are still right. Larger games would need a
  longer wait or another method.

## Rules that must always hold
1. Two positions share an enclosure exactly when the same player chooses at both, having seen the
   same things.
2. If positions that look the same offer different actions, I'm told, and get no picture.
3. An action is dimmed exactly when its best outcome is below one alternative's worst, at every
   position of its enclosure. A choice that could ever tie or win is never dimmed.
4. Every way to play my game is drawn once, with its own scores, however the branches are ordered.
5. A dashed outline goes around all of its own positions, and touches no other.
6. Reordering never leaves the enclosures more broken up than the order that I wrote.

## Other rules
- A position that looks like no other is an enclosure by itself. It has a number, and its actions
  can be dimmed, but it has no dashed outline.
- Players' colors repeat after seven. Each column's heading still says whose turn it is.
- Chance has no probabilities, enclosures or dimmed actions. Best and worst outcomes range over all
  that chance and every player, including the chooser, could do next.
- Only the losing action's own branch is dimmed. What follows it is judged separately.
- If several alternatives beat an action, the picture names the first one written. Where look-alike
  positions list them differently, it goes by the position that the written order reaches first.
- Look-alike positions may list their actions in different orders, and may be in different turns.
- The order of branches aims first for the fewest breaks in enclosures, then for the fewest rows
  between their positions, and then for the written order. A game always gives the same picture.
- A game is refused if a play has no score, a turn offers no action or the same one twice, or it
  ends before any turn. A turn or a score that no play reaches only gets a warning.
- A refused game leaves an existing picture alone.
- The picture never goes into the game's own file, whether each is named or redirected. If a disk
  error makes that impossible to check, nothing is written. The command can't protect a game that
  comes through a pipe, or one that the shell has already emptied, as `> GAME` does.
