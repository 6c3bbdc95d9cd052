# Notes

## Open questions about the spec
- **What does "throughout the enclosure" compare?** Here, one and the same alternative has to win at
  each position: its worst outcome from that position is above the action's best from that position.
  The other reading pools all the positions before comparing. It dims less: it wouldn't dim the
  second prisoner's silence in the prisoner's dilemma, though that loses whatever happens next.
- **What is in an observed history?** Here, it's the actions that the player saw, in order, each as
  who moved and what the action looked like. An unseen action leaves no trace, not even that a turn
  went by, and the names of turns are never seen. Players see and remember their own actions.

## Rules that must always hold
1. Two positions share an enclosure exactly when the same player chooses at both, having seen the
   same things.
2. If positions that look the same offer different actions, I'm told, and get no picture.
3. An action is dimmed exactly when its best outcome is below one alternative's worst, at every
   position of its enclosure. A choice that could ever tie or win is never dimmed.
4. Every way to play my game is drawn once, with its own scores, however the branches are ordered.
5. A dashed outline goes around all of its own positions, and touches no other.
6. Reordering never leaves the enclosures more broken up than the order that I wrote.
