title Ambush: who moved first?
players Ann, Bob

# Nobody knows who gets there first, so Ann's enclosure spans two turns.
turn first: chance
  Ann, Bob: seen by nobody

turn Ann early: Ann if first is Ann
  bluff, hide: seen by nobody

turn Bob moves: Bob
  charge, wait: seen by nobody

turn Ann late: Ann if first is Bob
  bluff, hide: seen by nobody

score 3, -3 if Ann early is bluff and Bob moves is wait
score 1.5, -1.5 if Ann late is bluff and Bob moves is wait
score -2, 2 if Ann early is bluff or Ann late is bluff
score 1, -1 if Bob moves is charge
score 0, 0
