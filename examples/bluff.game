title One-card bluff
players Ann, Bob

turn card: chance
  high, low: seen by Ann

turn opening: Ann
  bet, fold: seen by Bob

score -1, 1 if opening is fold

turn reply: Bob
  call, fold: seen by Ann

score 1, -1 if reply is fold
score 2, -2 if card is high
score -2, 2
