title Kuhn poker
players Ann, Bob

# Each player antes 1 and gets one of three cards. Ann's is written first.
turn deal: chance
  J Q: seen by Ann as J, Bob as Q
  J K: seen by Ann as J, Bob as K
  Q J: seen by Ann as Q, Bob as J
  Q K: seen by Ann as Q, Bob as K
  K J: seen by Ann as K, Bob as J
  K Q: seen by Ann as K, Bob as Q

turn opening: Ann
  check, bet: seen by everyone

turn after a bet: Bob if opening is bet
  call, fold: seen by everyone

turn after a check: Bob if opening is check
  check, bet: seen by everyone

turn last word: Ann if after a check is bet
  call, fold: seen by everyone

score 1, -1 if after a bet is fold
score -1, 1 if last word is fold
score 1, -1 if after a check is check and deal is Q J or K J or K Q
score -1, 1 if after a check is check
score 2, -2 if deal is Q J or K J or K Q
score -2, 2
