title The smuggler's cart
players Smuggler, Sheriff

turn cargo: Smuggler
  apples, silk, crossbows: seen by nobody

turn offer: Smuggler
  no bribe, 1 coin, 3 coins: seen by Sheriff

turn gate: Sheriff
  wave through, inspect: seen by everyone

# An honest cart is paid for its trouble, and contraband is fined.
score 4, -2 if gate is inspect and cargo is apples
score -3, 2.5 if gate is inspect and cargo is silk
score -4, 2 if gate is inspect

score 2, 0 if cargo is apples and offer is no bribe
score 1, 1 if cargo is apples and offer is 1 coin
score -1, 3 if cargo is apples
score 6, 0 if cargo is silk and offer is no bribe
score 5, 1 if cargo is silk and offer is 1 coin
score 3, 3 if cargo is silk
score 9, 0 if offer is no bribe
score 8, 1 if offer is 1 coin
score 6, 3
