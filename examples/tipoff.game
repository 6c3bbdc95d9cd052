title The tip-off
players Thief, Lookout, Guard

turn door: Thief
  front, back: seen by Lookout

# The Guard hears the tip, but only the Lookout knows whether it's true.
turn tip: Lookout
  truth if door is front: seen by Guard as "front!"
  truth if door is back: seen by Guard as "back!"
  lie if door is front: seen by Guard as "back!"
  lie if door is back: seen by Guard as "front!"
  keep quiet: seen by nobody

turn watch: Guard
  front, back, nap: seen by everyone

score 3, 1, -2 if watch is nap
score -3, 2, 2 if tip is truth and door is front and watch is front
score -3, 2, 2 if tip is truth and door is back and watch is back
score -3, -1, 2 if door is front and watch is front or door is back and watch is back
score 2, 3, -1 if tip is lie
score 3, 0, -1
