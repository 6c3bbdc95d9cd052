#!/bin/sh
# Runs the built program, $PROGRAM, on the examples and on games that are far too large to read.
set -eu

examples=$(dirname "$0")/../examples

expect_count() {
  found=$(grep -c "class=\"$2\"" "$1" || true)
  [ "$found" = "$3" ] || { echo "expected $3 of $2 in $1, but found $found"; exit 1; }
}

# Each example is well-formed XML, has no warnings, and comes out the same every time.
for game in "$examples"/*.game; do
  name=$(basename "$game" .game)
  "$PROGRAM" "$game" -o "$name.svg" 2> warnings
  [ ! -s warnings ] || { cat warnings; exit 1; }
  python3 -c 'import sys, xml.dom.minidom; xml.dom.minidom.parse(sys.argv[1])' "$name.svg"
  "$PROGRAM" < "$game" | cmp - "$name.svg"
done

# A game always gives the same picture, on any machine.
cksum ambush.svg bluff.svg kuhn.svg smuggler.svg tipoff.svg > sums
diff - sums <<END
718460104 7606 ambush.svg
2827810310 5463 bluff.svg
2757045419 27134 kuhn.svg
1025656563 14961 smuggler.svg
4030317013 13776 tipoff.svg
END

# A game always gives the same plan, on any machine. A change to the solver may pick another.
for name in ambush bluff kuhn smuggler; do
  "$PROGRAM" "$examples/$name.game" --solve -o plan.svg > plan.txt
  cat plan.txt plan.svg > "$name.solved"
done
cksum ambush.solved bluff.solved kuhn.solved smuggler.solved > sums
diff - sums <<END
3652926215 9291 ambush.solved
3416387126 6889 bluff.solved
3226936558 33337 kuhn.solved
2707203372 18649 smuggler.solved
END

expect_count kuhn.svg enclosure 12
expect_count kuhn.svg 'dimmed branch' 8

# Sixteen turns with two actions each, of which every other turn is secret, have 65,536 endings.
{
  echo 'players Ann, Bob'
  for round in 1 2 3 4 5 6 7 8; do
    printf 'turn hide %s: Ann\n  left, right: seen by nobody\n' "$round"
    printf 'turn guess %s: Bob\n  left, right: seen by Ann\n' "$round"
  done
  echo 'score 0, 0'
} > wide.game
"$PROGRAM" wide.game -o wide.svg
expect_count wide.svg score 131072
expect_count wide.svg enclosure 255

# A thousand turns, in each of which the player can stop.
{
  echo 'players Ann'
  for turn in $(seq 1000); do
    printf 'turn %s: Ann\n  stop, go: seen by nobody\nscore 0 if %s is stop\n' "$turn" "$turn"
  done
  echo 'score 1'
} > deep.game
"$PROGRAM" deep.game -o deep.svg
expect_count deep.svg score 1001
expect_count deep.svg 'dimmed branch' 1
