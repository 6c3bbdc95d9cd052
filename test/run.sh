#!/bin/sh
# Runs the built program, $PROGRAM, on the examples and on games that are far too large to read.
set -eu

examples=$(dirname "$0")/../examples

expect_count() {
  found=$(grep -c "class=\"$2\"" "$1" || true)
  [ "$found" = "$3" ] || { echo "expected $3 of $2 in $1, but found $found"; exit 1; }
}

# Each example is well-formed XML, has no warnings, and comes out the same every time.
for game in "$examples"/*.game; do
  name=$(basename "$game" .game)
  "$PROGRAM" "$game" -o "$name.svg" 2> warnings
  [ ! -s warnings ] || { cat warnings; exit 1; }
  python3 -c 'import sys, xml.dom.minidom; xml.dom.minidom.parse(sys.argv[1])' "$name.svg"
  "$PROGRAM" < "$game" | cmp - "$name.svg"
done

# They have no odds, so they come out just as they did before there were odds and plans.
cksum ambush.svg bluff.svg kuhn.svg smuggler.svg tipoff.svg > sums
diff - sums <<END
718460104 7606 ambush.svg
2827810310 5463 bluff.svg
2757045419 27134 kuhn.svg
1025656563 14961 smuggler.svg
4030317013 13776 tipoff.svg
END

# A game always gives the same plan, on any machine. A change to the solver may pick another.
for name in ambush bluff kuhn smuggler; do
  "$PROGRAM" "$examples/$name.game" --solve -o plan.svg > plan.txt
  cat plan.txt plan.svg > "$name.solved"
done
cksum ambush.solved bluff.solved kuhn.solved smuggler.solved > sums
diff - sums <<END
3652926215 9291 ambush.solved
3416387126 6889 bluff.solved
3226936558 33337 kuhn.solved
2707203372 18649 smuggler.solved
END

expect_count kuhn.svg enclosure 12
expect_count kuhn.svg 'dimmed branch' 8

# However the game comes in and the picture goes out, it goes to any file but the game's own.
{ echo '# A line that a script can skip'; cat "$examples/bluff.game"; } > original.game
cp original.game mine.game
ln -s mine.game link.svg
ln mine.game hard.svg

named() { "$PROGRAM" mine.game "$@"; }
redirected() { "$PROGRAM" "$@" < mine.game; }
by_dash() { "$PROGRAM" - "$@" < mine.game; }
by_device() { "$PROGRAM" /dev/stdin "$@" < mine.game; }
writable() { "$PROGRAM" "$@" <> mine.game; }
partly_read() { { read -r _; "$PROGRAM" "$@"; } < mine.game; }

for way_in in named redirected by_dash by_device writable partly_read; do
  for way_out in '-o' '>>' '1<>' '-o - >>' '-o /dev/stdout >>'; do
    for out in mine.game link.svg hard.svg; do
      command="$way_in $way_out $out" code=0
      eval "$command" 2> message || code=$?
      [ "$code" = 2 ] && grep -q 'would overwrite' message || { echo "allowed: $command"; exit 1; }
      cmp mine.game original.game
    done

    : > other.svg
    eval "$way_in $way_out other.svg"
    cmp other.svg bluff.svg
  done
done

# Nor does the report go into the game, and then the picture isn't saved either.
"$PROGRAM" mine.game --solve -o solved.svg > report.txt
for way_in in named redirected by_dash by_device writable partly_read; do
  for way_out in '>>' '1<>' '-o new.svg >>' '-o new.svg 1<>' '> other.txt -o'; do
    for out in mine.game link.svg hard.svg; do
      command="$way_in --solve $way_out $out" code=0
      eval "$command" 2> message || code=$?
      [ "$code" = 2 ] && grep -q 'would overwrite' message || { echo "allowed: $command"; exit 1; }
      cmp mine.game original.game
      [ ! -e new.svg ] && [ ! -s other.txt ] || { echo "wrote something: $command"; exit 1; }
    done
  done

  "$way_in" --solve -o other.svg | cmp - report.txt
  cmp other.svg solved.svg
done

# With no report, nothing is printed beside -o, so it doesn't matter where that would go.
"$PROGRAM" mine.game -o other.svg >> mine.game
cmp mine.game original.game

# It does replace an old picture, from a redirect or a pipe.
echo '<svg/>' | tee redirected.svg > piped.svg
"$PROGRAM" -o redirected.svg < mine.game
cat mine.game | "$PROGRAM" -o piped.svg
cmp redirected.svg bluff.svg
cmp piped.svg bluff.svg

# But it replaces no other file, by any name, and then there's no report.
for out in mine.game link.svg hard.svg; do
  code=0
  cat mine.game | "$PROGRAM" --solve -o "$out" > printed 2> message || code=$?
  [ "$code" = 2 ] && grep -q "isn't a picture" message || { echo "allowed: -o $out"; exit 1; }
  [ ! -s printed ] || { echo "printed a report: -o $out"; exit 1; }
  cmp mine.game original.game
done

# Devices and pipes take the picture, even a stream that's being added to a file.
"$PROGRAM" mine.game -o /dev/null
mkfifo pipe
timeout 60 cat pipe > from_pipe.svg &
"$PROGRAM" mine.game -o pipe
wait
cmp from_pipe.svg bluff.svg

ln -s /dev/stdout stream
for way_out in '/dev/stdout >>' '/dev/fd/1 >>' 'stream >>' '/dev/stderr 2>>'; do
  echo 'A log' > log
  eval "named -o $way_out log"
  { echo 'A log'; cat bluff.svg; } | cmp - log
done

# One device can be both the input and the output, as a terminal is. This game is just empty.
"$PROGRAM" < /dev/null 2> message > /dev/null || true
grep -q 'the game needs a line' message

# Sixteen turns with two actions each, of which every other turn is secret, have 65,536 endings.
{
  echo 'players Ann, Bob'
  for round in 1 2 3 4 5 6 7 8; do
    printf 'turn hide %s: Ann\n  left, right: seen by nobody\n' "$round"
    printf 'turn guess %s: Bob\n  left, right: seen by Ann\n' "$round"
  done
  echo 'score 0, 0'
} > wide.game
"$PROGRAM" wide.game -o wide.svg
expect_count wide.svg score 131072
expect_count wide.svg enclosure 255

# A thousand turns, in each of which the player can stop.
{
  echo 'players Ann'
  for turn in $(seq 1000); do
    printf 'turn %s: Ann\n  stop, go: seen by nobody\nscore 0 if %s is stop\n' "$turn" "$turn"
  done
  echo 'score 1'
} > deep.game
"$PROGRAM" deep.game -o deep.svg
expect_count deep.svg score 1001
expect_count deep.svg 'dimmed branch' 1
