#!/bin/sh
# Checks which files the built program, $PROGRAM, will write to, and that it never harms the game.
set -eu

bluff=$(dirname "$0")/../examples/bluff.game
"$PROGRAM" "$bluff" -o bluff.svg
"$PROGRAM" "$bluff" --solve -o solved.svg > report.txt

{ echo '# A line that a script can skip'; cat "$bluff"; } > original.game
cp original.game mine.game
ln -s mine.game link.svg
ln mine.game hard.svg

named() { "$PROGRAM" mine.game "$@"; }
redirected() { "$PROGRAM" "$@" < mine.game; }
by_dash() { "$PROGRAM" - "$@" < mine.game; }
by_device() { "$PROGRAM" /dev/stdin "$@" < mine.game; }
writable() { "$PROGRAM" "$@" <> mine.game; }
partly_read() { { read -r _; "$PROGRAM" "$@"; } < mine.game; }
piped() { cat mine.game | "$PROGRAM" "$@"; }

# Runs the command $2 with each of the game's names after it. It has to be refused with the words
# $1, and write nothing.
expect_refused() {
  for out in mine.game link.svg hard.svg; do
    command="$2 $out" code=0
    eval "$command" > printed 2> message || code=$?
    [ "$code" = 2 ] && grep -q "$1" message || { echo "allowed: $command"; exit 1; }
    cmp mine.game original.game
    if [ -e new.svg ] || [ -s printed ]; then echo "wrote something: $command"; exit 1; fi
  done
}

# However the game comes in and the picture goes out, it goes to any file but the game's own.
for way_in in named redirected by_dash by_device writable partly_read; do
  for way_out in '-o' '>>' '1<>' '-o - >>' '-o /dev/stdout >>'; do
    expect_refused 'would overwrite' "$way_in $way_out"
    : > other.svg
    eval "$way_in $way_out other.svg"
    cmp other.svg bluff.svg
  done

  # Nor does the report go into the game, and then the picture isn't saved either.
  for way_out in '>>' '1<>' '-o new.svg >>' '-o new.svg 1<>' '-o'; do
    expect_refused 'would overwrite' "$way_in --solve $way_out"
  done

  "$way_in" --solve -o other.svg | cmp - report.txt
  cmp other.svg solved.svg
done

# With no report, nothing is printed beside -o, so it doesn't matter where that would go.
"$PROGRAM" mine.game -o other.svg >> mine.game
cmp mine.game original.game

# It does replace an old picture, from a redirect or a pipe.
echo '<svg/>' | tee redirected.svg > piped.svg
redirected -o redirected.svg
piped -o piped.svg
cmp redirected.svg bluff.svg
cmp piped.svg bluff.svg

# But it replaces no other file, by any name, and then there's no report.
expect_refused "isn't a picture" 'piped --solve -o'

# Devices and pipes take the picture, even a stream that's being added to a file.
"$PROGRAM" mine.game -o /dev/null
mkfifo pipe
timeout 60 cat pipe > from_pipe.svg &
"$PROGRAM" mine.game -o pipe
wait
cmp from_pipe.svg bluff.svg

ln -s /dev/stdout stream
for way_out in '/dev/stdout >>' '/dev/fd/1 >>' 'stream >>' '/dev/stderr 2>>'; do
  echo 'A log' > log
  eval "named -o $way_out log"
  { echo 'A log'; cat bluff.svg; } | cmp - log
done

# One device can be both the input and the output, as a terminal is. This game is just empty.
"$PROGRAM" < /dev/null 2> message > /dev/null || true
grep -q 'the game needs a line' message
