#!/bin/sh
# Checks that README.md's example runs as it's shown.
set -eu

project=$(dirname "$0")/..
mkdir tmp
ln -s "$PROGRAM" tmp/main
cp -R "$project/examples" .

# Prints the README's indented lines from one that matches $1 to one that matches $2.
shown() { sed -n "/^    $1/,/$2/{s/^    //;p;}" "$project/README.md"; }

shown 'title ' '^    score -2, 2$' | diff - examples/bluff.game
sed -n 's|^    tmp/main |tmp/main |p' "$project/README.md" > commands
sh -e commands > printed
[ -s tmp/bluff.svg ] && [ -s tmp/kuhn.svg ] || { echo "a picture wasn't saved"; exit 1; }
shown 'Ann expects' '^$' | grep . | diff - printed
