#!/bin/sh
# Runs README.md's examples, and compares what they print with what it shows.
set -eu

project=$(dirname "$0")/..
mkdir out
ln -s "$PROGRAM" out/cohorts
cp -R "$project/docs" docs

# An example is an indented block that begins with a command. Blank lines aren't compared.
awk '/^    \$ /{ inside = 1 } /^[^ ]/{ inside = 0 } inside && NF { print substr($0, 5) }' \
  "$project/README.md" > shown
sed -n 's/^\$ //p' shown > commands
test -s commands

while read -r command; do
  echo "\$ $command"
  sh -ec "$command" < /dev/null
done < commands | grep . > printed
diff shown printed
