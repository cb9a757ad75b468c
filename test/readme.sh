#!/bin/sh
# Runs each command that README.md shows after a $, and checks that it prints just what's shown.
set -eu

project=$(cd "$(dirname "$0")/.." && pwd)
mkdir tmp
ln -s "$PROGRAM" tmp/dose
ln -s "$project/examples" examples

# An example is an indented block that begins with a command. It may have blank lines inside it.
awk '
  /^    \$ / { in_example = 1; blanks = "" }
  /^$/ { blanks = blanks "\n"; next }
  !/^    / { in_example = 0 }
  in_example { print blanks substr($0, 5); blanks = "" }
' "$project/README.md" > shown
grep -q '^\$ tmp/dose ' shown

sed -n 's/^\$ //p' shown | while read -r command; do
  echo "\$ $command"
  sh -c "$command" || [ $? = 1 ]  # Some of the plans are refused.
done > printed
diff shown printed
