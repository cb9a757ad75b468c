#!/bin/sh
# Times the built program, $PROGRAM, as it spreads 2,000 cuts over several seasons.
set -eu

# Makes a tree of 2,000 branches in the file whole, from formulas for branch i's parent and foliage.
grow() {
  awk 'BEGIN {
    print "season 2027\nbranch b0 1"
    for (i = 1; i < 2000; i++) print "branch b" i " " ('"$2"') " on b" ('"$1"')
  }' > whole
}

# Spreads every branch of that tree, within ten seconds.
spread_whole() {
  code=0
  timeout 10 "$PROGRAM" whole '*' "$@" --season 2027 --run-length 3 > out || code=$?
  [ "$code" = 1 ] || { echo "'*' $*: exit code $code, not 1"; exit 1; }
}

expect_checksum() {
  [ "$(cksum < out)" = "$1" ] || { echo "the schedule has changed: $(head out)"; exit 1; }
}

# The checksums come from a plain search, which measured the whole tree again for each try.
grow 'int((i - 1) / 3)' 1
spread_whole --spread 5 --season-limit 25 --run-limit 40
expect_checksum '1854638089 57824'
spread_whole --spread 20 --season-limit 10 --run-limit 20
expect_checksum '378309787 45627'

# Other shapes are as quick, even if a thousand heavy limbs are tried again for each twig.
for parent in '0' 'i - 1' 'int(i * 0.5)' 'i < 1000 ? i - 1 : i - 1000' 'i < 1000 ? i - 1 : 999'; do
  for foliage in '1' 'i < 1000 ? 1000 : 1'; do
    grow "$parent" "$foliage"
    spread_whole --spread 20 --season-limit 10 --run-limit 20
    spread_whole --spread 20 --season-limit 25 --run-limit 0.05
  done
done
