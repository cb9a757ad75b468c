#!/bin/sh
# Times the built program, $PROGRAM, as it spreads large jobs. The limits for 2,000 branches are the
# ones that README.md gives, and hold even on a slow machine.
set -eu
. "$(dirname "$0")/helpers.sh"

# Fifty limbs that never fit are tried again each time that one of fifty twigs is placed, and
# every run has a thousand past cuts in it.
awk 'BEGIN {
  print "season 2"
  for (i = 1; i <= 500; i++) print "branch limb" i " 1000\nbranch twig" i " 1"
  for (i = 1; i <= 1000; i++) print "branch old" i " 1\ncut old" i
}' > stuck
expect_exit 5 1 stuck $(seq -f limb%g 50) $(seq -f twig%g 50) \
  --spread 20 --season 3 --season-limit 0.1 --run-limit 40 --run-length 20
expect_text 'season 3: 50.00 of 500500.00'
expect_text 'left over: limb50 1000.00, over by 499.55 at best (season 4)'

# A hundred cuts down one limb, each of which has to wait for the ones that are named after it.
one_limb 2000 > chain
expect_exit 5 0 chain $(seq -f b%g 1010 10 2000) \
  --spread 20 --season 3 --season-limit 4 --run-limit 100 --run-length 20
expect_text 'FITS: every cut has a season.'

# The most seasons, on the largest tree.
one_limb 1000000 > deep
expect_exit 30 1 deep b1 b700001 b800001 \
  --spread 50 --season 3 --season-limit 25 --run-limit 40 --run-length 3
expect_text 'season 4: 100000.00 of 800000.00, season share 12.50%, run share 30.00%'

# Makes a tree of 2,000 branches in the file whole, from formulas for branch i's parent and foliage.
grow() {
  awk 'BEGIN {
    print "season 2027\nbranch b0 1"
    for (i = 1; i < 2000; i++) print "branch b" i " " ('"$2"') " on b" ('"$1"')
  }' > whole
}

# Spreads every branch of that tree, within ten seconds.
spread_whole() {
  expect_exit 10 1 whole '*' "$@" --season 2027 --run-length 3
}

expect_checksum() {
  [ "$(cksum < out)" = "$1" ] || { echo "the schedule has changed: $(head out)"; exit 1; }
}

# The checksums come from a plain search, which measured the whole tree again for each try.
grow 'int((i - 1) / 3)' 1
spread_whole --spread 5 --season-limit 25 --run-limit 40
expect_checksum '1854638089 57824'
spread_whole --spread 20 --season-limit 10 --run-limit 20
expect_checksum '378309787 45627'

# Other shapes are as quick, even if a thousand heavy limbs are tried again for each twig.
for parent in '0' 'i - 1' 'int(i * 0.5)' 'i < 1000 ? i - 1 : i - 1000' 'i < 1000 ? i - 1 : 999'; do
  for foliage in '1' 'i < 1000 ? 1000 : 1'; do
    grow "$parent" "$foliage"
    spread_whole --spread 20 --season-limit 10 --run-limit 20
    spread_whole --spread 20 --season-limit 25 --run-limit 0.05
  done
done
