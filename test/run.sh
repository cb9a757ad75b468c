#!/bin/sh
# Runs the built program, $PROGRAM, on trees far larger than any real one, and on a full disk.
set -eu
. "$(dirname "$0")/helpers.sh"

# Assesses the cuts that follow a file and an exit code. No record here takes much over a second, so
# the time limit only stops work that grows faster than the record does.
assess() {
  file=$1
  wanted_code=$2
  shift 2
  expect_exit 30 "$wanted_code" "$file" "$@" --season 3 --season-limit 25 --run-limit 40 --run-length 3
}

one_limb 1000000 > deep
assess deep 0 b750001 b900000
expect_text 'Dose: 25.00% of the live crown (250000.00 of 1000000.00)'
assess deep 1 b750000
expect_text 'Over the limit for season 3 by 1.00 of foliage'

# A million twigs on one trunk, of which 400,000 were cut one at a time.
awk 'BEGIN {
  print "season 1\nbranch trunk 0"
  for (i = 1; i <= 1000000; i++) print "branch t" i " 0.5 on trunk"
  for (i = 1; i <= 400000; i++) print "cut t" i
}' > wide
assess wide 0 t400000
expect_text 't400000 was removed earlier'
assess wide 1 t400001
expect_text 'Over the limit for run 1-3 by 0.50 of foliage'

# Whatever the tree's shape, and in whatever order it's lost, a record is read in proportion to its
# length. Each of these has as many events as branches, and only the stem named last survives.
for parent in '1' 'i - 1' 'int(i * 0.5)'; do
  for event in cut dead; do
    for victim in 'i' 'size + 1 - i' '1'; do
      awk -v size=300000 -v event="$event" 'BEGIN {
        print "season 1\nbranch b1 1"
        for (i = 2; i <= size; i++) print "branch b" i " 1 on b" ('"$parent"')
        print "branch last 7"
        for (i = 1; i <= size; i++) print event " b" ('"$victim"')
      }' > "on $parent, $event $victim"
      assess "on $parent, $event $victim" 1 last
      expect_text 'Dose: 100.00% of the live crown (7.00 of 7.00)'
      rm "on $parent, $event $victim"
    done
  done
done

# One pattern covers a million branches, or all those that are left.
assess deep 1 '*'
expect_text 'Dose: 100.00% of the live crown (1000000.00 of 1000000.00)'
assess wide 1 't*'
expect_text 'Dose: 100.00% of the live crown (300000.00 of 300000.00)'

# Patterns don't slow a long record either, whether each is new or the same one comes again.
for pattern in '"s" i "-*"' '"s*"'; do
  awk 'BEGIN {
    print "season 1\nbranch last 7"
    for (i = 1; i <= 300000; i++) print "branch s" i "-1 1\nbranch s" i "-2 1\ncut " '"$pattern"'
  }' > sprouts
  assess sprouts 1 last 'l*'
  expect_text 'Dose: 100.00% of the live crown (7.00 of 7.00)'
  assess sprouts 2 last 's*'
done

# Nor do many on one line, whether they overlap or are all wrong.
{ cat wide; awk 'BEGIN { printf "cut"; for (i = 1; i <= 300000; i++) printf " t*" }'; } > crowded
assess crowded 0 trunk
expect_text 'Dose: 0.00% of the live crown (0.00 of 0.00)'
awk 'BEGIN { for (i = 1; i <= 300000; i++) printf " x*" }' >> crowded
assess crowded 2 trunk

# A report that couldn't be written gives no verdict, whether or not the plan fits.
if [ -w /dev/full ]; then
  ln -sf /dev/full out
  assess wide 3 t400000
  assess wide 3 t400001
  one_limb 2000 > chain
  assess chain 3 b2000 --spread 2
fi
