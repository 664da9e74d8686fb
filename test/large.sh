#!/bin/sh
# Runs very wide, very deep and very long outlines through the built program, $PROGRAM.
set -eu

# Checks the summary's last row, without its padding. Then adds the largest invoice, and checks that
# the statements' shares add up to it, and that none has a sign. Any further arguments are the
# invoice's dates.
expect_totals() {
  file=$1 expected=$2
  shift 2
  "$PROGRAM" "$file" > out
  totals=$(grep '^In all' out | tr -s ' ')
  [ "$totals" = "In all $expected" ] ||
    { echo "$file: expected '$expected', but got '$totals'"; exit 1; }

  "$PROGRAM" "$file" --invoice 999999999999.99 "$@" > out
  cents=$(awk '/^  Share of the invoice .* [0-9.]+$/ { sub(/\./, "", $NF); sum += $NF }
    END { printf "%.0f", sum }' out)
  [ "$cents" = 99999999999999 ] || { echo "$file: the shares come to $cents cents"; exit 1; }
}

block='function block(indent, heading, used) {
  print indent heading
  print indent " reading 2026-01-01 0"
  print indent " reading 2026-02-01 " used
}'

# 100,000 apartments on 1,000 risers.
awk "$block"' BEGIN {
  block("", "meter Main", 310777); print " share by use"
  block(" ", "meter Garden", 500)
  for (riser = 0; riser < 1000; riser++) {
    block(" ", "meter Riser " riser, 310)
    for (flat = 0; flat < 100; flat++) block("  ", "apartment " riser "-" flat, 1 + flat % 5)
  }
}' > wide
expect_totals wide '300000.000 500.000 10277.000 310777.000'

# 2,000 meters, each under the one before.
awk "$block"' BEGIN {
  for (level = 0; level < 2000; level++) {
    block(indent, "meter " level, 2001 - level); print indent " share equally"
    indent = indent " "
  }
  block(indent, "apartment Flat", 1)
}' > deep
expect_totals deep '1.000 0.000 2000.000 2001.000'

# A reading in every month of 9,000 years, on a dial that keeps rolling over.
awk 'BEGIN {
  print "meter Main"
  for (month = 0; month < 108000; month++) {
    mark = month > 0 && month % 100 == 0 ? " rollover 2 digits" : ""
    printf " reading %d-%02d-01 %d%s\n", 1000 + int(month / 12), 1 + month % 12, month % 100, mark
  }
}' > long
expect_totals long '0.000 107999.000 0.000 107999.000' --from 1000-01-01 --to 9999-12-01

# A garden that was read twice, 365 days apart, and then left unread in every month of 9,000 years.
# It used a cubic meter a day, and the period has 3,287,151 days.
awk 'BEGIN {
  print "meter Main\n reading 1000-01-01 0\n reading 9999-12-01 4000000"
  print " meter Garden\n  reading 1000-01-01 0\n  reading 1001-01-01 365"
  for (month = 13; month < 108000; month++) {
    printf "  unread %d-%02d-01\n", 1000 + int(month / 12), 1 + month % 12
  }
}' > unread
expect_totals unread '0.000 3287151.000 712849.000 4000000.000'

# 100,000 apartments that were read late at the start, and not at all at the end.
awk "$block"' BEGIN {
  block("", "meter Main", 400000); print " share by use\n window 2 days"
  for (flat = 0; flat < 100000; flat++) {
    print " apartment " flat
    print "  reading 2025-12-24 0\n  reading 2026-01-03 1\n  unread 2026-02-01"
  }
}' > away
expect_totals away '290000.000 0.000 110000.000 400000.000'

# Each of those apartments' parts of 500.00 is half a cent, so only the first half can round up.
"$PROGRAM" away --invoice 500 > out
runs=$(awk '/^  Share of the invoice/ { print $NF }' out | uniq -c | tr -s ' \n' ' ')
[ "$runs" = ' 50000 0.01 50001 0.00 ' ] || { echo "away: the shares are$runs"; exit 1; }
