#!/bin/sh
# Runs the built program on large flights.
set -eu

printf 'rule Random\ngroup all\nrule Outside in\ngroup window\ngroup middle\ngroup aisle\n' > rules

# As many seats as the largest airliner, with families that cross rows and aisles, and a tour group
# of 30 that is scattered among strangers.
awk 'BEGIN {
  print "rows 1-85 ABC|DEFG|HJK\noccupied all"
  for (row = 1; row < 85; row += 3) print "party " row "CDE\nparty " row "JK " row + 1 "JK"
  printf "party"
  for (row = 3; row <= 45; row += 3) printf " %dB %dG", row, row
  print ""
}' > jumbo
"$PROGRAM" jumbo rules > out
grep -q '^850 passengers in 850 seats: 57 parties' out
grep -q '^Best rule: Outside in' out

# Every row that a boarding pass can name.
printf 'rows 1-999 ABC|DEF\noccupied all\n' > longest
"$PROGRAM" longest rules > out
grep -q '^Random  *2997\.000 ' out
grep -q '^ *5994 .* 100\.000%$' out

# A group for each seat, as in Steffen's method. That takes seconds, and the limit is many times it.
awk 'BEGIN {
  print "rule One by one"
  for (n = 1; n <= 6; n++) for (row = 999; row >= 1; row--) print "group " row substr("AFBECD", n, 1)
}' > one_by_one
timeout 60 "$PROGRAM" --summary longest one_by_one > out || { echo "one by one: exit code $?"; exit 1; }
grep -q '^One by one  *0\.000  *5\.000 ' out

# Batches of one make a group for each seat too. From the left, A, B and C disturb nobody, and D, E
# and F three in each row. The largest batches end in the middle of a row.
printf 'rule Ones\nbatch 1\ngroup all\nrule Most\nbatch 999\ngroup all\n' > batches
timeout 60 "$PROGRAM" --groups longest batches > out || { echo "batches: exit code $?"; exit 1; }
grep -q '^  1  A:5989 B:5990 C:5991 | D:5992 E:5993 F:5994$' out
grep -q '^Ones  *2997\.000 ' out
grep -q '^833  A:1 B:1 C:1 | D:2 E:2 F:2$' out
grep -q '^Most  *2997\.000 .*  999 999 999 999 999 999$' out

# The largest cabin, in two parties that run its whole length. EFGH is a run in the middle of its
# block, and goes in from the left. So D gets up in all 999 rows or in none, and I never does.
cat > widest <<END
rows 1-999 ABC|DEFGHI|JKLMNO|PQRSTU|VW|XYZ
occupied all
party 1-999EFGH
party 1-999ABCDIJKLMNOPQRSTUVWXYZ
END
timeout 60 "$PROGRAM" widest rules > out || { echo "widest: exit code $?"; exit 1; }
grep -q '^25,974 passengers in 25,974 seats: 2 parties' out
grep -q '^Random  *499\.500 ' out

# Each of those parties is far larger than a batch, and stays whole.
timeout 60 "$PROGRAM" --summary widest batches > out || { echo "widest batches: exit code $?"; exit 1; }
grep -q '^Ones  *999\.000  *1\.000  21978 0 0 0 3996 0 ' out

# Every passenger is in a party that is scattered over the cabin. That's refused without trying.
awk 'BEGIN {
  print "rows 1-30 ABC|DEF\noccupied all"
  for (n = 0; n < 180; n++) {
    seat = n * 47 % 180
    printf "%s %d%s%s", n % 3 ? "" : "party", int(seat / 6) + 1, substr("ABCDEF", seat % 6 + 1, 1), n % 3 == 2 ? "\n" : ""
  }
}' > scattered
code=0
"$PROGRAM" scattered rules > out 2> err || code=$?
[ "$code" = 3 ]
grep -q '^Best rule' out

# A thousand airliners, each with its own families and empty seats. That takes seconds.
awk 'BEGIN {
  print "rows 1-30 ABC|DEF"
  for (n = 0; n < 1000; n++) {
    print "flight XY " n "\ntimes 9999\noccupied all"
    print "empty " n % 30 + 1 "E " n % 7 + 1 "F\nearly " n % 11 + 1 "C"
    for (row = n % 4 + 1; row < 30; row += n % 5 + 2) print "party " row "AB " row + 1 "D"
  }
}' > flights
timeout 60 "$PROGRAM" flights rules > out || { echo "schedule: exit code $?"; exit 1; }
grep -q '^1,000 flights, 9,999,000 departures$' out
[ "$(grep -c '^XY ' out)" = 1000 ]
grep -q '^Best rule: Outside in' out

# Far more flights still take seconds. A third of them have no aisle passenger to disturb.
awk 'BEGIN {
  print "rows 1 AB|"
  for (n = 0; n < 21000; n++) print "flight " n "\noccupied " (n % 3 ? "all" : "A")
}' > hops
timeout 60 "$PROGRAM" --exact hops rules > out || { echo "hops: exit code $?"; exit 1; }
grep -q '^Random  *1/3 ' out
