#!/bin/sh
# Runs each command on a large franchise: 300 branches, 500 items and about 7,000 rules.
set -eu

mkdir -p f/owners
awk 'BEGIN {
  menu = "f/franchise.menu"; office = "f/head-office.rules"
  for (c = 0; c < 25; c++) {
    printf "category c%d \"Category %d\" {\n", c, c > menu
    printf "category c%d during 11:00-14:00 { adjust -10%%; lock l%d 4 to 9 }\n", c, c > office
    for (i = c * 20; i < c * 20 + 20; i++) {
      printf "item i%d \"Item %d\" tag t%d\n", i, i, i % 10 > menu
      printf "item i%d { default price 8.00 }\n", i > office
    }
    print "}" > menu
  }
  for (b = 0; b < 300; b++) {
    printf "branch b%d \"Branch %d\" region r%d owner o%d\n", b, b, b % 10, b > menu
    owner = "f/owners/o" b ".rules"
    for (i = 0; i < 20; i++) printf "item i%d { price %s }\n", i, (i == 0 ? "9.50" : "7.00") > owner
    print "tag t5 during 17:00-19:00 { adjust +0.25 }" > owner
    close(owner)
  }
}'

"$PROGRAM" menu f b299 --at 12:00 > out
test "$(grep -c ' 7.20 ' out)" = 481
test "$(grep -c ' 6.30 ' out)" = 19

"$PROGRAM" explain f b299 i5 --at 18:00 > out
grep -qF 'Price: 7.25' out

code=0
"$PROGRAM" check f > out || code=$?
test "$code" = 1
test "$(grep -c 'outside lock l0 ' out)" = 300
test "$(grep -c '' out)" = 300

# One owner with far more rules than the rest: each of her 5,000 adjustments applies once.
awk 'BEGIN { for (n = 0; n < 5000; n++) print "item i499 { adjust +0.01 }" }' > f/owners/o0.rules
"$PROGRAM" menu f b0 --at 18:00 > out
grep -F '(i499)' out | grep -qF ' 58.00 '
"$PROGRAM" explain f b0 i499 --at 18:00 > out
test "$(grep -c ' applied ' out)" = 5000

# At lunch 200 fit with head office's -10%, which ends at 9.00, and each of the rest is reported.
code=0
"$PROGRAM" check f > out || code=$?
test "$code" = 1
test "$(grep -c '^b0: i499, 11:00-14:00: .* 9.01 is outside lock l24 ' out)" = 4800

# Dates that are centuries away cost no more than near ones. Here every owner's 7.00 breaks a lock.
rm f/owners/o0.rules
echo 'item i1 from 2900-01-01 on wed { lock far at least 7.10 }' >> f/head-office.rules
echo 'until 2999-12-30 { default offer }' >> f/head-office.rules
code=0
"$PROGRAM" check f --from 2000-01-01 > out || code=$?
test "$code" = 1
test "$(grep -c ': i0, Sat 2000-01-01, 11:00-14:00: .* outside lock l0 ' out)" = 299
test "$(grep -c ': i1, Wed 2900-01-06, all day: .* outside lock far ' out)" = 299
test "$(grep -c '' out)" = 598

# One item with 5,000 one-day rises over eight centuries, each of which is reported on its day.
awk 'BEGIN {
  for (n = 0; n < 5000; n++) {
    date = sprintf("%d-%02d-15", 2100 + n / 6, n % 6 * 2 + 1)
    printf "item i499 from %s until %s { adjust +3 }\n", date, date
  }
}' > f/owners/o0.rules
"$PROGRAM" menu f b0 --on 2933-03-15 --at 18:00 > out
grep -F '(i499)' out | grep -qF ' 11.00 '
"$PROGRAM" explain f b0 i499 --on 2933-03-15 > out
test "$(grep -c 'not on this day' out)" = $((2 * 4999))
code=0
"$PROGRAM" check f --from 2000-01-01 > out || code=$?
test "$code" = 1
test "$(grep -c '^b0: i499, ... 2...-..-15, 11:00-14:00: .* 9.90 is outside lock l24 ' out)" = 5000

# Every adjusted price is rounded, and one owner has 5,000 rounds that each list every ending.
echo 'everything { default round .49,.99 }' >> f/head-office.rules
awk 'BEGIN {
  for (cents = 1; cents < 100; cents++) endings = endings sprintf(",.%02d", cents)
  for (n = 0; n < 5000; n++) print "item i499 { round .00" endings " }"
  print "item i499 { round .00 }"
}' > f/owners/o0.rules
"$PROGRAM" menu f b0 --on 2027-03-06 --at 12:00 > out
test "$(grep -c ' 6.99 .* rounded by head office$' out)" = 499
grep -F '(i499)' out | grep -q ' 7.00 .* rounded by owner o0$'
"$PROGRAM" explain f b0 i499 --on 2027-03-06 --at 12:00 > out
test "$(grep -c ' beaten .* round ' out)" = 5001
code=0
"$PROGRAM" check f --from 2000-01-01 > out || code=$?
test "$code" = 1
test "$(grep -c '' out)" = 598
