#!/bin/sh
# Times `check --from` on 300 branches and 500 items, with a discount for each week of 2027.
set -eu

mkdir -p f/regions f/owners
awk 'BEGIN {
  for (b = 0; b < 300; b++) printf "branch b%d \"B%d\" region r%d owner o%d\n", b, b, b % 10, b
  for (i = 0; i < 500; i++) printf "item i%d \"I%d\"\n", i, i
}' > f/franchise.menu

cat > f/head-office.rules <<'END'
everything { default price 8.00; default round .49,.99; lock range 4.00 to 12.00 }
on mon-fri during 11:00-14:00 { adjust -10% }
on thu,fri during 17:00-19:00 { adjust -15% }
on fri,sat during 22:00-02:00 { adjust +0.50 }
on sat,sun { adjust +5% }
END
awk 'function date(day,  month) {
  for (month = 1; month <= 12 && day > days[month]; month++) day -= days[month]
  return month > 12 ? sprintf("2028-01-%02d", day) : sprintf("2027-%02d-%02d", month, day)
}
BEGIN {
  split("31 28 31 30 31 30 31 31 30 31 30 31", days)
  for (week = 0; week < 52; week++) {
    printf "from %s until %s { adjust -%d%% }\n", date(4 + week * 7), date(10 + week * 7), week % 5 + 1
  }
}' >> f/head-office.rules

# Takes the exit code and the one line that check should give, within ten seconds of its own CPU
# time, which other work on the machine doesn't use up.
expect_check() {
  code=0
  (ulimit -t 10; exec "$PROGRAM" check f --from 2027-01-07) > out || code=$?
  test "$code" = "$1"
  test "$(cat out)" = "$2"
}

expect_check 0 'no problems'

# Nor does it matter who gives each branch a rule of its own, or whether that's for one item or all.
cp f/head-office.rules shared
for author in office region owner; do
  for items in one all; do
    awk -v author=$author -v items=$items 'BEGIN {
      for (b = 0; b < 300; b++) {
        if (author == "office") file = "f/head-office.rules"
        else file = author == "region" ? "f/regions/r" b % 10 ".rules" : "f/owners/o" b ".rules"
        printf "branch b%d %s on tue { adjust +%.2f }\n", b, items == "one" ? "item i" b : "", b / 100 >> file
        close(file)
      }
    }'
    expect_check 0 'no problems'
    rm -f f/regions/* f/owners/*
    cp shared f/head-office.rules
  done
done

# The very last item at the very last branch has a problem of its own.
echo 'item i499 from 2027-12-25 { price 12.50 }' > f/owners/o299.rules
late='b299: i499, Sat 2027-12-25, all day: owners/o299.rules:1 is rejected: 12.50 is outside lock range (4.00 to 12.00)'
expect_check 1 "$late"

# Each item has its own default price, and each owner prices ten items herself.
awk 'BEGIN {
  for (i = 0; i < 500; i++) printf "item i%d { default price %.2f }\n", i, 5.5 + i / 100 >> "f/head-office.rules"
  for (b = 0; b < 300; b++) {
    owner = "f/owners/o" b ".rules"
    for (n = 0; n < 10; n++) {
      printf "item i%d { price %.2f }\n", (b * 7 + n * 50) % 499, 6 + (b * 10 + n) % 450 / 100 >> owner
    }
    close(owner)
  }
}'
expect_check 1 "$late"
