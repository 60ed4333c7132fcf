#!/bin/sh
# Runs the built program on real files, for what a simulated disk doesn't show.
set -eu

mkdir -p f/owners
cat > f/franchise.menu <<'END'
branch camden "Camden" region london owner ana
branch soho "Soho" region london owner bob
item tea "Tea"
END
echo 'everything { default price 2.00; lock cap at most 3.00 }' > f/head-office.rules
echo 'item tea { price 3.50 }' > f/owners/ana.rules

"$PROGRAM" menu f camden > out
grep -qF 'Tea (tea)  2.00  head office (default)' out
grep -qF 'owners/ana.rules:1 is rejected: 3.50 is outside lock cap (at most 3.00)' out

# An owner can't read another's rules by linking to them.
ln -s ana.rules f/owners/bob.rules
code=0
"$PROGRAM" explain f soho tea > out 2> err || code=$?
test "$code" = 2
test ! -s out
grep -qF 'owners/bob.rules' err

# Looking for stray rules, check follows no link, and isn't stopped by one.
ln -s . f/loop
ln -s owners f/regions
code=0
"$PROGRAM" check f > out || code=$?
test "$code" = 1
cat > expected <<'END'
f/regions: it's a symbolic link, which isn't followed
f/owners/bob.rules: it's a symbolic link, which isn't followed
END
cmp out expected
rm f/loop f/regions

# Output that can't be written isn't lost without a word.
if [ -w /dev/full ]; then
  code=0
  "$PROGRAM" menu f camden > /dev/full 2> err || code=$?
  test "$code" = 3
  grep -qF 'the output is incomplete' err
fi
