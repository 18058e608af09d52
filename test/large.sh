#!/bin/sh
# Runs the built program, $PROGRAM, on inputs far larger than a class would use.
set -eu
systems=$(dirname "$0")/../systems

# The largest number of the largest sample, there and back.
"$PROGRAM" say "$systems/english.txt" 999999999999999.5 > phrase
"$PROGRAM" read "$systems/english.txt" "$(cat phrase)" > out
grep -q '^999999999999999 1/2 = ' out

# A list of 20,000 entries, and 500 more that each have two readings.
{
  echo '[Long]'
  yes 'two hundred and four score and seven' | head -n 20000
  yes 'two less than four twenties' | head -n 500
  echo "total: $((20000 * 327 + 300 * 78 + 200 * 40))"
} > text
"$PROGRAM" test "$systems/scores.txt" text > out
[ "$(grep Accepted out)" = 'Accepted: hundred = 120' ]

# A chain of 5,000 lists, each with an ambiguous subtotal and total. The last one settles them.
twofold='two less than four twenties'
{
  printf '%s\n' '[Folio 0]' "$twofold" "total: $twofold"
  for folio in $(seq 5000); do
    printf '%s\n' "[Folio $folio]" "brought forward: [Folio $((folio - 1))]" "subtotal: $twofold" \
      "total: $twofold"
  done
  printf '%s\n' '[Balance]' 'a hundred' 'less: [Folio 5000]' 'total: 42'
} > chain
"$PROGRAM" test "$systems/scores.txt" chain > out
[ "$(grep Accepted out)" = 'Accepted: hundred = 120' ]
[ "$(sed -n '/: fits$/,$p' out | grep -c ' as 78$')" -eq 10002 ]

# --words searches once for each amount, however often it comes up, and adds only phrases.
"$PROGRAM" test "$systems/scores.txt" chain --words > worded
[ "$(grep -c 'adds up to [0-9]* (' worded)" -eq 20004 ]
sed 's/ ([^)]*)//g' worded | cmp - out

# Ten words can be bracketed in 4,862 ways, and each is shown.
{
  printf '[level0]\none = 1\n'
  for level in 1 2 3 4 5 6 7 8 9; do
    below=level$((level - 1))
    printf '%s\n' "[level$level]" "<$below>" "<a:$below> <b:$below> = a + b"
  done
  printf '[number]\n<level9>\n'
} > system
"$PROGRAM" read system one one one one one one one one one one > out
[ "$(wc -l < out)" -eq 4862 ]
[ "$(LC_ALL=C sort -u out | wc -l)" -eq 4862 ]

# Three ways to type each rule would make that 96 million, if repeats weren't dropped at each level.
sed '/> </{p;s/> </>-</p;s/>-</>, </;}' system > retyped
"$PROGRAM" read retyped one one one one one one one one one one | cmp - out
