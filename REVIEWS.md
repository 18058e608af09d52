# Reviews

## 2027-01-08, at 4a7d7c1

What was tried, on the built program:

- 1,500 generated systems, against a separately written model that lists every phrase. They had
  nested disputed words, zeros, fractions and conditions. The values from `read`, the phrases from
  `say -n`, the verdicts of `test` and the phrases from `--words` all agreed with it.
- 720 numbers through `say` on the samples, with and without `--let`, and systems for base sixty,
  Chinese myriads, Egyptian fractions and English weights.
- Labels that resemble amounts, roles, names or comments. Files that are empty, cut short, doubled,
  in UTF-16, piped or linked.

### Bugs

**1. An amount with a colon between its units is cut to its last part, so the wrong value is
accepted with no warning.** Run `test systems/sterling.txt` on this text:

    let mark = 128 or 160
    [Rents]
    the mill: 3 marks
    the meadow: 8s:4d
    total: 2 li 4d

- Right: line 4 is a mistake, with exit code 2, as "the meadow: 2:13:4" already is. README.md says
  that labels "end with a colon and a space", so the phrase is "8s:4d", which the system can't read.
  Typed as "8s 4d", the text accepts only mark = 128, since 3 × 128 + 100 = 484.
- The program counts the line as 4d, rejects mark = 128, prints "Accepted: mark = 160" and exits
  with 0. Nothing says that the 8s was dropped. SPEC.md accepts a value only if every total comes
  out exactly.
- A total is cut in the same way: "total: 1 li:6s:8d" is taken as 8, and not 320.

### Gaps for the owner to decide

README.md or NOTES.md allows each of these, but each could hurt a user.

1. **An amount that stands where a label could is dropped in silence.** With a space, as "8s: 4d",
   the text above still accepts mark = 160. "2 : 13 : 4" counts as 4, and "mill: 2s; meadow: 3s"
   as 3s. Should such a line be refused?
2. **Figures that a candidate can't read count as decimal, even when they're the evidence against
   it.** Take two-digit figures whose digits have to be below `base = 8 or 10`. The list 19, 10,
   "total: 33" prints only "Accepted: base = 8". It takes 19 as decimal and the others as octal, and
   doesn't say so. The list 19, 19, "total: 38" accepts both bases.
3. **`--words` can give one phrase for two amounts on a line.** In english.txt, edited to have
   `hundred = 100 or 120`, the list sixty, forty, "total: 120" gives "adds up to 100 (one hundred),
   which is 20 (twenty) short of the stated 120 (one hundred)". That sits badly with rule 6 of
   NOTES.md. An ambiguous phrase does the same, as in "40 (two less than four score)" beside
   "78 (two less than four score)", which bears on the second open question there.
4. **A label can get the wrong role with no warning.** "less–tithe: 1s", with a word processor's
   dash, is added. "less than an acre: 1s" is subtracted. "summa: 3s" is added as an entry.
5. **Some small inputs are slow.**
   - `test` took 4 minutes in scores.txt on one list of 100 different entries such as "two less than
     nine score thousand and one less than five dozen".
   - `say` took 58 s for 100 1/2 in a system of weights with up to three parts, each a count in
     1..9999 and one of six units, of which the ounce, stone and hundredweight were disputed.
   - `say systems/sterling.txt 0 --let 'shilling = 0'` took 22 s. README.md doesn't warn of a unit
     that's zero.

### What's called proved

Three sentences of README.md say more than the claims do, and the next commit corrects them.

- "A word means one thing at a time." No claim says that a reading records the meaning that it takes
  for a word with `or`. In a scratch copy where a word with two meanings recorded neither, all 145
  claims were still proved, and "a hundred" twice added up to 220. The tests do catch that.
- "No part of a text is left out." That's proved of lines, but not of the parts of one (bug 1).
- "Every reading that was found is shown … below an ambiguous generated phrase." That isn't so for a
  phrase from `--words`.

## 2027-01-08, a second look, at 8534098

What was tried, on the built program:

- The rules of NOTES.md where two features meet: `let` with second spellings and with spellings that
  are defined twice, `let` on nested units, and copied rules with `--words`.
- 675 numbers through `say` on the samples, most with a `--let`, and `-n` up to 100,000. None took
  over 2 s.
- 1,818 spaces, dashes, invisible, cased and accented characters, in spellings, patterns and
  formulas. Every phrase that was printed read back.
- 6,000 damaged copies of the sample systems and texts, through `test --words`. None crashed or hung.
- Amounts as editions print them, Turkish and Indic spellings, and odd command lines.

The code hasn't changed since the review above, so its bug is still open.

### Bugs

**1. A spelling that's defined twice can be disputed through another spelling of its word. It then
means two things in one text, and a value is accepted that doesn't fit.** In a copy of scores.txt,
which has `score | twenty | twenties = 20`, add `twenty = 20` below `nineteen = 19`. Run `test` on:

    let score = 20 or 21
    [Cod]
    twenty
    twenty
    total: 41

- Right: a mistake, with exit code 2. NOTES.md says of a spelling that's defined twice that "neither
  can then be disputed", and `--let 'twenty = 20 or 21'` is refused for that reason. Nor can the
  text fit, by rule 6: twenty and twenty make 40 or 42, as the unedited scores.txt reports.
- The program takes "twenty" as 21 on line 3 and as 20 on line 4, prints "Accepted: score = 21" and
  exits with 0.
- Both words can be disputed at once. Take a system whose `[number]` has `hund | hundred = 100` and
  `hund | centum = 100`, and a text that lets hundred and centum each be `100 or 120`. The list hund,
  hund, "total: 220" gives "Accepted: hund = 100, hund = 120". README.md says that no candidate
  lists two meanings for one word.

**2. A copy of a rule with hyphens changes what `test --words` prints, from a clear phrase to an
ambiguous one.** This one is minor. In a copy of scores.txt, add each of these below the rule that
it copies:

    <count>-<bundle> = count * bundle
    <less:digit>-less-than-<bundles> = bundles - less if less <= 2 and less < bundles

Run `test --words` on a list with the one entry 4295, and "total: 4295".

- Right: the same report as without the copies, by rule 8 of NOTES.md. That has "4295 (two great
  gross and five gross and nine dozen and eleven)", a phrase with one reading. Either copy alone
  leaves it so.
- With both, the program prints "4295 (two great gross and five gross and one less than six score)",
  which also reads as 4276. The phrases for 4090, 4582 and 23026 change too. No figure or verdict
  does.
- `--words` has to give `say`'s phrase, which rule 8 doesn't cover. So the owner may prefer to narrow
  that rule, and its line in README.md.

### Gaps for the owner to decide

1. **Shillings and pence with a slash are taken as a fraction of a penny.** In sterling.txt, "the
   meadow: 6/8" counts as 3/4 and not 80, since figures with no reading are a plain number. Likewise
   "1.200" counts as 1 1/5. The report doesn't say which entries were taken that way, so the right
   candidate is rejected with no hint of why.
2. **A minus sign inside an amount adds.** "1 li - 2s" counts as 264 and not 216, since a hyphen is a
   gap even with a space on each side.
3. **Anything before "less" turns a deduction into an addition.** That goes for "1. less tithe: 1s",
   "• less tithe: 1s", an editor's "[less] tithe: 1s", and a direction mark that can't be seen.
4. **Some spellings can't be written or matched, and neither README.md nor NOTES.md says so.** A
   joined ending that begins with a vowel sign, as in `<d>ादश`, is refused. Turkish "İki" and "KIRK"
   don't match `iki` and `kırk`, though case isn't meant to count. The range `00..59` is accepted,
   but doesn't read "05". Each of these gives an error, and not a wrong answer.
5. **Nested disputed units make `test` slow.** Corn measures from the peck to the last, with seven
   disputed units and 864 candidates, took 36 s for one list of 100 entries such as "2 lasts 1 wey
   3 quarters". README.md doesn't warn of that.
