# Reviews

## 2027-01-08, at 4a7d7c1

What was tried, on the built program:

- 1,500 generated systems, against a separately written model that lists every phrase. They had
  nested disputed words, zeros, fractions and conditions. The values from `read`, the phrases from
  `say -n`, the verdicts of `test` and the phrases from `--words` all agreed with it.
- 720 numbers through `say` on the samples, with and without `--let`, and systems for base sixty,
  Chinese myriads, Egyptian fractions and English weights.
- Labels that resemble amounts, roles, names or comments. Files that are empty, cut short, doubled,
  in UTF-16, piped or linked.

### Bugs

**1. An amount with a colon between its units is cut to its last part, so the wrong value is
accepted with no warning.** Run `test systems/sterling.txt` on this text:

    let mark = 128 or 160
    [Rents]
    the mill: 3 marks
    the meadow: 8s:4d
    total: 2 li 4d

- Right: line 4 is a mistake, with exit code 2, as "the meadow: 2:13:4" already is. README.md says
  that labels "end with a colon and a space", so the phrase is "8s:4d", which the system can't read.
  Typed as "8s 4d", the text accepts only mark = 128, since 3 × 128 + 100 = 484.
- The program counts the line as 4d, rejects mark = 128, prints "Accepted: mark = 160" and exits
  with 0. Nothing says that the 8s was dropped. SPEC.md accepts a value only if every total comes
  out exactly.
- A total is cut in the same way: "total: 1 li:6s:8d" is taken as 8, and not 320.

### Gaps for the owner to decide

README.md or NOTES.md allows each of these, but each could hurt a user.

1. **An amount that stands where a label could is dropped in silence.** With a space, as "8s: 4d",
   the text above still accepts mark = 160. "2 : 13 : 4" counts as 4, and "mill: 2s; meadow: 3s"
   as 3s. Should such a line be refused?
2. **Figures that a candidate can't read count as decimal, even when they're the evidence against
   it.** Take two-digit figures whose digits have to be below `base = 8 or 10`. The list 19, 10,
   "total: 33" prints only "Accepted: base = 8". It takes 19 as decimal and the others as octal, and
   doesn't say so. The list 19, 19, "total: 38" accepts both bases.
3. **`--words` can give one phrase for two amounts on a line.** In english.txt, edited to have
   `hundred = 100 or 120`, the list sixty, forty, "total: 120" gives "adds up to 100 (one hundred),
   which is 20 (twenty) short of the stated 120 (one hundred)". That sits badly with rule 6 of
   NOTES.md. An ambiguous phrase does the same, as in "40 (two less than four score)" beside
   "78 (two less than four score)", which bears on the second open question there.
4. **A label can get the wrong role with no warning.** "less–tithe: 1s", with a word processor's
   dash, is added. "less than an acre: 1s" is subtracted. "summa: 3s" is added as an entry.
5. **Some small inputs are slow.**
   - `test` took 4 minutes in scores.txt on one list of 100 different entries such as "two less than
     nine score thousand and one less than five dozen".
   - `say` took 58 s for 100 1/2 in a system of weights with up to three parts, each a count in
     1..9999 and one of six units, of which the ounce, stone and hundredweight were disputed.
   - `say systems/sterling.txt 0 --let 'shilling = 0'` took 22 s. README.md doesn't warn of a unit
     that's zero.

### What's called proved

Three sentences of README.md say more than the claims do, and the next commit corrects them.

- "A word means one thing at a time." No claim says that a reading records the meaning that it takes
  for a word with `or`. In a scratch copy where a word with two meanings recorded neither, all 145
  claims were still proved, and "a hundred" twice added up to 220. The tests do catch that.
- "No part of a text is left out." That's proved of lines, but not of the parts of one (bug 1).
- "Every reading that was found is shown … below an ambiguous generated phrase." That isn't so for a
  phrase from `--words`.
