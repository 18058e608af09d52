# Notes

## Open questions

None.

## Rules that must always hold

1. Every generated phrase reads back to the number it came from, even if it has other readings too.
2. A phrase with several valid readings shows them all, and each of them once.
3. A candidate is accepted if, and only if, one reading of each phrase makes every subtotal and total
   exact at once.
4. Nothing is ever rounded, however large the number or small the fraction.
5. A disputed word means one thing throughout a phrase or a text, and throughout each paragraph of
   its report. The units that are built on it follow that meaning.
6. I'm told that a system has no phrase for a number only if it has none.
7. Adding a copy of a rule below it, with hyphens for the spaces in its pattern, changes nothing that
   `read`, `draw` or `test` prints, apart from the phrases that `--words` adds.
8. A stated amount has the same value where it's checked and where it's counted.
9. `--words` only adds phrases. It changes no figure, no choice of readings, no verdict and no exit
   code.
10. A label that the system reads as a phrase is never passed over in silence, unless it's plain
    figures.

## Other rules that a user would notice

### Phrases

- Case doesn't count in a phrase, a label or a list's name, nor does how an accent was typed. Accents
  themselves do. Spaces, hyphens and commas between words are alike, so figures take no thousands
  separator.
- Joined parts may be typed apart, but separate words may not be joined.
- No word or part of a phrase is below zero: "five less than two" has no reading.
- Readings are one if they differ only in how the system's lines are typed, at any depth, even where
  one line has a gap and another has none. That reading has the place of the first of them. Readings
  that differ in a word, a grouping, a formula or a meaning that any of their parts assumes are all
  shown, even if they have the same value. The smallest value is first.
- `say` and `convert` prefer a phrase with one value, and print any other value with the phrase. They
  look for one among the first 20 phrases (or `-n`, if that's more) of each search. The first search
  does without the words that have several meanings, and the next uses them. If a word would get two
  meanings in one phrase, there's another search under each.

### Systems

- Any of Unicode's line breaks ends a line, in a text too.
- A tab in a spelling or a pattern is written as a space. A direction mark, or a control character
  that isn't a kind of space, is a mistake.
- A spelling that's defined twice, as "third" for 3 and for 1/3, is two words, and a formula can name
  either only by a spelling that isn't shared. Disputing either is a mistake in every command. If one
  of the lines has `or`, the mistake is in the later line, whatever `let` says. "longhundred" and
  "long hundred" are two spellings.
- In a formula, a hyphen between two names joins them if that spells a word or a slot, as in
  `dix-sept`. If not, it subtracts when one of them is a slot, and is a mistake otherwise. With a
  space beside it, it always subtracts.
- A rule's formula has to use each of its slots.
- `--let` overrides a text's `let`. Two of either kind for one word are a mistake. Their formulas can
  name only words that the system defines above that word.

### Texts

- A line with a colon outside all square brackets is never a heading. So "[less]: [Costs]" is an
  entry, and "[Folio 1: cod]" is a heading. A "]" that closes nothing is ordinary text.
- A colon with no space after it ends a label too, unless it's between digits, as in "2:13:4", or the
  system spells anything with a colon. Even in such a system it sets off a role, as in
  "folio:total: 2". A line that can be read with its label ending in two places is a mistake. A
  hyphen settles it, as in "twa:-hund".
- A label is a phrase if it has a reading under any of its words' meanings, once `let` and `--let`
  are applied. It's plain figures if it could be an entry's plain number, as "1340" and "6/8" could.
- Any of a line's labels can give its role, as in "folio 2: total: 20". A line with two of the roles
  total, subtotal and less is a mistake. So is any other label that has "total" in it, unless the
  line is the total, as "grand total: total: 20" is.
- A label's first word includes its accents, and may be in any script. So "lesś" doesn't deduct. An
  entry with two labels that deduct is subtracted once.
- A subtotal needs an entry above it, since the heading or the last subtotal. The total's line
  doesn't interrupt those entries.
- A carried name has to match exactly one list above its own, and can't be a total or a subtotal.
  Brackets may nest in it, and a label may have its own, as in "folio 2: [torn]: [Rents]". Brackets
  that the system can read as a phrase are that phrase, and not a name.

### Reports

- `test` rejects a candidate under which a phrase has no reading. If the phrase has none under any
  candidate, that's a mistake in the text, and so is disputing a word that no phrase depends on.
- A sum with several phrases that have no reading names the first that it counts, or else the one
  that it states.
- A "taking" line says which value an ambiguous phrase took, and a plain number's line goes in the
  same place. The entries of a sum that has no reading get neither. If another sum counts that sum's
  stated amount, it may take any of its readings, and the "taking" line goes below the "has no
  reading" line.
- When no choice of readings fits, and several readings of a stated amount are as good for its own
  sum, the sum that counts it takes the one that suits it.
- `--words` gives the phrase that `say` would if it had the text's `let` lines and any `--let`. If
  that can't mean the amount under a candidate, the search is made again with only the candidate's
  meanings. A word that the text doesn't depend on counts as having its first meaning there, though
  the candidate's name leaves it out. If that search finds nothing, the amount keeps just its
  figures.
