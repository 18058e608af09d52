# Notes

## Open questions

None.

## Rules that must always hold

1. Every generated phrase reads back to the number it came from.
2. A phrase with several valid readings shows them all, and each of them once.
3. A candidate is accepted only if one reading of each phrase makes every subtotal and total exact
   at once.
4. A candidate that has such a choice of readings is never rejected.
5. Nothing is ever rounded, however large the number or small the fraction.
6. A disputed word means one thing throughout a phrase or a text, and throughout each paragraph of
   its report. The units that are built on it follow that meaning.
7. I'm told that a system has no phrase for a number only if it has none.
8. Adding a copy of a rule below it, with hyphens for the spaces in its pattern, changes nothing that
   `read`, `draw` or `test` prints, apart from the phrases that `--words` adds.
9. A stated amount has the same value where it's checked and where it's counted.
10. `--words` only adds phrases. It changes no figure, no choice of readings, no verdict and no exit
    code.
11. A label that the system reads as a phrase is never passed over in silence, unless it's plain
    figures.

## Other rules that a user would notice

- Case doesn't count in a phrase, nor does how an accent was typed. Accents themselves do.
- Spaces, hyphens and commas between words are alike, so figures take no thousands separator.
- A tab in a spelling or a pattern is written as a space. A direction mark, or a control character
  that isn't a kind of space, is a mistake in the system.
- Any of Unicode's line breaks ends a line of a file.
- Joined parts may be typed apart, but separate words may not be joined.
- No word or part of a phrase is below zero: "five less than two" has no reading.
- Readings are one if they differ only in how the system's lines are typed: in their gaps (a space, a
  hyphen, a comma or none), in case, or in how an accent was typed. That holds at any depth, and in
  every command. The one that's shown has the spelling and the place of the first of them.
- Readings that differ in a word, a grouping, a formula or a meaning that any of their parts assumes
  are all shown, even if they have the same value. The smallest value is first.
- `say -n` gives each line's spelling as a phrase of its own.
- A generated phrase reads back even if it has other readings too. A phrase with one value is
  preferred, and `say` and `convert` print any other value with it.
- `say` looks for a phrase with one value among the first 20 that it finds (or `-n`, if that's more)
  in each search. It first tries to do without the words that have several meanings, and then uses
  them. If a word would get two meanings in one phrase, it searches again under each.
- A spelling may be defined twice, as "third" for 3 and for 1/3. Those are two words. A `let` or
  `--let` for either is a mistake in every command, whichever spelling it names. A later formula can
  name either only by a spelling that isn't shared. If either line has `or`, the later one is a
  mistake in every command, whatever `let` says. "longhundred" and "long hundred" are two spellings.
- In a formula, a hyphen between two names joins them if that spells a word or a slot, as in
  `dix-sept`. If not, it subtracts when one of them is a slot, and is a mistake otherwise. With a
  space beside it, it always subtracts.
- A rule's formula has to use each of its slots.
- `--let` overrides a text's `let`, which overrides the system. Its formula can name only words that
  the system defines above that word.
- Two `let` lines for one word are a mistake, and so are two `--let` options.
- A line may have several labels, and any of them can give its role, as in "folio 2: total: 20".
  Labels and names ignore case and the kind of gap.
- A label is a phrase if it has a reading under any of its words' meanings, once `let` and `--let`
  are applied. It's plain figures if it could be an entry's plain number, as "1340" and "6/8" could.
- A line with two of the roles total, subtotal and less is a mistake. So is any other label that has
  "total" in it, unless the line is the total, as "grand total: total: 20" is.
- A label's first word includes its accents, and may be in any script. So "lesś" doesn't deduct, and
  nor does "a) less tithe", whose first word is "a". An entry with two labels that deduct is
  subtracted once.
- A subtotal needs an entry above it, since the heading or the last subtotal. The total's line
  doesn't interrupt those entries.
- A name has to match exactly one list above its own, and a list can be carried only once. A name
  can't be a total or a subtotal.
- Brackets may nest in a name, and a label may have its own, as in "folio 2: [torn]: [Rents]".
  Brackets that the system can read as a phrase are that phrase, and not a name.
- In a text, a line with a colon outside all square brackets is never a heading. So "[less]: [Costs]"
  is an entry, and "[Folio 1: cod]" is a heading. A "]" that closes nothing is ordinary text.
- A colon with no space after it doesn't end a label if it's between digits, as in "2:13:4", or if
  the system spells anything with a colon. A line that can be read with its label ending in two
  places is a mistake. A hyphen settles it, as in "twa:-hund".
- `test` tries every combination of meanings of the words that the text depends on.
- A total whose entries are ambiguous comes out if one reading of each makes it exact. The report
  says which readings it took.
- `test` rejects a candidate under which a phrase has no reading. If the phrase has none under any
  candidate, that's a mistake in the text, and so is disputing a word that no phrase depends on.
- An entry in figures is taken as a plain decimal number only if the system can't read it under the
  candidate that's being tried. Its "taking" line, if it gets one, goes where an ambiguous phrase's
  would. So there's none for the entries of a sum that has no reading.
- When no choice of readings fits, each stated amount takes a reading that makes its own sum exact,
  or else the nearest. If several are as good, the sum that counts it takes the one that suits it.
- A sum with several phrases that have no reading names the first that it counts, or else the one
  that it states.
- If an entry under an ambiguous subtotal or carried total has no reading, the sum that counts that
  amount may take any of its readings. The "taking" line goes below the "has no reading" line.
- `--words` gives the phrase that `say` would if it had the text's `let` lines and any `--let`. If
  that phrase can't mean the amount under a candidate, the search is made again with only the
  candidate's meanings. If that finds none, the amount keeps just its figures.
- In a phrase from `--words`, a word that the text doesn't depend on has the first meaning on its
  line, as if the candidate had chosen it. The candidate's name leaves it out. So an amount that only
  a later meaning could express keeps just its figures.
