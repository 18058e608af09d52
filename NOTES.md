# Notes

## Open questions

- Does a generated phrase "read back" if it has other readings too? Taken as yes, since some numbers
  have no other phrase. A phrase with one value is preferred, and any other value is printed with it.
- May a word change its meaning within a phrase or a text? Taken as no: a hundred is five score
  throughout, or six score throughout.
- Does a total come out if its entries are ambiguous? Taken as yes, if one reading of each makes it
  exact. The report says which readings it took.

## Rules that must always hold

1. Every generated phrase reads back to the number it came from.
2. A phrase with several valid readings shows them all.
3. A disputed value is accepted only if every supplied total comes out exactly.
4. A value that makes every total come out is never rejected.
5. Nothing is ever rounded, however large the number or small the fraction.
6. A word means one thing at a time, and the units that are built on it follow that meaning.
7. I'm told that a system has no phrase for a number only if it has none.
