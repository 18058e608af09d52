# An invented harbor account, in the system of scores.txt. How many fish make a hundred?
let hundred = 5 score or 112 or 6 score

[Herring]
the Margaret: two hundred and four score
the Trinity: half third hundred
the Peter: two less than four twenties
total: five hundred and four score and eighteen

# Nothing is carried into the hundreds here, so this list alone would settle nothing.
[Cod]
the Margaret: a hundred and a dozen
the Trinity: two hundred and two dozen
total: three hundred and three dozen
