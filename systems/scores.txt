# A teaching system in English words. It gathers the habits of several older ones: scores, dozens,
# halves, subtraction, and a hundred that may be five score or six.

[digit]
one = 1
two = 2
three = 3
four = 4
five = 5
six = 6
seven = 7
eight = 8
nine = 9

[small]
<digit>
ten = 10
eleven = 11
twelve = 12
thirteen = 13
fourteen = 14
fifteen = 15
sixteen = 16
seventeen = 17
eighteen = 18
nineteen = 19

[ordinal]
second = 2
third = 3
fourth = 4
fifth = 5

[bundle]
score | twenty | twenties = 20
dozen = 12

[unit]
hundred | hundreds = 5 score or 6 score
gross = 12 dozen

[great unit]
thousand = 10 hundred
great gross = 12 gross

# How many of a unit there are. "Half third" is two, and half of the third.
[count]
<small>
half = 1/2
half <ordinal> = ordinal - 1/2

[shortfall]
<less:digit> less than <small> = small - less if less <= 2 and less < small

[bundles]
a <bundle> = bundle
<count> <bundle> = count * bundle
<bundle>

[tens]
<small>
<bundles>
<less:digit> less than <bundles> = bundles - less if less <= 2 and less < bundles
<count> <bundle> and <small> = count * bundle + small if small < bundle
a <bundle> and <small> = bundle + small if small < bundle
<shortfall> <bundle> = shortfall * bundle
<shortfall>

[hundreds]
<tens>
<count> <unit> = count * unit
<count> <unit> and <tens> = count * unit + tens if tens < unit
a <unit> = unit
a <unit> and <tens> = unit + tens if tens < unit
<less:digit> less than a <unit> = unit - less

[whole]
<hundreds>
<count:tens> <great unit> = count * great unit
<count:tens> <great unit> and <hundreds> = count * great unit + hundreds if hundreds < great unit
a <great unit> = great unit
a <great unit> and <hundreds> = great unit + hundreds if hundreds < great unit

[number]
none = 0
a half | half = 1/2
<whole>
half <ordinal> = ordinal - 1/2
<whole> and a half = whole + 1/2
