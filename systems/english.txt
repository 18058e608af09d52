# Modern English, below a quadrillion.

[digit]
one = 1
two = 2
three = 3
four = 4
five = 5
six = 6
seven = 7
eight = 8
nine = 9

[decade]
twenty = 20
thirty = 30
forty = 40
fifty = 50
sixty = 60
seventy = 70
eighty = 80
ninety = 90

[units]
hundred = 100
thousand = 10 hundred
million = 1000 thousand
billion = 1000 million
trillion = 1000 billion

[tens]
<digit>
ten = 10
eleven = 11
twelve = 12
thirteen = 13
fourteen = 14
fifteen = 15
sixteen = 16
seventeen = 17
eighteen = 18
nineteen = 19
<decade>
<decade>-<digit> = decade + digit

[hundreds]
<tens>
<digit> hundred = digit * hundred
<digit> hundred and <tens> = digit * hundred + tens
<digit> hundred <tens> = digit * hundred + tens

[thousands]
<hundreds>
<count:hundreds> thousand = count * thousand
<count:hundreds> thousand and <tens> = count * thousand + tens
<count:hundreds> thousand <hundreds> = count * thousand + hundreds

[millions]
<thousands>
<count:hundreds> million = count * million
<count:hundreds> million and <tens> = count * million + tens
<count:hundreds> million <thousands> = count * million + thousands

[billions]
<millions>
<count:hundreds> billion = count * billion
<count:hundreds> billion and <tens> = count * billion + tens
<count:hundreds> billion <millions> = count * billion + millions

[whole]
<billions>
<count:hundreds> trillion = count * trillion
<count:hundreds> trillion and <tens> = count * trillion + tens
<count:hundreds> trillion <billions> = count * trillion + billions

[number]
zero = 0
a half | half = 1/2
<whole>
<whole> and a half = whole + 1/2
