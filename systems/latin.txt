# Latin, in the masculine and below two thousand. The last two numbers of a decade count back from
# the next: duodeoctoginta is "two from eighty".

[digit]
unus = 1
duo = 2
tres = 3
quattuor = 4
quinque = 5
sex = 6
septem = 7
octo = 8
novem = 9

[lack]
un = 1
duo = 2

[decade]
viginti = 20
triginta = 30
quadraginta = 40
quinquaginta = 50
sexaginta = 60
septuaginta = 70
octoginta = 80
nonaginta = 90

[century]
centum = 100
ducenti = 2 centum
trecenti = 3 centum
quadringenti = 4 centum
quingenti = 5 centum
sescenti = 6 centum
septingenti = 7 centum
octingenti = 8 centum
nongenti = 9 centum

[thousand]
mille = 10 centum

[tens]
<digit>
decem = 10
undecim = 11
duodecim = 12
tredecim = 13
quattuordecim = 14
quindecim = 15
sedecim = 16
septendecim = 17
<lack>de<decade> = decade - lack
<lack>decentum = centum - lack if lack = 1
<decade>
<decade> <digit> = decade + digit
<digit> et <decade> = digit + decade

[hundreds]
<tens>
<century>
<century> <tens> = century + tens

[number]
<hundreds>
<thousand>
<thousand> <hundreds> = thousand + hundreds
