# Danish, below a million. The tens from fifty count scores: halvtredsindstyve is "half third times
# twenty", where half third is two and half of the third. Today it's shortened to halvtreds.

[digit]
en | én = 1
to = 2
tre = 3
fire = 4
fem = 5
seks = 6
syv = 7
otte = 8
ni = 9

[score]
tyve = 20

[hundred]
hundrede = 100

[thousand]
tusind = 10 hundrede

[ordinal]
anden = 2
tredje = 3
fjerde = 4
femte = 5

# The stems that count scores.
[stem]
tre = 3
fir = 4

[ordinal stem]
tred = 3
fjerd = 4
fem = 5

[scores]
<stem>
halv<ordinal stem> = ordinal stem - 1/2

[decade]
<score>
tredive = 30
fyrre | fyrretyve = 40
<scores>sinds<score> = scores * score
<scores>s = scores * tyve

[tens]
<digit>
ti = 10
elleve = 11
tolv = 12
tretten = 13
fjorten = 14
femten = 15
seksten = 16
sytten = 17
atten = 18
nitten = 19
<decade>
<digit>og<decade> = digit + decade

[round hundreds]
et hundrede = hundrede
<digit> hundrede = digit * hundrede
<hundred>

[hundreds]
<tens>
<round hundreds>
<round hundreds> og <tens> = round hundreds + tens

[round thousands]
et tusind = tusind
<hundreds> tusind = hundreds * tusind
<thousand>

[number]
nul = 0
<hundreds>
<round thousands>
<round thousands> og <tens> = round thousands + tens
<round thousands> <hundreds> = round thousands + hundreds
en halv = 1/2
halv<ordinal> = ordinal - 1/2
<hundreds> og en halv = hundreds + 1/2
