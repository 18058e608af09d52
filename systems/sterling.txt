# English money of account, counted in pence.

[pence unit]
d | penny | pence = 1

[shilling unit]
s | shilling | shillings = 12 pence

[pound unit]
li | pound | pounds = 20 shillings

[mark unit]
mark | marks = 2/3 pound

[part]
ob | halfpenny = penny / 2
qa | farthing = penny / 4
ob qa | three farthings = 3 farthing

[count]
1..999999

[pence]
<count><pence unit> = count * pence unit
<count><pence unit> <part> = count * pence unit + part
<part>

[shillings]
<count><shilling unit> = count * shilling unit
<count><shilling unit> <pence> = count * shilling unit + pence if pence < shilling unit
<pence>

[number]
<count> <pound unit> = count * pound unit
<count> <pound unit> <shillings> = count * pound unit + shillings if shillings < pound unit
<shillings>
<count> <mark unit> = count * mark unit
<count> <mark unit> <shillings> = count * mark unit + shillings if shillings < mark unit
half a <mark unit> = mark unit / 2
