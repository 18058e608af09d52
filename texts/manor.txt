# An invented manor account, in the system of sterling.txt. Is the mark 128 pence or 160?
let mark = 128 or 160

[Expenses]
the thatcher: half a mark
total: 6s 8d

[Receipts]
the mill: 2 marks
less tithe: 2s
subtotal: 1 li 4s 8d
the meadow: 7s 6d
less: [Expenses]
total: 1 li 5s 6d
