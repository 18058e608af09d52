# An invented rent roll, in the system of sterling.txt. Is the mark half a pound, the Danelaw's
# 128 pence, or two thirds of a pound?
let mark = pound / 2 or 128 or 13 shillings + 4 pence

[Michaelmas]
the mill: 2 marks
the fishery: half a mark
the meadow: 7s 5d ob
the orchard: 2s 6d ob
total: 2 li 3s 4d
