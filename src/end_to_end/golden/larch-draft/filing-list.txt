Larch v Secretary of State
READY: 5 pages, 0 gaps. The numbers settled in 2 rounds.

Filing list for edition 1
1    Index
2    Argument
3-4  Decision (letter)
5    Claim form (form)
