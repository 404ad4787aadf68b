Index                                                   (1 of 1)  Page 1
------------------------------------------------------------------------
Hazel v Secretary of State
INDEX

1    Index
2    Argument
3-4  Decision (letter)
5-6  First statement (statement)
7    Second statement (statement)
8-9  Third statement (statement)
10   GAP: GP letter (letter)
Index, edition 2                                       (1 of 1)  Page 1A
------------------------------------------------------------------------
Hazel v Secretary of State
INDEX, EDITION 2, in place of any earlier one

1       Index. Replaced by page 1A.
1A      Index, edition 2
2       Argument. Replaced by page 2A.
2A      Argument, edition 2
3-4     Decision (letter)
4A-4AB  Records (form)
5-6     First statement (statement). Replaced by pages 8-9.
7       Second statement (statement). Replaced by pages 8-9.
8-9     Third statement (statement). In place of page 7.
10      GAP: GP letter (letter)
Argument                                                (1 of 1)  Page 2
------------------------------------------------------------------------
Hazel v Secretary of State
ARGUMENT

1. See page 4 and page 6.

2. The GP agrees ([missing: see the gap at page 10]).

3. See also pages 8-9 and [missing: see the gap at page 10].
Argument, edition 2                                    (1 of 1)  Page 2A
------------------------------------------------------------------------
Hazel v Secretary of State
ARGUMENT, EDITION 2, in place of any earlier one

1. See page 4 and page 6 [replaced].

2. The records agree (pages 4Z-4AA).
Decision (letter)                                       (1 of 2)  Page 3
------------------------------------------------------------------------
Decision, page 1.
Decision (letter)                                       (2 of 2)  Page 4
------------------------------------------------------------------------
Decision, page 2.
Records (form)                                        (1 of 28)  Page 4A
------------------------------------------------------------------------
Records, page 1.
Records (form)                                        (2 of 28)  Page 4B
------------------------------------------------------------------------
Records, page 2.
Records (form)                                        (3 of 28)  Page 4C
------------------------------------------------------------------------
Records, page 3.
Records (form)                                        (4 of 28)  Page 4D
------------------------------------------------------------------------
Records, page 4.
Records (form)                                        (5 of 28)  Page 4E
------------------------------------------------------------------------
Records, page 5.
Records (form)                                        (6 of 28)  Page 4F
------------------------------------------------------------------------
Records, page 6.
Records (form)                                        (7 of 28)  Page 4G
------------------------------------------------------------------------
Records, page 7.
Records (form)                                        (8 of 28)  Page 4H
------------------------------------------------------------------------
Records, page 8.
Records (form)                                        (9 of 28)  Page 4I
------------------------------------------------------------------------
Records, page 9.
Records (form)                                       (10 of 28)  Page 4J
------------------------------------------------------------------------
Records, page 10.
Records (form)                                       (11 of 28)  Page 4K
------------------------------------------------------------------------
Records, page 11.
Records (form)                                       (12 of 28)  Page 4L
------------------------------------------------------------------------
Records, page 12.
Records (form)                                       (13 of 28)  Page 4M
------------------------------------------------------------------------
Records, page 13.
Records (form)                                       (14 of 28)  Page 4N
------------------------------------------------------------------------
Records, page 14.
Records (form)                                       (15 of 28)  Page 4O
------------------------------------------------------------------------
Records, page 15.
Records (form)                                       (16 of 28)  Page 4P
------------------------------------------------------------------------
Records, page 16.
Records (form)                                       (17 of 28)  Page 4Q
------------------------------------------------------------------------
Records, page 17.
Records (form)                                       (18 of 28)  Page 4R
------------------------------------------------------------------------
Records, page 18.
Records (form)                                       (19 of 28)  Page 4S
------------------------------------------------------------------------
Records, page 19.
Records (form)                                       (20 of 28)  Page 4T
------------------------------------------------------------------------
Records, page 20.
Records (form)                                       (21 of 28)  Page 4U
------------------------------------------------------------------------
Records, page 21.
Records (form)                                       (22 of 28)  Page 4V
------------------------------------------------------------------------
Records, page 22.
Records (form)                                       (23 of 28)  Page 4W
------------------------------------------------------------------------
Records, page 23.
Records (form)                                       (24 of 28)  Page 4X
------------------------------------------------------------------------
Records, page 24.
Records (form)                                       (25 of 28)  Page 4Y
------------------------------------------------------------------------
Records, page 25.
Records (form)                                       (26 of 28)  Page 4Z
------------------------------------------------------------------------
Records, page 26.
Records (form)                                      (27 of 28)  Page 4AA
------------------------------------------------------------------------
Records, page 27.
Records (form)                                      (28 of 28)  Page 4AB
------------------------------------------------------------------------
Records, page 28.
First statement (statement)                             (1 of 2)  Page 5
------------------------------------------------------------------------
First statement, page 1.
First statement (statement)                             (2 of 2)  Page 6
------------------------------------------------------------------------
First statement, page 2.
Second statement (statement)                            (1 of 1)  Page 7
------------------------------------------------------------------------
Second statement, page 1.
Third statement (statement)                             (1 of 2)  Page 8
------------------------------------------------------------------------
Third statement, page 1.
Third statement (statement)                             (2 of 2)  Page 9
------------------------------------------------------------------------
Third statement, page 2.
GAP: GP letter (letter)                                (1 of 1)  Page 10
------------------------------------------------------------------------
This document was missing when this page was sent. See the latest index.
