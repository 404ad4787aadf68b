Index                                                   (1 of 1)  Page 1
------------------------------------------------------------------------
Hazel v Secretary of State
INDEX

1    Index
2    Argument
3-4  Decision (letter)
5-6  First statement (statement)
7    Second statement (statement)
8-9  Third statement (statement)
10   GAP: GP letter (letter)
Argument                                                (1 of 1)  Page 2
------------------------------------------------------------------------
Hazel v Secretary of State
ARGUMENT

1. See page 4 and page 6.

2. The GP agrees ([missing: see the gap at page 10]).

3. See also pages 8-9 and [missing: see the gap at page 10].
Decision (letter)                                       (1 of 2)  Page 3
------------------------------------------------------------------------
Decision, page 1.
Decision (letter)                                       (2 of 2)  Page 4
------------------------------------------------------------------------
Decision, page 2.
First statement (statement)                             (1 of 2)  Page 5
------------------------------------------------------------------------
First statement, page 1.
First statement (statement)                             (2 of 2)  Page 6
------------------------------------------------------------------------
First statement, page 2.
Second statement (statement)                            (1 of 1)  Page 7
------------------------------------------------------------------------
Second statement, page 1.
Third statement (statement)                             (1 of 2)  Page 8
------------------------------------------------------------------------
Third statement, page 1.
Third statement (statement)                             (2 of 2)  Page 9
------------------------------------------------------------------------
Third statement, page 2.
GAP: GP letter (letter)                                (1 of 1)  Page 10
------------------------------------------------------------------------
This document was missing when this page was sent. See the latest index.
