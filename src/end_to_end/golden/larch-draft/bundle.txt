Index                                                   (1 of 1)  Page 1
------------------------------------------------------------------------
Larch v Secretary of State
INDEX

1    Index
2    Argument
3-4  Decision (letter)
5    Claim form (form)
Argument                                                (1 of 1)  Page 2
------------------------------------------------------------------------
Larch v Secretary of State
ARGUMENT

1. See page 4 and page 5.
Decision (letter)                                       (1 of 2)  Page 3
------------------------------------------------------------------------
Decision, page 1.
Decision (letter)                                       (2 of 2)  Page 4
------------------------------------------------------------------------
Decision, page 2.
Claim form (form)                                       (1 of 1)  Page 5
------------------------------------------------------------------------
Claim form, page 1.
