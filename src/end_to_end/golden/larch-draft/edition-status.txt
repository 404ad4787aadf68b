Edition 1 is unsent.
