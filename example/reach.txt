# A right-handed pupil, with the book flat on the table.
# 1 is the easiest square to point at, and x is out of reach.
x 5 4 4 4 5
5 3 2 2 2 3
4 2 1 1 1 2
4 2 1 1 1 2
