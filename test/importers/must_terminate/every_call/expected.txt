a budget can't be negative, but this one is -1
these bytes aren't a saved synopsis
size 5, budget 1, total 45
weights [12.25]
value 8, sum 12.5
means [8, 6.25, 12.25]
error 6.5, 7.5, 5.5, 6.5
rounds to 6 true, against 1 (false, false)
