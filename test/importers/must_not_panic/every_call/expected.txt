restored
changed
size 5, budget 1, total 45, details 1
error 6.5, against 7 (true, false), an Int false
value 8, sum 12.5
overview [16, 29]
13, 0.5, 6.5
means [8, 6.25, 12.25]
