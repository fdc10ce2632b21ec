budget 1, total 45, error 6.5, details 1
value 8, sum 12.5
overview [16, 29]
the total is an Int: true
