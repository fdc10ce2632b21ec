total 45, error 6.5
1..3: 12.5
