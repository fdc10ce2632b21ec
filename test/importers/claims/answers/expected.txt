total 45, first 8
middles [2, 3]
starts [0, 2]
