at 0: 8
at 5: none
1..4: 17
4..1: none
two spans: [16, 29]
at 3: -0.5
0..3: -1.5
three spans: [-0.5, -0.5, -1]
