the sample: (6, 65)
a full series in 94 bytes: (9223372036854775807, 0)
