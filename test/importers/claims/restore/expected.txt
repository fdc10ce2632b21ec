the sample: true
an empty synopsis: true
no bytes: false
cut short: false
