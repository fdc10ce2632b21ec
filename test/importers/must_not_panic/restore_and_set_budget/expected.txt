cut short: the saved synopsis is damaged
to -1: a budget can't be negative, but this one is -1
to 3: the budget can't be raised, since details have already been discarded
error 6.5, value 4.5
