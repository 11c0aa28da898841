2027-01-08 09:00 ann delayed events/1: beaten by a bar of 30, with a score of 25
2027-01-08 09:30 ann dropped events/1: withdrawn, beaten by a bar of 30, with a score of 25
2027-01-08 09:30 ann sent    events/1
2027-01-08 11:00 ann sent    events/1
