2027-01-08 09:00 ann sent    events/1
2027-01-08 09:30 ann sent    events/1
2027-01-08 11:00 ann sent    events/1
