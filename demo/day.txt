2027-01-08 03:10 ann sent    new-login: a safety notice
2027-01-08 03:10 ann delayed friends/photo-tag: beaten by quiet hours
2027-01-08 07:00 ann sent    friends/photo-tag
2027-01-08 08:30 ann delayed friends/photo-like: beaten by friends/photo-tag on the same topic
2027-01-08 08:30 ann delayed growth/people-you-know: beaten by a bar of 51, with a score of 15
2027-01-08 09:00 ann delayed friends/birthday: beaten by a bar of 50, with a score of 45
2027-01-08 09:00 ann delayed events/concert: beaten by a bar of 50, with a score of 30
2027-01-08 10:51 ann sent    friends/birthday
2027-01-08 11:00 ann dropped friends/photo-like: expired, beaten by a bar of 71, with a score of 33
2027-01-08 14:00 ann sent    groups/club-vote
2027-01-08 14:00 ann delayed friends/comment: beaten by groups/club-vote in a close call, as groups was underserved
2027-01-08 14:00 ann delayed events/meetup: beaten by the digest, which had the last slot
2027-01-08 16:00 ann dropped growth/people-you-know: muted, beaten by a bar of 71, with a score of 15
2027-01-08 19:00 ann folded  friends/comment: beaten by groups/club-vote in a close call, as groups was underserved
2027-01-08 19:00 ann folded  events/meetup: beaten by the digest, which had the last slot
2027-01-08 19:00 ann folded  events/concert: beaten by a bar of 71, with a score of 30
