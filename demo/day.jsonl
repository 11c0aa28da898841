{"at": "2027-01-08T00:00:00+01:00", "person": "ann", "preferences": {"zone": "Europe/Berlin", "quiet_hours": {"from": "22:00", "until": "07:00"}, "digest_at": "19:00"}}
{"at": "2027-01-08T03:10:00+01:00", "person": "ann", "candidates": [{"kind": "safety", "id": "new-login"}, {"kind": "ordinary", "id": "photo-tag", "team": "friends", "topic": "photos", "value": 80, "expires": "2027-01-08T23:59:00+01:00"}]}
{"at": "2027-01-08T08:30:00+01:00", "person": "ann", "candidates": [{"kind": "ordinary", "id": "photo-like", "team": "friends", "topic": "photos", "value": 55, "expires": "2027-01-08T11:00:00+01:00"}, {"kind": "ordinary", "id": "people-you-know", "team": "growth", "topic": "suggestions", "value": 15, "expires": "2027-01-08T23:59:00+01:00"}]}
{"at": "2027-01-08T09:00:00+01:00", "person": "ann", "candidates": [{"kind": "ordinary", "id": "birthday", "team": "friends", "topic": "birthdays", "value": 45, "expires": "2027-01-08T23:59:00+01:00"}, {"kind": "ordinary", "id": "concert", "team": "events", "topic": "music", "value": 30, "expires": "2027-01-08T23:59:00+01:00"}]}
{"at": "2027-01-08T14:00:00+01:00", "person": "ann", "candidates": [{"kind": "ordinary", "id": "comment", "team": "friends", "topic": "comments", "value": 78, "expires": "2027-01-08T23:59:00+01:00"}, {"kind": "ordinary", "id": "club-vote", "team": "groups", "topic": "polls", "value": 73, "expires": "2027-01-08T23:59:00+01:00"}, {"kind": "ordinary", "id": "meetup", "team": "events", "topic": "nearby", "value": 40, "expires": "2027-01-08T23:59:00+01:00"}]}
{"at": "2027-01-08T16:00:00+01:00", "person": "ann", "preferences": {"zone": "Europe/Berlin", "quiet_hours": {"from": "22:00", "until": "07:00"}, "digest_at": "19:00", "muted_teams": ["growth"]}}
