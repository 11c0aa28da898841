{"at": "2027-01-08T09:00:00Z", "person": "ann", "candidates": [{"kind": "ordinary", "id": "1", "team": "events", "topic": "meetup", "value": 25, "expires": "2027-01-08T18:00:00Z"}]}
{"at": "2027-01-08T09:30:00Z", "person": "ann", "withdrawn": [{"team": "events", "id": "1"}], "candidates": [{"kind": "ordinary", "id": "1", "team": "events", "topic": "meetup", "value": 70, "expires": "2027-01-08T19:00:00Z"}]}
{"at": "2027-01-08T11:00:00Z", "person": "ann", "withdrawn": [{"team": "events", "id": "1"}], "candidates": [{"kind": "ordinary", "id": "1", "team": "events", "topic": "meetup", "value": 70, "expires": "2027-01-08T20:00:00Z"}]}
