{"daily_limit": 4, "shares": {"friends": 3, "groups": 2, "events": 1, "growth": 1}}
