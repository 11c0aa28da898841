// The notification service's settings, which are the same for everyone.

import json { Json }
import ./person { DailyLimit }

pub data Policy { daily_limit: DailyLimit }

pub Policy is Json
