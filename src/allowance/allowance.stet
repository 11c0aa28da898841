// Shares one person's few daily notifications among competing teams.

pub module

import ./candidates
import ./local_time
import ./person

pub type DailyLimit = person.DailyLimit

pub type QuietHours = person.QuietHours

pub type Value = candidates.Value

pub type Candidate = candidates.Candidate
pub type Message = candidates.Message
pub type SafetyNotice = candidates.SafetyNotice
pub type Preferences = person.Preferences
pub type ClockTime = local_time.ClockTime
pub type TimeZone = local_time.TimeZone
