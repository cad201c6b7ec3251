// An offline index of the nearest open pharmacy, for every street corner and minute of the week.

pub module

import ./week

pub type Day = week.Day
pub type Time = week.Time
pub type Minute = week.Minute
pub type Opening = week.Opening
