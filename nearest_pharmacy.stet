// An offline index of the nearest open pharmacy, for every street corner and minute of the week.

pub module
