# nearest_pharmacy
An offline index of the nearest open pharmacy, for every street corner and every minute of the week.
