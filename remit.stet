// Compares ways to get a set sum of rupees from Qatar to a family in Nepal by a certain day.

must not panic

import ./tariff
