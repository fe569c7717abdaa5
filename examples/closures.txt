2026-01-01: New Year's Day
2026-04-03: Good Friday
2026-04-06: Easter Monday
2026-12-24 to 2027-01-01: Winter recess
