# An invented tribunal. Replace these rules with your own.
time to appeal: 30 days
time after review: 1 month
day one: the day after delivery
closed on: Saturday, Sunday
delivery by post: 2 open days
delivery by email: same day
delivery by courier: 3 days, or the next open day
