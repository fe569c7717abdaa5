case: TC/2026/0412
decision sent by post: 2026-03-02 (revenue's log) or 2026-03-10 (postmark)
appeal received: 2026-04-08

case: TC/2026/0413
decision sent by email: 2026-01-12
review outcome sent by courier: 2026-01-28
extension by: 14 days
appeal received: 2026-03-16

case: TC/2026/0414
decision sent by email: 2026-05-05
extension until: 2026-06-12
appeal received: 2026-06-15 (courier's receipt) or 2026-06-16 (registry stamp)

case: TC/2026/0415
decision sent by email: 2026-01-12
review requested: 2026-02-16
late request accepted: 2026-02-20
appeal received: 2026-05-05

case: TC/2026/0416
decision sent by email: 2026-03-04
appeal received: 2026-04-03 to 2026-04-07 (drop box)
