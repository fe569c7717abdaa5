case: TC/2026/0412
decision sent by post: 2026-03-02 (revenue's log) or 2026-03-10 (postmark)
appeal received: 2026-04-08
