// Sources, reasons and names are plain words, so what the clerk meant to record mustn't hide there.
import server/scenarios { CommandResult }
import ./helpers { run_on, usual_rules }

// It's in time if the decision was sent on 10 March.
fn run_with_decision(sent: Str) -> CommandResult {
  run_on(usual_rules, "case: A\ndecision sent by email: {sent}\nappeal received: 2026-04-08")
}

test "a date in another form can't be lost in a source" with scenarios {
  (source, word) = each(
    ("or 2026-3-10", "or"),
    ("to 10 March", "to"),
    ("or 2026\u{2011}03\u{2011}10", "or"),
    ("log, OR  10/03/2026", "OR"),
  )
  expect run_with_decision("2026-03-02 ({source})") == CommandResult {
    exit_code: 1,
    stderr: "in-time: cases:2: a source has \"{word}\" before a number, which may be a date "
      + "(another version goes outside the parentheses, and a remark in a comment), "
      + "so case \"A\" has no verdict\n",
  }
}

test "a date in another form can't be lost in a reason" with scenarios {
  events = "case: A\ndecision sent by email: 2026-03-04\nappeal received: 2026-04-07"
  expect run_on(usual_rules, events, closures: "2026-04-03: Easter, to 6 April") == CommandResult {
    exit_code: 2,
    stderr: `in-time: closures:1: the reason has "to" before a number, which may be a date `
      + "(closed days go before the colon, and a remark in a comment)\n",
  }
}

test "other words in a source stay plain" with scenarios {
  sent = each(
    "2026-03-02 (sent to the agent or his clerk)",
    "2026-03-02 (door 5, photo 2)",
    "2026-03-02 (postmarked 10 March)",
    "2026-03-02 to 2026-03-03 (log has 2026-03-02 to 2026-03-03)",
  )
  ran = run_with_decision(sent)
  expect ran.stdout.starts_with("Case A: LATE\n") and ran.exit_code == 0
}
