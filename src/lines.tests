import server/scenarios { CommandResult }
import ./helpers { run_on }

table Ending          | text: Str {
  line_feed           | "\n"
  cr_lf               | "\r\n"
  vertical_tab        | "\x0b"
  form_feed           | "\x0c"
  next_line           | "\u{85}"
  line_separator      | "\u{2028}"
  paragraph_separator | "\u{2029}"
  lone_cr             | "\r"
}

table Row | text: Str                          | key: Str          | value: Str {
  blank   | " \t"                              | ""                | ""
  comment | "  # extension until: 2026-05-01"  | ""                | ""
  event   | "Extension \t UNTIL : 2026-05-01 " | "extension until" | "2026-05-01"
  heading | "case: #7: Café"                   | "case"            | "#7: Café"
  bare    | "2026-04-03"                       | "2026-04-03"      | ""
}

test "each line is found, however the ones before it end" (rows: List<(Row, Ending)>) {
  var text: Text = each("", "\u{feff}"), expected = List<Line>()
  for index, (row, ending) in rows {
    text.add(row.text + ending.text)
    if row is not :blank | :comment {
      expected.push(Line { number: index + 1, key: row.key, value: row.value })
    }
  }

  expect split(text) == expected
}

fn saved_on_windows(text: Str) -> Text { "\u{feff}{text}\n".replace("\n", "\r\n") }

test "files may have a byte-order mark, CR LF, and any capitals and spacing" with scenarios {
  rules = """
    Time to Appeal: 30 Days
    Day one: The day after delivery
    Closed on: SATURDAY, sunday
    Delivery by HAND: 0 days
    """
  events = """
    # From the registry
    CASE: TC/53
    Decision  Sent By Hand : 2026-03-02
    APPEAL RECEIVED: 2026-04-02
    """
  printed = """
    Case TC/53: IN TIME
      Mon 2026-03-02  Decision sent by hand
      Mon 2026-03-02  Counts as delivered on the day that it was sent
      Wed 2026-04-01  End of 30 days after delivery
      Wed 2026-04-01    Closed: a listed closure
      Thu 2026-04-02  Deadline, moved to the next open day
      Thu 2026-04-02  Appeal received on the last day
    """
  expect run_on(saved_on_windows(rules), saved_on_windows(events), saved_on_windows("2026-04-01"))
    == CommandResult { stdout: printed + "\n" }
}
