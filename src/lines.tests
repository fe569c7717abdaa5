table Ending          | text: Str {
  line_feed           | "\n"
  cr_lf               | "\r\n"
  vertical_tab        | "\x0b"
  form_feed           | "\x0c"
  next_line           | "\u{85}"
  line_separator      | "\u{2028}"
  paragraph_separator | "\u{2029}"
  lone_cr             | "\r"
}

table Row | text: Str                          | key: Str          | value: Str {
  blank   | " \t"                              | ""                | ""
  comment | "  # extension until: 2026-05-01"  | ""                | ""
  event   | "Extension \t UNTIL : 2026-05-01 " | "extension until" | "2026-05-01"
  heading | "case: #7: Café"                   | "case"            | "#7: Café"
  bare    | "2026-04-03"                       | "2026-04-03"      | ""
}

test "each line is found, however the ones before it end" (rows: List<(Row, Ending)>) {
  var text: Text = each("", "\u{feff}"), expected = List<Line>()
  for index, (row, ending) in rows {
    text.add(row.text + ending.text)
    if row is not :blank | :comment {
      expected.push(Line { number: index + 1, key: row.key, value: row.value })
    }
  }

  expect split(text) == expected
}
