// Python's calendar module, which says what dates exist and counts months. python_calendar.py
// answers the port. Nothing can be proved about Python, so each answer is checked against Stet's
// own calendar as it arrives, and one that differs stops the program. The proofs rely on that.
import time

pub port Calendar {
  // Returns none if there's no such date in the years 1 to 9999.
  validate(year: Int, month: Int, day: Int) readonly -> time.Date?
    guarded claim result == if year >= 1 { time.Date.of(year, month, day) } else { none }

  // Returns the day with the same number, or the month's last day if it has no such day. Returns
  // none if that's after the year 9999.
  add_months(start: time.Date, months: Int) readonly -> time.Date?
    guarded claim result == start.plus_months(months)
}
