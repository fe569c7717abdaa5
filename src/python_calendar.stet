// Python's calendar module, which says what dates exist and counts months. python_calendar.py
// answers the port.
import time

pub port Calendar {
  // Returns none if there's no such date in the years 1 to 9999.
  validate(year: Int, month: Int, day: Int) readonly -> time.Date?

  // Returns the day with the same number, or the month's last day if it has no such day. Returns
  // none if that's outside the years 1 to 9999.
  add_months(start: time.Date, months: Int) readonly -> time.Date?
}
