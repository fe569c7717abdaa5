"""The Python side of python_calendar.stet."""
import calendar
from datetime import MAXYEAR, MINYEAR, date


def days_in_month(year: int, month: int) -> int | None:
    """Returns none if the calendar has no such month."""
    if not (MINYEAR <= year <= MAXYEAR and 1 <= month <= 12):
        return None
    return calendar.monthrange(year, month)[1]


def validate(year: int, month: int, day: int) -> date | None:
    last_day = days_in_month(year, month)
    if last_day is None or not 1 <= day <= last_day:
        return None
    return date(year, month, day)


def add_months(start: date, months: int) -> date | None:
    years, months_into_year = divmod(start.month - 1 + months, 12)
    year, month = start.year + years, months_into_year + 1
    last_day = days_in_month(year, month)
    if last_day is None:
        return None
    return date(year, month, min(start.day, last_day))
