// How the page writes dates.
import locale
import time { Date }
import ../../share/calendars { DayKind }
import ../../share/turns { Turn }
import ../../share/workdays { Workdays }

// As in "Mar 6".
pub fn short_date(date: Date) -> Text { locale.date(date, :month_and_day) }

// As in "Sat, Mar 6".
pub fn full_date(date: Date) -> Text { "{locale.date(date, :short_weekday)}, {short_date(date)}" }

// As in "Sat, Mar 6, 2027".
pub fn date_with_year(date: Date) -> Text {
  "{locale.date(date, :short_weekday)}, {locale.date(date)}"
}

pub fn turn_dates(turn: Turn) -> Text {
  (first, last) = (Date.from_day_number(turn.first), Date.from_day_number(turn.last))
  if first == last { short_date(first) } else { "{short_date(first)} – {short_date(last)}" }
}

pub fn day_count(days: Int, kind: DayKind = :calendar) -> Text {
  match kind {
    :calendar => days.with_noun("day", "days")
    :working => days.with_noun("working day", "working days")
  }
}

// Counts both ends, as a turn does.
pub fn days_from(first: Date, through: Date, kind: DayKind, workdays: Workdays) -> Int {
  Turn { first: first.day_number(), last: through.day_number() }.days(kind, workdays)
}
