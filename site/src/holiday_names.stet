// Names the holidays among the days that are drawn. A day itself is too narrow for a name.
import locale
import time { Date }
import ../../share/workdays { Workdays }
import ./dates { full_date }

pub view HolidayNames(workdays: Workdays, first: Date, days: Int) {
  live names = workdays.calendar.holidays
    .filter(it => 0 <= it.date.day_number() - first.day_number() < days)
    .map(it => "{it.name} ({full_date(it.date)})")

  if not @names.is_empty() {
    <p class="holiday-names">"Holidays: {locale.list(@names)}."</p>
  }
}
