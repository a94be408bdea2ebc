import time { Date }
import ./calendars { Weekday, holiday, monday_to_friday }
import ./lineup { march }

pub fn every_day() -> Workdays { Workdays(none) }

// `holidays` are days in March.
pub fn five_day_week(holidays: [Int] = []) -> Workdays { Workdays(monday_to_friday(holidays)) }

pub type DayInMarch = Int where 1 <= it <= 31

// The holidays may be out of order, repeated, or on days that are off anyway.
pub data CalendarSketch { worked: Weekday, off: List<Weekday>, holidays: List<DayInMarch> }

pub fn CalendarSketch.workdays(self) -> Workdays {
  Workdays(Calendar {
    weekdays: calendars.in_force(none).weekdays.filter(it => it == @worked or not @off.has(it)),
    holidays: @holidays[..min(@holidays.size, 8)].map(holiday),
  })
}

// The models' own reading of the calendar.
pub fn is_day_off(workdays: Workdays, date: Date) -> Bool {
  calendar = workdays.calendar
  not calendar.weekdays.has(date.weekday()) or calendar.holidays.any(it => it.date == date)
}

test "counting and finding agree with going through the days one by one" (
  sketch: CalendarSketch,
  start: DayInMarch,
) {
  (workdays, first) = (sketch.workdays(), march(start).day_number())
  var count = 0
  for date in march(start).through(march(start + 45)) {
    day = date.day_number()
    expect workdays.has(day) != is_day_off(workdays, date)
    if not is_day_off(workdays, date) {
      count += 1
      expect workdays.last_of(count, first) == day
      expect (workdays.first_from(first) == day) == (count == 1)
    }

    expect workdays.count(first, day) == count
  }
}

test "a working day is found even after two years of holidays" {
  mondays = Calendar { weekdays: [1], holidays: List.filled_by(105, week => holiday(1 + 7 * week)) }
  expect Workdays(mondays).first_from(march(1).day_number()) == march(736).day_number()
}
