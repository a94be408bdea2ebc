// The organization's calendar, as a recruiter enters it and the server saves it.
import calls
import json { Json }
import time { Date }

const max_holidays = 200

// This isn't a limit on HolidayName, since a longer name may have been saved before there was one.
const max_new_name_length = 80

// From 1 for Monday to 7 for Sunday, as in `Date.weekday`.
pub type Weekday = Int where 1 <= it <= 7

// A form shows the message that follows each `where`.
pub type Weekdays = List<Weekday> where not it.is_empty(), "Choose at least one weekday."
pub type HolidayName = Text where not it.is_blank(), "Enter the holiday's name."

pub type Holidays = List<Holiday>
  where it.size <= max_holidays, "There can't be more than 200 holidays."

pub data Holiday { key date: Date, name: HolidayName }
pub data Calendar { weekdays: Weekdays, holidays: Holidays = [] }

pub Calendar is Json

// Which days are counted: all of them, or just the working days.
pub type DayKind = calendar | working

// Every day is a working day until a calendar has been saved.
pub fn in_force(saved: Calendar?) -> Calendar {
  saved else Calendar { weekdays: [1, 2, 3, 4, 5, 6, 7] }
}

// `day` is a `Date.day_number`, and day 0 was a Thursday.
pub spec fn Calendar.is_working(self, day: Int) -> Bool {
  opaque
  (any weekday in @weekdays { weekday == (day + 3).floor_mod(7) + 1 })
    and every holiday in @holidays { holiday.date.day_number() != day }
}

pub proof fn a_working_day_is_a_chosen_weekday_and_no_holiday(calendar: Calendar, date: Date) {
  claim calendar.is_working(date.day_number())
    == (calendar.weekdays.any(it => it == date.weekday())
      and not calendar.holidays.any(it => it.date == date))
  claim every day: Int { in_force(none).is_working(day) }
}

// Returns `proposed` as it would be saved in this calendar's place, or refuses it.
pub fn Calendar.revised(self, proposed: Calendar, today: Date) -> Calendar {
  // It's only put in order.
  claim if succeeds {
    is_permutation(result.holidays, proposed.holidays)
      and (every i in 1..result.holidays.size {
        result.holidays[i - 1].date < result.holidays[i].date
      })
      and every weekday: Weekday {
        result.weekdays.has(weekday) == proposed.weekdays.has(weekday)
      }
  }

  // It's refused just when a date is listed twice, or a new holiday is out of range or has too
  // long a name.
  claim succeeds == every holiday in proposed.holidays {
    proposed.holidays.count(it => it.date == holiday.date) == 1
      and (@holidays.has(holiday)
        or (0 <= holiday.date.day_number() - today.day_number() <= 730
          and holiday.name.char_count() <= 80))
  }

  for holiday in proposed.holidays {
    if proposed.holidays.count(it => it.date == holiday.date) > 1 { fail already_listed(holiday) }
    if not @holidays.has(holiday) { check_new_holiday(holiday, today) }
  }

  Calendar {
    weekdays: in_force(none).weekdays.filter(it => proposed.weekdays.has(it)),
    holidays: proposed.holidays.sorted_by(it => it.date),
  }
}

// Lets a form refuse a holiday as it's entered, and not when the whole calendar is sent.
pub fn check_may_add(holiday: Holiday, listed: [Holiday], today: Date) {
  if listed.first_where(it => it.date == holiday.date) is some(other) { fail already_listed(other) }
  if listed.size >= max_holidays {
    fail calls.invalid("There can't be more than {max_holidays} holidays. Remove one first.")
  }

  check_new_holiday(holiday, today)
}

fn already_listed(holiday: Holiday) -> calls.CallError {
  calls.invalid("That date is already listed, as {holiday.name}.")
}

fn check_new_holiday(holiday: Holiday, today: Date) {
  if holiday.name.char_count() > max_new_name_length {
    fail calls.invalid("Keep a new holiday's name to {max_new_name_length} characters.")
  }

  if holiday.date < today { fail calls.invalid("{holiday.name} has already passed.") }
  if holiday.date.day_number() - today.day_number() > 730 {
    fail calls.invalid("{holiday.name} is more than 730 days ahead.")
  }
}
