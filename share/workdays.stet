// Counts and finds working days. A day here is a `Date.day_number`.
import ./calendars { Calendar }

// How many working days there are from `first` to `last`, including both.
pub spec fn worked(calendar: Calendar, first: Int, last: Int) -> Int {
  decreases last - first + 1
  claim 0 <= result <= max(last - first + 1, 0)

  if last < first {
    0
  } else {
    worked(calendar, first, last - 1) + Int(calendar.is_working(last))
  }
}

pub proof fn worked_adds_up(calendar: Calendar, first: Int, middle: Int, last: Int) {
  require first - 1 <= middle <= last
  decreases last - middle
  claim worked(calendar, first, last)
    == worked(calendar, first, middle) + worked(calendar, middle + 1, last)

  if middle < last { worked_adds_up(calendar, first, middle, last - 1) }
}

// A calendar, prepared so that years are as quick to count as a week. A page makes thousands of
// forecasts, and each may span that long.
pub type Workdays {
  pub readonly calendar: Calendar,

  // How many of a week's first 0 to 7 days are worked.
  in_week: List<Int>,

  // The holidays that would otherwise be worked, in order.
  skipped: List<Int>,
}
  claim @in_week.size == 8 and @in_week[0] == 0
  claim every weekday in 1..8 {
    @in_week[weekday] == @in_week[weekday - 1] + Int(@calendar.weekdays.any(it => it == weekday))
  }
  claim every j, later in @skipped {
    every i in 0..j { @skipped[i] < later }
  }
  claim every day: Int {
    @skipped.any(it => it == day)
      == (@calendar.weekdays.any(it => it == (day + 3).floor_mod(7) + 1)
        and @calendar.holidays.any(it => it.date.day_number() == day))
  }

pub fn Workdays.new(saved: Calendar?) -> Workdays {
  claim result.calendar == calendars.in_force(saved)

  calendar = calendars.in_force(saved)
  var in_week: List<Int> = [0], skipped = List<Int>()
  for weekday in 1..8 {
    in_week.push(in_week[weekday - 1] + Int(calendar.weekdays.any(it => it == weekday)))
  }

  for holiday in calendar.holidays {
    day = Int(holiday.date.day_number())
    at = skipped.partition_point(it => it < day)
    if calendar.weekdays.has(holiday.date.weekday()) and skipped.get(at) != day {
      skipped.insert(at, day)
    }
  }

  Workdays { calendar, in_week, skipped }
}

// Goes up by one on each working day.
spec fn Workdays.total(self, day: Int) -> Int {
  (day + 3).floor_div(7) * @in_week[7]
    + @in_week[(day + 3).floor_mod(7) + 1]
    - @skipped.count(it => it <= day)
}

fn Workdays.running_total(self, day: Int) -> Int {
  claim result == @total(day)

  (weeks, weekday) = ((day + 3).floor_div(7), (day + 3).floor_mod(7) + 1)
  weeks * @in_week[7] + @in_week[weekday] - @skipped.partition_point(it => it <= day)
}

proof fn totals_differ_by_days_worked(workdays: Workdays, first: Int, last: Int) {
  require first - 1 <= last
  decreases last - first + 1
  claim workdays.total(last) - workdays.total(first - 1) == worked(workdays.calendar, first, last)

  if first <= last { totals_differ_by_days_worked(workdays, first, last - 1) }
}

// Counts both ends.
pub fn Workdays.count(self, first: Int, last: Int) -> Int {
  claim result == worked(@calendar, first, last)

  if last < first { return 0 }
  proof totals_differ_by_days_worked(self, first, last)
  @running_total(last) - @running_total(first - 1)
}

pub fn Workdays.has(self, day: Int) -> Bool {
  claim result == @calendar.is_working(day)

  @count(day, day) == 1
}

// Finds the last of the first `days` working days, counting from `first`.
pub fn Workdays.last_of(self, days: Int, first: Int) -> Int {
  require days >= 1
  claim result >= first
    and @calendar.is_working(result)
    and worked(@calendar, first, result) == days

  // Each day that's missing needs at least one more, so this never goes too far.
  var last = first - 1, missing = days
  while missing > 0 {
    invariant last >= first - 1
      and missing >= 0
      and worked(@calendar, first, last) + missing == days
    invariant missing > 0 or @calendar.is_working(last)

    next = last + missing
    proof worked_adds_up(@calendar, first, last, next)
    missing -= @count(last + 1, next)
    last = next
  }

  last
}

pub fn Workdays.first_from(self, day: Int) -> Int {
  claim result >= day and @calendar.is_working(result)
  claim every sooner in day..result { not @calendar.is_working(sooner) } by {
    worked_adds_up(@calendar, day, sooner, result)
  }

  @last_of(1, day)
}
