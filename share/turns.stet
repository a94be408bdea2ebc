// Lays decision periods end to end. A day here is a `Date.day_number`.
import ./calendars { Calendar, DayKind }
import ./workdays { Workdays, worked }

// The days that one finalist has to decide, including both ends.
pub data Turn { first: Int, last: Int }

pub data Length { days: Int, kind: DayKind } where days >= 1

// Whether the turn ends on the day that this many days run out.
pub spec fn Turn.lasts(self, days: Int, kind: DayKind, calendar: Calendar) -> Bool {
  match kind {
    :calendar => @last - @first + 1 == days
    :working => worked(calendar, @first, @last) == days and calendar.is_working(@last)
  }
}

pub fn Turn.starting(first: Int, length: Length, workdays: Workdays) -> Turn {
  claim first == result.first <= result.last
    and result.lasts(length.days, length.kind, workdays.calendar)

  match length.kind {
    :calendar => Turn { first, last: first + length.days - 1 }
    :working => Turn { first, last: workdays.last_of(length.days, first) }
  }
}

pub fn Turn.days(self, kind: DayKind, workdays: Workdays) -> Int {
  match kind {
    :calendar => @last - @first + 1
    :working => workdays.count(@first, @last)
  }
}

// How many are ahead of the next finalist on `day`. Those are the openings that haven't yet come
// free, and the earlier turns that haven't yet ended.
pub spec fn ahead_on(day: Int, free_from: [Int], earlier: [Turn]) -> Int {
  free_from.count(it => it > day) + earlier.count(turn => turn.last >= day)
}

// Gives each finalist a turn of their length, in order, on the first working day that an opening is
// free. `free_from` has the first day on which each opening could be offered.
pub fn lay_out(free_from: [Int], lengths: [Length], workdays: Workdays) -> List<Turn> {
  require not free_from.is_empty()
  claim result.size == lengths.size
  claim every i, turn in result {
    turn.lasts(lengths[i].days, lengths[i].kind, workdays.calendar)
  }

  claim every turn in result {
    any day in free_from { day <= turn.first }
  }

  // Each turn begins on the first working day that has an opening for it.
  claim every i, turn in result {
    workdays.calendar.is_working(turn.first)
      and ahead_on(turn.first, free_from, result[..i]) < free_from.size
  }

  claim every i, turn in result {
    every day: Int {
      if day < turn.first and workdays.calendar.is_working(day) {
        ahead_on(day, free_from, result[..i]) >= free_from.size
      }
    }
  }

  var next_free: List<Int> = copy free_from, turns = List<Turn>()
  for length in lengths {
    invariant next_free.size == free_from.size
    invariant every i, turn in turns {
      ahead_on(turn.first, free_from, turns[..i]) < free_from.size
    }

    invariant every day: Int {
      if workdays.calendar.is_working(day) {
        next_free.count(it => it > day) == min(ahead_on(day, free_from, turns), free_from.size)
      }
    }

    opening = position_of_earliest(next_free)
    first = workdays.first_from(next_free[opening])
    prove next_free.count(it => it > first) < next_free.size
    given = Turn.starting(first, length, workdays)
    turns.push(given)
    next_free[opening] = given.last + 1
  }

  turns
}

fn position_of_earliest(days: [Int]) -> Int {
  require not days.is_empty()
  claim 0 <= result < days.size and every day in days { days[result] <= day }

  var earliest = 0
  for at, day in days {
    if day < days[earliest] { earliest = at }
  }

  earliest
}
