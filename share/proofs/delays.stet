// Compares two forecasts for one line: a delay never brings a turn forward, and only a day off
// can make it grow on its way down the line.
part of forecast

import ../reply_dates { backups_if, with_offer }

// If nothing is done for some days, no turn begins sooner. If there are no days off, none begins
// more than that many days later, so a backup can wait for as many days as they have to spare.
pub proof fn waiting_only_delays(lineup: Lineup, workdays: Workdays) {
  claim every today: Date {
    every later: Date {
      if today <= later
          and backups(lineup, today, workdays) returns at_once
          and backups(lineup, later, workdays) returns delayed {
        at_once.size == delayed.size and every place, backup in at_once {
          delayed[place].finalist == backup.finalist
            and backup.turn.first <= delayed[place].turn.first
            and if has_no_day_off(workdays.calendar) {
              delayed[place].turn.first - backup.turn.first
                <= later.day_number() - today.day_number()
            }
        }
      }
    }
  } by {
    turns_slip_at_most(0, lineup, today, lineup, later, workdays)
    turns_slip_at_most(
      later.day_number() - today.day_number(),
      lineup,
      later,
      lineup,
      today,
      workdays,
    )
  }
}

// It loses nobody to wait through days off, on which no turn could have begun.
pub proof fn waiting_through_days_off_is_free(lineup: Lineup, today: Date, workdays: Workdays) {
  claim every later: Date {
    if (every day in today.day_number()..later.day_number() {
      not workdays.calendar.is_working(day)
    })
        and backups(lineup, today, workdays) returns at_once
        and backups(lineup, later, workdays) returns delayed {
      not loses_more(at_once, delayed)
    }
  } by {
    turns_slip_at_most(0, lineup, later, lineup, today, workdays)
  }
}

// Whether the same people are in the same places, and no reply is due later in `a` than in `b`.
pub spec fn replies_no_later(a: [Finalist], b: [Finalist]) -> Bool {
  a.size == b.size and every i, one in a {
    one == b[i]
      or (one.stage is :offered(sooner)
        and b[i].stage is :offered(later)
        and sooner.reply_by <= later.reply_by)
  }
}

// Bringing any of the reply dates forward loses nobody.
pub proof fn sooner_replies_lose_nobody(a: Lineup, b: Lineup, today: Date, workdays: Workdays) {
  require a.openings == b.openings, replies_no_later(a.finalists, b.finalists)
  claim if backups(a, today, workdays) returns in_a and backups(b, today, workdays) returns in_b {
    every finalist in lost(in_a) { is_lost_in(in_b, finalist) }
  }

  replies_leave_the_line_alone(a.finalists, b.finalists)
  turns_slip_at_most(0, a, today, b, today, workdays)
}

// Giving someone longer never wins a backup back. So whoever is lost by a reply today, or by one
// just past the limit, is lost by every later date too.
pub proof fn a_later_reply_saves_nobody(
  lineup: Lineup,
  id: Str,
  sooner: Date,
  later: Date,
  today: Date,
  workdays: Workdays,
) {
  require sooner <= later
  claim if backups_if(lineup, id, sooner, today, workdays) returns some(if_sooner)
      and backups_if(lineup, id, later, today, workdays) returns some(if_later) {
    if_sooner.size == if_later.size and every place, backup in if_sooner {
      if_later[place].finalist == backup.finalist
        and if backup.verdict is :lost(_) { if_later[place].verdict is :lost(_) }
    }
  }

  if with_offer(lineup, id, sooner, today) is some(a)
      and with_offer(lineup, id, later, today) is some(b) {
    replies_leave_the_line_alone(a.finalists, b.finalists)
    turns_slip_at_most(0, a, today, b, today, workdays)
  }
}

proof fn replies_leave_the_line_alone(a: [Finalist], b: [Finalist]) {
  require replies_no_later(a, b)
  decreases a.size
  claim a.filter(it => it.stage is :waiting) == b.filter(it => it.stage is :waiting)
  claim a.count(it => it.stage is :accepted) == b.count(it => it.stage is :accepted)
  claim every day_a: Int {
    every day_b: Int {
      if day_a >= day_b { held_on(day_a, a) <= held_on(day_b, b) }
    }
  }

  if not a.is_empty() {
    replies_leave_the_line_alone(a[..a.size - 1], b[..b.size - 1])
  }
}

// If every opening comes free at most `slip` days later in `a` than in `b`, every turn begins at
// most that much later too.
pub proof fn turns_slip_at_most(
  slip: Int,
  a: Lineup,
  today_a: Date,
  b: Lineup,
  today_b: Date,
  workdays: Workdays,
) {
  require slip >= 0
  require every day in today_b.day_number() + slip..today_a.day_number() {
    not workdays.calendar.is_working(day)
  }

  require slip == 0 or has_no_day_off(workdays.calendar)
  require is_same_line(a, b), comes_free_within(slip, a, b)

  claim if backups(a, today_a, workdays) returns in_a
      and backups(b, today_b, workdays) returns in_b {
    in_a.size == in_b.size and every place, backup in in_a {
      backup.finalist == in_b[place].finalist and backup.turn.first <= in_b[place].turn.first + slip
    }
  }

  if backups(a, today_a, workdays) returns in_a and backups(b, today_b, workdays) returns in_b {
    prove every i, backup in in_a { backup.finalist == in_b[i].finalist }
    prove every i, backup in in_a {
      if backup.turn.first <= in_b[i].turn.first + slip {
        backup.turn.last <= in_b[i].turn.last + slip
      }
    } by {
      if backup.finalist.timing is some(timing) {
        an_end_slips_no_more(slip, backup.turn, in_b[i].turn, timing, workdays.calendar)
      }
    }

    prove every backup in in_b { today_a.day_number() <= backup.turn.first + slip }
    first_turns_slip_at_most(in_a.size, slip, a, in_a, b, in_b)
  }
}

pub spec fn has_no_day_off(calendar: Calendar) -> Bool {
  every day: Int { calendar.is_working(day) }
}

// If `a` ended any later, it would have all of `b`'s working days, and its own last one too.
proof fn an_end_slips_no_more(slip: Int, a: Turn, b: Turn, timing: Timing, calendar: Calendar) {
  require slip == 0 or has_no_day_off(calendar)
  require a.lasts(timing.days, timing.kind, calendar), b.lasts(timing.days, timing.kind, calendar)
  claim if a.first <= b.first + slip { a.last <= b.last + slip }

  if slip != 0 {
    all_are_worked(calendar, a.first, a.last)
  } else if a.first <= b.first and b.last < a.last {
    worked_adds_up(calendar, a.first, b.first - 1, b.last)
    worked_adds_up(calendar, a.first, b.last, a.last)
  }
}

proof fn all_are_worked(calendar: Calendar, first: Int, last: Int) {
  require first - 1 <= last, every day in first..=last { calendar.is_working(day) }
  decreases last - first + 1
  claim worked(calendar, first, last) == last - first + 1

  if first <= last { all_are_worked(calendar, first, last - 1) }
}

pub spec fn is_same_line(a: Lineup, b: Lineup) -> Bool {
  a.openings == b.openings
    and a.finalists.count(it => it.stage is :accepted)
      == b.finalists.count(it => it.stage is :accepted)
    and a.finalists.filter(it => it.stage is :waiting)
      == b.finalists.filter(it => it.stage is :waiting)
}

pub spec fn comes_free_within(slip: Int, a: Lineup, b: Lineup) -> Bool {
  every day_a: Int {
    every day_b: Int {
      if day_a >= day_b + slip { held_on(day_a, a.finalists) <= held_on(day_b, b.finalists) }
    }
  }
}

// The induction, along the line. If a turn slipped further, every opening would still have been
// held `slip` days late. But nobody ahead has slipped that far, and `b` had one free by then.
proof fn first_turns_slip_at_most(
  count: Int,
  slip: Int,
  a: Lineup,
  in_a: [Backup],
  b: Lineup,
  in_b: [Backup],
) {
  require slip >= 0, 0 <= count <= in_a.size, in_a.size == in_b.size
  require a.openings == b.openings, comes_free_within(slip, a, b)
  require every i, backup in in_a {
    if backup.turn.first <= in_b[i].turn.first + slip {
      backup.turn.last <= in_b[i].turn.last + slip
    }
  }

  require every i, backup in in_a {
    backup.turn.first <= in_b[i].turn.first + slip
      or held_on(in_b[i].turn.first + slip, a.finalists)
          + in_a[..i].count(ahead => ahead.turn.last >= in_b[i].turn.first + slip)
        >= a.openings
  }

  require every i, backup in in_b {
    held_on(backup.turn.first, b.finalists)
        + in_b[..i].count(ahead => ahead.turn.last >= backup.turn.first)
      < b.openings
  }

  claim every i in 0..count { in_a[i].turn.first <= in_b[i].turn.first + slip }

  if count > 0 { first_turns_slip_at_most(count - 1, slip, a, in_a, b, in_b) }
}
