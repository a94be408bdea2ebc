// Compares two forecasts for one line: a delay never brings a turn forward, and never grows on its
// way down the line.
part of forecast

// If nothing is done for some days, no turn begins sooner, and none begins more than that many days
// later. So a backup can wait for as many days as they're said to have to spare.
pub proof fn waiting_delays_by_at_most_its_length(lineup: Lineup, workdays: Workdays) {
  claim every today: Date {
    every later: Date {
      if today <= later
          and backups(lineup, today, workdays) returns at_once
          and backups(lineup, later, workdays) returns delayed {
        at_once.size == delayed.size and every place, backup in at_once {
          delayed[place].finalist == backup.finalist
            and 0
              <= delayed[place].turn.first - backup.turn.first
              <= later.day_number() - today.day_number()
        }
      }
    }
  } by {
    turns_slip_at_most(0, lineup, today, lineup, later, workdays)
    turns_slip_at_most(
      later.day_number() - today.day_number(),
      lineup,
      later,
      lineup,
      today,
      workdays,
    )
  }
}

// If every opening comes free at most `slip` days later in `a` than in `b`, every turn begins at
// most that much later too.
pub proof fn turns_slip_at_most(
  slip: Int,
  a: Lineup,
  today_a: Date,
  b: Lineup,
  today_b: Date,
  workdays: Workdays,
) {
  require slip >= 0, today_a.day_number() <= today_b.day_number() + slip
  require is_same_line(a, b), comes_free_within(slip, a, b)

  claim if backups(a, today_a, workdays) returns in_a
      and backups(b, today_b, workdays) returns in_b {
    in_a.size == in_b.size and every place, backup in in_a {
      backup.finalist == in_b[place].finalist and backup.turn.first <= in_b[place].turn.first + slip
    }
  }

  if backups(a, today_a, workdays) returns in_a and backups(b, today_b, workdays) returns in_b {
    first_turns_slip_at_most(in_a.size, slip, a, in_a, b, in_b)
  }
}

pub spec fn is_same_line(a: Lineup, b: Lineup) -> Bool {
  a.openings == b.openings
    and a.finalists.count(it => it.stage is :accepted)
      == b.finalists.count(it => it.stage is :accepted)
    and a.finalists.filter(it => it.stage is :waiting)
      == b.finalists.filter(it => it.stage is :waiting)
}

pub spec fn comes_free_within(slip: Int, a: Lineup, b: Lineup) -> Bool {
  every day_a: Int {
    every day_b: Int {
      if day_a >= day_b + slip { held_on(day_a, a.finalists) <= held_on(day_b, b.finalists) }
    }
  }
}

// The induction, along the line. If a turn slipped further, every opening would still have been
// held the day before. But nobody ahead has slipped that far, and `b` had one free by then.
proof fn first_turns_slip_at_most(
  count: Int,
  slip: Int,
  a: Lineup,
  in_a: [Backup],
  b: Lineup,
  in_b: [Backup],
) {
  require slip >= 0, 0 <= count <= in_a.size, in_a.size == in_b.size
  require a.openings == b.openings, comes_free_within(slip, a, b)
  require every i, backup in in_a {
    backup.turn.last - backup.turn.first == in_b[i].turn.last - in_b[i].turn.first
  }

  require every i, backup in in_a {
    backup.turn.first <= in_b[i].turn.first + slip
      or held_on(backup.turn.first - 1, a.finalists)
          + in_a[..i].count(ahead => ahead.turn.last >= backup.turn.first - 1)
        >= a.openings
  }

  require every i, backup in in_b {
    held_on(backup.turn.first, b.finalists)
        + in_b[..i].count(ahead => ahead.turn.last >= backup.turn.first)
      < b.openings
  }

  claim every i in 0..count { in_a[i].turn.first <= in_b[i].turn.first + slip }

  if count > 0 { first_turns_slip_at_most(count - 1, slip, a, in_a, b, in_b) }
}
