// Works out how long the next offer can be put off.
import time { Date }
import ./forecast { Backup, backups, loses_more, names_newly_lost }
import ./lineup { Lineup }
import ./workdays { Workdays }

// Finds the last day on which the forecast will lose nobody more than today's does, if nothing is
// done meanwhile. Returns none if there's nobody left to lose.
pub fn last_day_to_offer(lineup: Lineup, today: Date, workdays: Workdays) -> Date? {
  claim if result is some(due) { due >= today }

  // Waiting until then loses nobody more, and waiting any longer does.
  claim every day: Date {
    if day >= today
        and backups(lineup, today, workdays) returns at_once
        and backups(lineup, day, workdays) returns delayed {
      loses_more(at_once, delayed) == (result is some(due) and day > due)
    }
  }

  proof forecast.waiting_delays_by_at_most_its_length(lineup, workdays)
  at_once = backups(lineup, today, workdays)

  // Near a day off, a day's wait can use up several spare days, or none. So this halves the days
  // that are left until someone's deadline, after which they're certain to be lost.
  var last = today, too_late = try (try next_deadline(at_once)).plus_days(1)
  loop {
    invariant today <= last < too_late
    invariant if backups(lineup, last, workdays) returns delayed {
      not loses_more(at_once, delayed)
    }

    invariant if backups(lineup, too_late, workdays) returns delayed {
      loses_more(at_once, delayed)
    }

    middle = Date.from_day_number((Int(last.day_number()) + too_late.day_number()).floor_div(2))
    if middle == last { return last }
    if names_newly_lost(at_once, backups(lineup, middle, workdays)).is_empty() {
      last = middle
    } else {
      too_late = middle
    }
  }
}

// The soonest deadline of anyone who isn't lost. That includes those who are behind someone with no
// dates, since a delay can still lose them.
fn next_deadline(line: [Backup]) -> Date? {
  line.filter(it => it.verdict is not :lost(_)).filter_map(it => it.finalist.timing?.hear_by).min()
}
