// Works out how long the next offer can be put off.
import time { Date }
import ./forecast { Backup, backups, loses_more, names_newly_lost }
import ./lineup { Lineup }
import ./workdays { Workdays }

// Finds the last day on which the forecast will lose nobody more than today's does, if nothing is
// done meanwhile. Returns none if there's nobody left to lose.
pub fn last_day_to_offer(lineup: Lineup, today: Date, workdays: Workdays) -> Date? {
  claim if result is some(due) { due >= today }

  // Waiting until then loses nobody more, and waiting any longer does.
  claim every day: Date {
    if day >= today
        and backups(lineup, today, workdays) returns at_once
        and backups(lineup, day, workdays) returns delayed {
      loses_more(at_once, delayed) == (result is some(due) and day > due)
    }
  }

  proof forecast.waiting_only_delays(lineup, workdays)
  at_once = backups(lineup, today, workdays)

  // Near a day off, a day's wait can use up several spare days, or none. So this halves the days
  // that are left until someone's deadline, after which they're certain to be lost.
  var last = today, at_most = try next_deadline(at_once)
  while last < at_most {
    invariant today <= last <= at_most
    invariant every day: Date {
      if today <= day <= last and backups(lineup, day, workdays) returns delayed {
        not loses_more(at_once, delayed)
      }
    }

    invariant every day: Date {
      if day > at_most and backups(lineup, day, workdays) returns delayed {
        loses_more(at_once, delayed)
      }
    }

    middle = Date.from_day_number((Int(last.day_number()) + at_most.day_number() + 1).floor_div(2))
    if names_newly_lost(at_once, backups(lineup, middle, workdays)).is_empty() {
      last = middle
    } else {
      at_most = Date.from_day_number(middle.day_number() - 1)
    }
  }

  last
}

// The soonest deadline of anyone who isn't lost. That includes those who are behind someone with no
// dates, since a delay can still lose them.
fn next_deadline(forecast: [Backup]) -> Date? {
  claim match result {
    some(date) => any backup in forecast {
      backup.verdict is not :lost(_) and backup.finalist.timing?.hear_by == date
    }
    none => every backup in forecast {
      backup.verdict is :lost(_) or backup.finalist.timing is none
    }
  }

  forecast
    .filter(it => it.verdict is not :lost(_))
    .filter_map(it => it.finalist.timing?.hear_by)
    .min()
}
