// Works out how long the next offer can be put off.
import time { Date }
import ./forecast { Backup, backups, loses_more, names_newly_lost }
import ./lineup { Lineup }

// Finds the last day on which the forecast will lose nobody more than today's does, if nothing is
// done meanwhile. Returns none if there's nobody left to lose.
pub fn last_day_to_offer(lineup: Lineup, today: Date) -> Date? {
  claim if result is some(due) { due >= today }

  // Waiting until then loses nobody more, and waiting any longer does.
  claim every day: Date {
    if day >= today
        and backups(lineup, today) returns at_once
        and backups(lineup, day) returns delayed {
      loses_more(at_once, delayed) == (result is some(due) and day > due)
    }
  }

  proof forecast.waiting_delays_by_at_most_its_length(lineup)
  at_once = backups(lineup, today)

  // A day's wait uses up at most one of anyone's spare days. It may use none, if their turn follows
  // a live offer on another opening, so the days after that have to be tried.
  var last = try today.plus_days(try fewest_spare_days(at_once))
  loop {
    invariant every day: Date {
      if today <= day <= last and backups(lineup, day) returns delayed {
        not loses_more(at_once, delayed)
      }
    }

    next_day = try last.plus_days(1)
    if not names_newly_lost(at_once, backups(lineup, next_day)).is_empty() { return last }
    last = next_day
  }
}

// This counts those who are behind someone with no dates, since a delay can still lose them.
fn fewest_spare_days(line: [Backup]) -> Int? {
  claim if result is some(fewest) { fewest >= 0 }
  claim every backup in line {
    if backup.finalist.timing is some(timing) and backup.turn.first <= timing.hear_by.day_number() {
      result is some(fewest) and backup.turn.first + fewest <= timing.hear_by.day_number()
    }
  }

  line
    .filter_map(it => (try it.finalist.timing).hear_by.day_number() - it.turn.first)
    .filter(days => days >= 0)
    .min()
}
