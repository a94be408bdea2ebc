// Finds the backups who are only lost to the days of others who would be lost themselves.
import time { Date }
import ./forecast { Backup, backups }
import ./lineup { Finalist, Lineup }
import ./reply_dates { backups_if, with_offer }
import ./workdays { Workdays }

// If those who are `passed_over` were gone, a reply by `reply_by` would lose none of the
// `hopefuls`. The date is in doubt if someone ahead of a hopeful has no dates.
pub data Chance {
  passed_over: List<Finalist>,
  hopefuls: List<Finalist>,
  reply_by: Date,
  is_in_doubt: Bool,
}

// `holder` has an offer, or is next in line for one. Returns none if nobody has a chance.
pub fn find(lineup: Lineup, holder: Finalist, today: Date, workdays: Workdays) -> Chance? {
  if holder.stage is :offered(offer)
      and offer.reply_by >= today
      and find_in(lineup, holder.id, today, workdays) is some(chance) {
    return chance
  }

  find_in(try with_offer(lineup, holder.id, today, today), holder.id, today, workdays)
}

// Starts from the reply date that the holder has in `supposed`.
fn find_in(supposed: Lineup, holder_id: Str, today: Date, workdays: Workdays) -> Chance? {
  forecast = backups(supposed, today, workdays)
  thinned = pass_over_lost(supposed, today, workdays)
  reached = thinned.waiting()
  last_hopeful = try forecast.find_last_where(it => is_lost(it) and reached.has(it.finalist))

  // Those behind the last hopeful can't delay any of them.
  front = forecast[..last_hopeful + 1]
  hopefuls = front.filter(it => is_lost(it) and reached.has(it.finalist)).map(it => it.finalist)
  Chance {
    passed_over: front.map(it => it.finalist).filter(it => not reached.has(it)),
    hopefuls,
    reply_by: last_date_keeping(hopefuls, thinned, holder_id, today, workdays),
    is_in_doubt: front.any(it => it.finalist.timing is none),
  }
}

fn is_lost(backup: Backup) -> Bool { backup.verdict is :lost(_) }

// Marks lost backups as gone. It takes one at a time, from the front, since the days that each
// frees may save the next.
fn pass_over_lost(lineup: Lineup, today: Date, workdays: Workdays) -> Lineup {
  var thinned = copy lineup
  loop {
    first_lost = backups(thinned, today, workdays).first_where(is_lost) else return thinned
    thinned.log(first_lost.finalist.id, :gone) catch _ { panic("a backup is in line") }
  }
}

// The hopefuls are all kept by a reply today.
fn last_date_keeping(
  hopefuls: [Finalist],
  lineup: Lineup,
  id: Str,
  today: Date,
  workdays: Workdays,
) -> Date {
  // The date can be chosen, and putting the reply off until then loses none of them.
  claim 0 <= result.day_number() - today.day_number() <= 90
  claim every reply_by: Date {
    if today < reply_by <= result
        and backups_if(lineup, id, reply_by, today, workdays) returns some(forecast) {
      every backup in forecast {
        if hopefuls.has(backup.finalist) { backup.verdict is not :lost(_) }
      }
    }
  }

  // If the next day can be chosen too, it loses one.
  claim if result.plus_days(1) is some(next_day)
      and backups_if(lineup, id, next_day, today, workdays) returns some(forecast) {
    any backup in forecast { hopefuls.has(backup.finalist) and backup.verdict is :lost(_) }
  }

  var last = today
  loop {
    next_day = last.plus_days(1) else return last
    forecast = backups_if(lineup, id, next_day, today, workdays) else return last
    if forecast.any(it => is_lost(it) and hopefuls.has(it.finalist)) { return last }
    last = next_day
  }
}
