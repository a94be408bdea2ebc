// Works out how long someone can have to consider an offer.
import time { Date }
import ./forecast { Backup, is_lost_in, loses_more, names_newly_lost }
import ./lineup { Finalist, Lineup, Offer, is_offer_made, max_reply_days }
import ./workdays { Workdays }

// Returns the lineup as it would be if this finalist had an offer until `reply_by`, or none if that
// offer would be refused.
pub fn with_offer(lineup: Lineup, id: Str, reply_by: Date, today: Date) -> Lineup? {
  claim if result is some(after) { is_offer_made(lineup, after, id, reply_by, today) }
  claim (result is not none)
    == (lineup.find(id) is some(finalist)
      and lineup.offer_refusal(finalist) is none
      and 0 <= reply_by.day_number() - today.day_number() <= 90)

  var supposed = copy lineup
  supposed.offer(id, reply_by, today) catch _ { return none }
  supposed
}

pub fn backups_if(
  lineup: Lineup,
  id: Str,
  reply_by: Date,
  today: Date,
  workdays: Workdays,
) -> List<Backup>? {
  claim match with_offer(lineup, id, reply_by, today) {
    some(after) => result == forecast.backups(after, today, workdays)
    none => result is none
  }

  forecast.backups(try with_offer(lineup, id, reply_by, today), today, workdays)
}

// `first_lost` names the backups who would be lost by waiting one day longer.
pub data Limit { last_safe: Date, first_lost: List<Text> }

// Finds the last reply date that loses no more backups than a reply today would. Returns none if no
// reply date does any more harm than that.
pub fn limit(lineup: Lineup, id: Str, today: Date, workdays: Workdays) -> Limit? {
  // No reply date up to the limit loses anyone more, and if there's no limit, no date at all does.
  claim every reply_by: Date {
    if backups_if(lineup, id, today, today, workdays) returns some(at_best)
        and backups_if(lineup, id, reply_by, today, workdays) returns some(backups)
        and (if result is some(found) { reply_by <= found.last_safe }) {
      not loses_more(at_best, backups)
    }
  }

  // The limit is a date that can be chosen. So is the next, which loses just those who are named.
  claim if result is some(found) {
    backups_if(lineup, id, found.last_safe, today, workdays) is not none
      and backups_if(lineup, id, today, today, workdays) is some(at_best)
      and found.last_safe.plus_days(1) is some(next_day)
      and backups_if(lineup, id, next_day, today, workdays) is some(backups)
      and loses_more(at_best, backups)
      and found.first_lost == names_newly_lost(at_best, backups)
  }

  at_best = try backups_if(lineup, id, today, today, workdays)
  var last_safe = today
  for days_ahead in 0..max_reply_days {
    invariant last_safe.day_number() == today.day_number() + days_ahead
    invariant every reply_by: Date {
      if reply_by <= last_safe
          and backups_if(lineup, id, reply_by, today, workdays) returns some(backups) {
        not loses_more(at_best, backups)
      }
    }

    next_day = try last_safe.plus_days(1)
    first_lost = names_newly_lost(at_best, try backups_if(lineup, id, next_day, today, workdays))
    if not first_lost.is_empty() { return Limit { last_safe, first_lost } }
    last_safe = next_day
  }

  none
}

// Whether `other` is this lineup with any of its live offers given a reply date from today on.
pub spec fn is_rescheduled(lineup: Lineup, other: Lineup, today: Date) -> Bool {
  other.openings == lineup.openings
    and other.finalists.size == lineup.finalists.size
    and every i, was in lineup.finalists {
      other.finalists[i] == was
        or (was.stage is :offered(_)
          and other.finalists[i].stage is :offered(offer)
          and offer.reply_by >= today)
    }
}

// Returns those who would still be lost if every live offer's reply date were brought forward to
// today.
pub fn lost_whatever_the_dates(lineup: Lineup, today: Date, workdays: Workdays) -> List<Finalist> {
  // No choice of reply dates keeps any of them.
  claim every other: Lineup {
    if is_rescheduled(lineup, other, today)
        and forecast.backups(other, today, workdays) returns backups {
      every finalist in result { is_lost_in(backups, finalist) }
    }
  }

  soonest = with_live_offers_ending_today(lineup, today)
  lost = forecast.lost(forecast.backups(soonest, today, workdays))
  prove every other: Lineup {
    if is_rescheduled(lineup, other, today)
        and forecast.backups(other, today, workdays) returns backups {
      every finalist in lost { is_lost_in(backups, finalist) }
    }
  } by {
    if is_rescheduled(lineup, other, today) {
      forecast.sooner_replies_lose_nobody(soonest, other, today, workdays)
    }
  }

  lost
}

// An overdue offer stays as it is, since its opening is already taken to be free.
fn with_live_offers_ending_today(lineup: Lineup, today: Date) -> Lineup {
  claim is_rescheduled(lineup, result, today)
  claim every i, was in lineup.finalists {
    if was.stage is :offered(offer) and offer.reply_by > today {
      result.finalists[i].stage is :offered(sooner) and sooner.reply_by == today
    } else {
      result.finalists[i] == was
    }
  }

  var soonest = copy lineup
  for done, finalist in lineup.finalists {
    invariant soonest.openings == lineup.openings
      and soonest.finalists.size == lineup.finalists.size
    invariant every i, was in lineup.finalists {
      if i < done and was.stage is :offered(offer) and offer.reply_by > today {
        soonest.finalists[i]
          == Finalist { ..was, stage: :offered(Offer { ..offer, reply_by: today }) }
      } else {
        soonest.finalists[i] == was
      }
    }

    if finalist.stage is :offered(offer) and offer.reply_by > today {
      soonest.offer(finalist.id, today, today) catch _ { panic("a live offer can end today") }
    }
  }

  soonest
}
