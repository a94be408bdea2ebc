// Works out how long someone can have to consider an offer.
import time { Date }
import ./forecast { Backup }
import ./lineup { Lineup, max_reply_days }

// Returns the lineup as it would be if this finalist had an offer until `reply_by`, or none if that
// offer would be refused.
pub fn with_offer(lineup: Lineup, id: Str, reply_by: Date, today: Date) -> Lineup? {
  var supposed = copy lineup
  supposed.offer(id, reply_by, today) catch _ { return none }
  supposed
}

pub fn backups_if(lineup: Lineup, id: Str, reply_by: Date, today: Date) -> List<Backup>? {
  forecast.backups(try with_offer(lineup, id, reply_by, today), today)
}

// `first_lost` names the backups who would be lost by waiting one day longer.
pub data Limit { last_safe: Date, first_lost: List<Text> }

// Finds the last reply date that loses no more backups than a reply today would. Returns none if no
// reply date does any more harm than that.
pub fn limit(lineup: Lineup, id: Str, today: Date) -> Limit? {
  lost_anyway = forecast.names_lost(try backups_if(lineup, id, today, today))
  var last_safe = today
  for _ in 0..max_reply_days {
    next_day = try last_safe.plus_days(1)
    lost = forecast.names_lost(try backups_if(lineup, id, next_day, today))
    first_lost = lost.filter(name => not lost_anyway.has(name))
    if not first_lost.is_empty() { return Limit { last_safe, first_lost } }
    last_safe = next_day
  }

  none
}
