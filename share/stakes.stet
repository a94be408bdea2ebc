// Works out what's at stake in one offer's reply date. site/src/advice.stet puts it into words.
import time { Date }
import ./chances { Chance }
import ./forecast
import ./lineup { Finalist, Lineup }
import ./reply_dates { Limit }
import ./workdays { Workdays }

// Each list is in ranked order.
pub data Stakes {
  has_backups: Bool,
  limit: Limit?,
  chance: Chance?,

  // These two have the backups whom even a reply today would lose, apart from any with a chance.
  // Earlier replies to the other live offers would keep just those who are `held_up`.
  lost_anyway: List<Finalist>,
  held_up: List<Finalist>,

  // The backups who have no dates. If there are any, the real limit may be sooner.
  undated: List<Finalist>,
}

// `holder` has an offer, or is next in line for one.
pub fn Stakes.of(lineup: Lineup, holder: Finalist, today: Date, workdays: Workdays) -> Stakes {
  supposed = reply_dates.with_offer(lineup, holder.id, reply_by: today, today: today)
    else panic("the holder has an offer, or can be given one")
  at_best = forecast.backups(supposed, today, workdays)

  chance = chances.find(lineup, holder, today, workdays)
  hopefuls = chance?.hopefuls else []
  lost_anyway = reply_dates.lost_whatever_the_dates(supposed, today, workdays)
    .filter(it => not hopefuls.has(it))
  held_up = forecast.lost(at_best).filter(it => not hopefuls.has(it) and not lost_anyway.has(it))

  Stakes {
    has_backups: not at_best.is_empty(),
    limit: reply_dates.limit(lineup, holder.id, today, workdays),
    chance,
    lost_anyway,
    held_up,
    undated: at_best.map(it => it.finalist).filter(it => it.timing is none),
  }
}

pub fn Stakes.is_in_doubt(self) -> Bool { not @undated.is_empty() }
