// Finds the backups who would be lost if every other opening were filled, so that they all had to
// wait for one offer's answer.
import time { Date }
import ./forecast { backups }
import ./lineup { Finalist, Lineup }
import ./workdays { Workdays }

// Both lists are in ranked order.
pub data Risk { accepting: List<Finalist>, newly_lost: List<Finalist> }

// The holder has a live offer. Returns none if filling the other openings would lose nobody more.
pub fn risk(lineup: Lineup, holder_id: Str, today: Date, workdays: Workdays) -> Risk? {
  next_in_line = lineup.waiting()[..min(lineup.free_openings(), lineup.waiting().size)]
  accepting = lineup.finalists.filter(it => {
    (it.stage is :offered(_) and it.id != holder_id) or next_in_line.has(it)
  })

  lost_already = forecast.lost(backups(lineup, today, workdays))
  newly_lost = forecast.lost(backups(once_accepted(lineup, accepting, today), today, workdays))
    .filter(it => not lost_already.has(it))
  if newly_lost.is_empty() { none } else { Risk { accepting, newly_lost } }
}

fn once_accepted(lineup: Lineup, accepting: [Finalist], today: Date) -> Lineup {
  var filled = copy lineup
  for finalist in accepting {
    {
      filled.offer(finalist.id, today, today)
      filled.log(finalist.id, :accepted)
    } catch _ {
      panic("each has an offer, or is next in line for a free opening")
    }
  }

  filled
}
