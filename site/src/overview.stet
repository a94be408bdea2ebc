// Sums up a shortlist in one row of the first screen.
import fields
import time { Date }
import ../../share/due_dates { last_day_to_offer }
import ../../share/forecast { Backup, loses_more }
import ../../share/lineup { Lineup }
import ../../share/workdays { Workdays }
import ../../src/shortlists { Shortlist }

pub data Summary {
  id: Text,
  title: Text,
  manager: Text,
  openings: Int,
  filled: Int,
  live_offers: Int,
  overdue: Int,
  safe: Int,
  lost: Int,
  unknown: Int,
  next_step: Text,
  due: Date?,
}

pub Summary is fields.Fields

pub fn summarize(shortlist: Shortlist, today: Date, workdays: Workdays) -> Summary {
  lineup = shortlist.lineup
  backups = if shortlist.is_closed {
    List<Backup>()
  } else {
    forecast.backups(lineup, today, workdays)
  }

  step = if shortlist.is_closed {
    Step { text: "Closed" }
  } else {
    most_urgent(lineup, today, workdays)
  }

  Summary {
    id: shortlist.id,
    title: shortlist.job.title,
    manager: shortlist.manager_name,
    openings: lineup.openings,
    filled: lineup.accepted().size,
    live_offers: lineup.finalists.count(it => it.stage is :offered(_)),
    overdue: lineup.finalists.count(it => it.stage is :offered(offer) and offer.reply_by < today),
    safe: backups.count(it => it.verdict is :safe(_)),
    lost: backups.count(it => it.verdict is :lost(_)),
    unknown: backups.count(it => it.verdict is :unknown),
    next_step: step.text,
    due: step.due,
  }
}

data Step { text: Text, due: Date? = none }

fn most_urgent(lineup: Lineup, today: Date, workdays: Workdays) -> Step {
  // While an opening is free, something is due before any day by which waiting would lose a backup.
  claim every day: Date {
    if lineup.free_openings() > 0
        and day >= today
        and forecast.backups(lineup, today, workdays) returns at_once
        and forecast.backups(lineup, day, workdays) returns delayed
        and loses_more(at_once, delayed) {
      result.due is some(due) and due < day
    }
  }

  // Nor does the step that's shown hide a reply that's due sooner.
  claim every finalist in lineup.finalists {
    if finalist.stage is :offered(offer) { result.due is some(due) and due <= offer.reply_by }
  }

  var steps = lineup.finalists.filter_map(finalist => {
    :offered(offer) = finalist.stage else return none
    verb = if offer.reply_by < today { "Chase" } else { "Wait for" }
    Step { text: "{verb} {finalist.profile.name}'s reply", due: offer.reply_by }
  })

  if lineup.free_openings() > 0 { steps.push(fill_free_opening(lineup, today, workdays)) }
  steps.min_by(step => (step.due is none, step.due else today))
    else Step { text: "Filled, and ready to close" }
}

fn fill_free_opening(lineup: Lineup, today: Date, workdays: Workdays) -> Step {
  claim every day: Date {
    if day >= today
        and forecast.backups(lineup, today, workdays) returns at_once
        and forecast.backups(lineup, day, workdays) returns delayed
        and loses_more(at_once, delayed) {
      result.due is some(due) and due < day
    }
  }

  proof forecast.waiting_through_days_off_is_free(lineup, today, workdays)
  next = lineup.next_in_line() else return Step { text: "Add finalists" }
  verb = if next.timing is none { "Record dates for" } else { "Make an offer to" }
  soonest_turn = workdays.first_from(today.day_number())
  due = if next.timing is some(timing) and timing.hear_by.day_number() < soonest_turn {
    some(timing.hear_by)
  } else {
    last_day_to_offer(lineup, today, workdays)
  }

  Step { text: "{verb} {next.profile.name}", due }
}
