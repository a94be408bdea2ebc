// Saving offers, logging what comes of them, and undoing that.
import calls { Seen }
import time { Date }
import server/backend { ServerZone, Tx, User }
import ../share/calendars { Calendar }
import ../share/forecast
import ../share/lineup { Finalist, Lineup, Outcome, is_logged, is_offer_made, is_undone }
import ../share/workdays { Workdays }
import ./access
import ./events { Event, OfferSummary }
import ./history
import ./state { State }

// All that a forecast depends on. If this is as the recruiter saw it, then so are the backups that
// their offer would lose.
pub data Situation { lineup: Lineup, today: Date, calendar: Calendar }

const out_of_date = "Nothing was saved, since the shortlist, the calendar or today's date has changed. Check the backups again."

// Makes an offer to the first finalist in line, or moves the reply date of one that's live.
// allow(mass-assignment): the calendar that was seen is only compared.
export mutation save(
  user: User,
  edit db: State,
  edit tx: Tx,
  zone: ServerZone,
  id: Text,
  seen: Seen<Situation>,
  finalist_id: Text,
  reply_by: Date,
) {
  spec before = (old db).saved(id)?.lineup
  spec date_now = zone.to_local(old tx.now).date

  // Nothing is saved unless the line, its dates and today's date are as the recruiter saw them.
  claim if succeeds { before == seen.value.lineup and date_now == seen.value.today }

  // Nor unless the calendar is.
  claim if succeeds {
    calendars.in_force((old db).saved_calendar()) == seen.value.calendar
  }

  // What's saved is the offer that was asked for, and nothing else.
  claim if succeeds {
    db.differs_only_in_lineup(old db, id)
      and before is some(was)
      and db.saved(id) is some(now)
      and is_offer_made(was, now.lineup, finalist_id, reply_by, date_now)
  }

  var opened = access.shortlist(db, user, id, :log_offers)
  (today, workdays) = (zone.to_local(tx.now).date, Workdays(db.saved_calendar()))
  situation = Situation { lineup: opened.shortlist.lineup, today, calendar: workdays.calendar }
  seen.check_unchanged(situation, out_of_date)

  finalist = opened.shortlist.lineup.get(finalist_id)
  opened.shortlist.lineup.offer(finalist_id, reply_by, today)
  if opened.shortlist.lineup.get(finalist_id) == finalist { return }

  lost = forecast.names_lost(forecast.backups(opened.shortlist.lineup, today, workdays))
  summary = OfferSummary { name: finalist.profile.name, reply_by, lost }
  event: Event = if finalist.stage is :waiting {
    :offered(summary)
  } else {
    :reply_date_moved(summary)
  }

  history.save(edit db, edit tx, opened, event)
}

export mutation log(
  user: User,
  edit db: State,
  edit tx: Tx,
  id: Text,
  seen: Seen<Finalist>,
  outcome: Outcome,
) {
  // The answer goes to the finalist who was shown, if they're still as shown, and to nobody else.
  claim if succeeds {
    db.differs_only_in_lineup(old db, id)
      and (old db).saved(id) is some(was)
      and was.lineup.find(seen.value.id) == seen.value
      and db.saved(id) is some(now)
      and is_logged(was.lineup, now.lineup, seen.value.id, outcome)
  }

  var opened = access.shortlist(db, user, id, :log_offers)
  finalist = opened.shortlist.lineup.get(seen.value.id)
  seen.check_unchanged(finalist)
  opened.shortlist.lineup.log(finalist.id, outcome)
  history.save(edit db, edit tx, opened, :logged(finalist.profile.name, outcome))
}

export mutation undo(user: User, edit db: State, edit tx: Tx, id: Text, seen: Seen<Finalist>) {
  // What comes back is what the recruiter was shown, and nobody else changes.
  claim if succeeds {
    db.differs_only_in_lineup(old db, id)
      and (old db).saved(id) is some(was)
      and was.lineup.find(seen.value.id) == seen.value
      and db.saved(id) is some(now)
      and is_undone(was.lineup, now.lineup, seen.value.id)
  }

  var opened = access.shortlist(db, user, id, :log_offers)
  finalist = opened.shortlist.lineup.get(seen.value.id)
  seen.check_unchanged(finalist)
  opened.shortlist.lineup.undo(finalist.id)
  restored = opened.shortlist.lineup.get(finalist.id).stage
  history.save(edit db, edit tx, opened, :undone(finalist.profile.name, finalist.stage, restored))
}
