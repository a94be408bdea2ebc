// Today's date and the working days. They come from the server, so that everyone sees the same
// backups as safe.
import calls { Edit, Seen }
import time { Date }
import server/backend { Now, ServerZone, Tx, User }
import ../share/calendars { Calendar, in_force }
import ../share/forecast { backups, loses_more, names_newly_lost }
import ../share/lineup { Lineup }
import ../share/workdays { Workdays }
import ./access { Opened }
import ./events { Event, Losses }
import ./history { has_entry }
import ./state { State, our_calendar }

export query today(_: User, now: Now, zone: ServerZone) -> Date { zone.to_local(now).date }

// Gives none until a recruiter has set it.
export query saved(_: User, db: State) -> Calendar? { db.saved_calendar() }

// What a new calendar would do to the shortlist that has this id.
pub data Effect { key id: Text, title: Text, losses: Losses }

// What a recruiter goes by when they save a calendar.
pub data Preview { replaced: Calendar?, proposed: Calendar, effects: List<Effect> }

// allow(mass-assignment): a recruiter sets the whole calendar.
export query preview(
  user: User,
  db: State,
  now: Now,
  zone: ServerZone,
  proposed: Calendar,
) -> Preview {
  access.check_may_change_calendar(user)
  date = zone.to_local(now).date
  preview_of(in_force(db.saved_calendar()).revised(proposed, date), db, user, date)
}

fn preview_of(calendar: Calendar, db: State, user: User, date: Date) -> Preview {
  // Nobody is named under another's shortlist, whose hiring manager would read it in the history.
  claim if succeeds {
    every effect in result.effects {
      db.saved(effect.id) is some(shortlist) and names_only(shortlist.lineup, effect.losses)
    }
  }

  (before, after) = (Workdays(db.saved_calendar()), Workdays(calendar))
  effects =
    access.all_visible(db, user).filter_map(opened => effect_on(opened, date, before, after))
  Preview { replaced: db.saved_calendar(), proposed: calendar, effects }
}

spec fn names_only(lineup: Lineup, losses: Losses) -> Bool {
  every name: Text {
    if losses.newly_lost.has(name) or losses.no_longer_lost.has(name) {
      any finalist in lineup.finalists { finalist.profile.name == name }
    }
  }
}

// Returns none if the shortlist is closed, or would lose just those whom it loses now.
fn effect_on(opened: Opened, date: Date, before: Workdays, after: Workdays) -> Effect? {
  claim if backups(opened.shortlist.lineup, date, before) returns was
      and backups(opened.shortlist.lineup, date, after) returns would_be {
    (result is not none)
      == (not opened.shortlist.is_closed
        and (loses_more(was, would_be) or loses_more(would_be, was)))
  }

  claim if result is some(effect)
      and backups(opened.shortlist.lineup, date, before) returns was
      and backups(opened.shortlist.lineup, date, after) returns would_be {
    effect.losses.newly_lost == names_newly_lost(was, would_be)
      and effect.losses.no_longer_lost == names_newly_lost(would_be, was)
  }

  claim if result is some(effect) {
    effect.id == opened.id and names_only(opened.shortlist.lineup, effect.losses)
  }

  if opened.shortlist.is_closed { return none }
  lineup = opened.shortlist.lineup
  (was, would_be) = (backups(lineup, date, before), backups(lineup, date, after))
  losses = Losses {
    newly_lost: names_newly_lost(was, would_be),
    no_longer_lost: names_newly_lost(would_be, was),
  }

  if losses.newly_lost.is_empty() and losses.no_longer_lost.is_empty() { return none }
  Effect { id: opened.id, title: opened.shortlist.title, losses }
}

// allow(mass-assignment): a recruiter sets the whole calendar.
export mutation save(
  user: User,
  edit db: State,
  edit tx: Tx,
  zone: ServerZone,
  seen: Seen<Preview>,
  change: Edit<Calendar>,
) -> Calendar {
  // No deadline or reply date moves, and nor does anything else on a shortlist.
  claim identical(db.shortlists, (old db).shortlists)

  // What's saved is what was previewed, and only if a new preview would be just the same.
  claim if succeeds {
    (old db).saved_calendar() == seen.value.replaced
      and db.saved_calendar() == seen.value.proposed
      and seen.value == preview_of(result, old db, user, zone.to_local(old tx.now).date)
  }

  // Only the shortlists on that list get an entry, and each gets only its own part of the list.
  claim if succeeds {
    every key: (Text, Text) {
      db.history.row(key) == (old db).history.row(key) or any effect in seen.value.effects {
        effect.id == key.0 and has_entry(db, key, tx.user_id, :calendar_changed(effect.losses))
      }
    }
  }

  claim if succeeds {
    any entry_id: Text {
      every effect in seen.value.effects {
        has_entry(db, (effect.id, entry_id), tx.user_id, :calendar_changed(effect.losses))
      }
    }
  }

  access.check_may_change_calendar(user)
  (date, current) = (zone.to_local(tx.now).date, in_force(db.saved_calendar()))
  calendar = current.revised(change.over(current), date)
  fresh = preview_of(calendar, db, user, date)
  seen.check_unchanged(
    fresh,
    "Nothing was saved, since the calendar or the list of who would be lost has changed. Review it again.",
  )

  db.calendars.put(our_calendar, calendar)
  history.record_each(
    edit db,
    edit tx,
    fresh.effects.map(it => (it.id, Event.calendar_changed(it.losses))),
  )
  calendar
}
