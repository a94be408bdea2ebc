// Adding finalists, recording their dates, and ranking them.
import calls { Edit, Seen }
import server/backend { ServerZone, Tx, User }
import ../share/lineup { Finalist, Profile, Timing, all_but, is_moved, is_only_change }
import ./access
import ./history
import ./state { State }

// A recruiter who already knows the finalist's dates can give them too.
export mutation add(
  user: User,
  edit db: State,
  edit tx: Tx,
  zone: ServerZone,
  id: Text,
  profile: Profile,
  timing: Timing?,
) {
  // They join the end of the line, as they were entered.
  claim if succeeds {
    db.differs_only_in_lineup(old db, id)
      and (old db).saved(id) is some(was)
      and db.saved(id) is some(now)
      and now.lineup.openings == was.lineup.openings
      and now.lineup.finalists.last() is some(added)
      and now.lineup.finalists
        == was.lineup.finalists + [Finalist { id: added.id, profile, timing }]
  }

  var opened =
    access.shortlist(db, user, id, if timing is none { :edit_finalists } else { :record_dates })
  finalist_id = tx.new_id()
  opened.shortlist.lineup.add(finalist_id, profile)
  if timing is some(dates) {
    opened.shortlist.lineup.set_timing(finalist_id, dates, zone.to_local(tx.now).date)
  }

  history.save(edit db, edit tx, opened, :added(profile.name, timing))
}

export mutation describe(
  user: User,
  edit db: State,
  edit tx: Tx,
  id: Text,
  finalist_id: Text,
  change: Edit<Profile>,
) -> Profile {
  // A new name or note leaves their dates, their offer and everyone else alone.
  claim if succeeds {
    db.differs_only_in_lineup(old db, id)
      and (old db).saved(id) is some(was)
      and db.saved(id) is some(now)
      and was.lineup.find(finalist_id) is some(finalist)
      and result == change.over(finalist.profile)
      and is_only_change(was.lineup, now.lineup, Finalist { ..finalist, profile: result })
  }

  var opened = access.shortlist(db, user, id, :edit_finalists)
  saved = opened.shortlist.lineup.get(finalist_id)
  profile = change.over(saved.profile)
  if profile == saved.profile { return profile }
  if profile.name != saved.profile.name and saved.has_record() {
    access.check(user, opened, :rename_anyone)
  }

  opened.shortlist.lineup.set_profile(finalist_id, profile)
  history.save(edit db, edit tx, opened, :described(profile.name, saved.profile.name))
  profile
}

// The edit begins from none if the finalist has no dates yet. `seen_name` is the name that they had
// when the form was opened.
export mutation record_dates(
  user: User,
  edit db: State,
  edit tx: Tx,
  zone: ServerZone,
  id: Text,
  finalist_id: Text,
  seen_name: Seen<Text>,
  change: Edit<Timing?>,
) -> Timing? {
  // Dates that were typed for one name are never saved under another.
  claim if succeeds {
    (old db).saved(id)?.lineup.find(finalist_id)?.profile.name == seen_name.value
  }

  // The dates go to this finalist alone, as they were entered.
  claim if succeeds {
    db.differs_only_in_lineup(old db, id)
      and (old db).saved(id) is some(was)
      and db.saved(id) is some(now)
      and was.lineup.find(finalist_id) is some(finalist)
      and result == change.over(finalist.timing)
      and is_only_change(was.lineup, now.lineup, Finalist { ..finalist, timing: result })
  }

  var opened = access.shortlist(db, user, id, :record_dates)
  saved = opened.shortlist.lineup.get(finalist_id)
  name = saved.profile.name
  seen_name.check_unchanged(
    name,
    "Nothing was saved, since {seen_name.value} was renamed to {name} while this form was open. Cancel, and check whose dates these are.",
  )

  timing = change.over(saved.timing) else fail calls.invalid("Enter a date and a number of days.")
  if timing == saved.timing { return timing }

  opened.shortlist.lineup.set_timing(finalist_id, timing, zone.to_local(tx.now).date)
  history.save(edit db, edit tx, opened, :dated(name, timing))
  timing
}

// Ranks a finalist just ahead of another in the line, or else last.
export mutation move(
  user: User,
  edit db: State,
  edit tx: Tx,
  id: Text,
  finalist_id: Text,
  ahead_of: Text?,
) {
  claim if succeeds {
    db.differs_only_in_lineup(old db, id)
      and (old db).saved(id) is some(was)
      and db.saved(id) is some(now)
      and is_moved(was.lineup, now.lineup, finalist_id, ahead_of)
  }

  var opened = access.shortlist(db, user, id, :rank)
  saved = copy opened.shortlist.lineup
  opened.shortlist.lineup.move(finalist_id, ahead_of)
  if opened.shortlist.lineup == saved { return }

  line = opened.shortlist.lineup.waiting().map(it => Text(it.profile.name))
  history.save(edit db, edit tx, opened, :ranked(line))
}

export mutation remove(user: User, edit db: State, edit tx: Tx, id: Text, seen: Seen<Finalist>) {
  // Just the finalist who was shown goes, and only if they're still as shown.
  claim if succeeds {
    db.differs_only_in_lineup(old db, id)
      and (old db).saved(id) is some(was)
      and db.saved(id) is some(now)
      and now.lineup.openings == was.lineup.openings
      and any at, finalist in was.lineup.finalists {
        finalist == seen.value and now.lineup.finalists == all_but(was.lineup.finalists, at)
      }
  }

  var opened = access.shortlist(db, user, id, :edit_finalists)
  finalist = opened.shortlist.lineup.get(seen.value.id)
  seen.check_unchanged(finalist)
  opened.shortlist.lineup.remove(finalist.id)
  history.save(edit db, edit tx, opened, :removed(finalist.profile.name))
}
