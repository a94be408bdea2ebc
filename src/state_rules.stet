// The test for each rule in `State.rules`, in the same order. Several look inside saved shortlists,
// so they're private, and a claim in main.stet keeps anything but the rules from calling them.
part of state

import ./changes

// ## Accounts

fn sets_only_own_name(before: State, after: State, user_id: Str) -> Bool {
  after.names.all_changes(before.names, (member_id, _, _) => member_id == user_id)
}

// ## Shortlists

fn edits_only_own_shortlists(before: State, after: State, user_id: Str) -> Bool {
  after.shortlists.all_changes(before.shortlists, (_, old_row, new_row) => {
    old_row?.owner == user_id and new_row?.owner == user_id
  })
}

fn ranks_only_own_shortlists(before: State, after: State, user_id: Str) -> Bool {
  after.shortlists.all_changes(before.shortlists, (_, old_row, new_row) => {
    (some(was), some(now)) = (old_row, new_row) else return true
    was.owner == user_id
      or (was.read(private_rows.read_as(was.owner)) is some(earlier)
        and now.read(private_rows.read_as(now.owner)) is some(later)
        and changes.keeps_ranking(earlier.lineup, later.lineup))
  })
}

fn leaves_offers_alone(before: State, after: State, user_id: Str) -> Bool {
  all_own_edits(before, after, user_id, (earlier, later) => {
    changes.keeps_dates_and_offers(earlier.lineup, later.lineup)
  })
}

fn leaves_names_alone(before: State, after: State, user_id: Str) -> Bool {
  all_own_edits(before, after, user_id, (earlier, later) => {
    changes.keeps_recorded_names(earlier.lineup, later.lineup)
  })
}

fn leaves_job_alone(before: State, after: State, user_id: Str) -> Bool {
  all_own_edits(before, after, user_id, (earlier, later) => {
    later.title == earlier.title
      and later.lineup.openings == earlier.lineup.openings
      and later.is_closed == earlier.is_closed
  })
}

// Whether each shortlist that changed was and still is this user's, and passes the comparison.
fn all_own_edits(
  before: State,
  after: State,
  user_id: Str,
  compare: fn(Shortlist, Shortlist) -> Bool,
) -> Bool {
  after.shortlists.all_changes(before.shortlists, (_, old_row, new_row) => {
    reader = private_rows.read_as(user_id)
    old_row?.read(reader) is some(earlier)
      and new_row?.read(reader) is some(later)
      and compare(earlier, later)
  })
}

fn respects_closing(before: State, after: State, is_admin: Bool) -> Bool {
  after.shortlists.all_changes(before.shortlists, (_, old_row, new_row) => {
    was = old_row else return true
    earlier = was.read(private_rows.read_as(was.owner)) else return false
    now = new_row else return earlier.is_closed and is_admin
    later = now.read(private_rows.read_as(now.owner)) else return false
    if earlier.is_closed {
      now.owner == was.owner and later.title == earlier.title and later.lineup == earlier.lineup
    } else {
      not later.is_closed or later.lineup.finalists.all(it => it.stage is not :offered(_))
    }
  })
}

// ## Histories

fn records_each_change(before: State, after: State) -> Bool {
  after.shortlists.all_changes(before.shortlists, (id, _, new_row) => {
    new_row is none or after.history.count_under(id) > before.history.count_under(id)
  })
}

fn keeps_entries_honest(before: State, after: State, user_id: Str) -> Bool {
  after.history.all_changes(before.history, (key, old_row, new_row) => {
    added = new_row else return not after.shortlists.has(key.0)
    old_row is none and added.read(private_rows.read_as(key.0))?.author_id == user_id
  })
}

fn leaves_long_histories_alone(before: State, after: State) -> Bool {
  after.history.all_changes(before.history, (key, _, _) => {
    before.history.count_under(key.0) < long_history
  })
}

// ## The calendar

fn leaves_calendar_alone(before: State, after: State) -> Bool {
  after.calendars.all_changes(before.calendars, (_, _, _) => false)
}
