// These tests break each rule in `State.rules` on purpose. The mutations never do, so nothing else
// would notice if a rule were weakened or removed.
import ../share/calendars { monday_to_friday }
import ../share/lineup { Profile, march, three_in_line, timing }

fn designer() -> Shortlist { Shortlist { title: "Designer", lineup: three_in_line() } }

fn entry_by(author_id: Str, shortlist_id: Str = "1") -> Private<Entry> {
  Private(shortlist_id, Entry { at: Moment.epoch(), author_id, event: :reopened })
}

// Returns whether the rules let `user_id` make this edit, starting from a State in which Hana
// manages one shortlist. Rita is a recruiter, and Amy an admin.
fn is_allowed(
  user_id: Str,
  make_edit: fn(edit State),
  was_closed: Bool = false,
  entries: Int = 1,
) -> Bool {
  var before = State {}
  before.shortlists.insert("1", Private("hana", Shortlist { ..designer(), is_closed: was_closed }))
  before.history.insert(("1", "a"), entry_by("rita"))
  for number in 1..entries { before.history.insert(("1", "a{number}"), entry_by("rita")) }
  role: Role = if user_id == "amy" {
    :admin
  } else if user_id == "rita" {
    :recruiter
  } else {
    :manager
  }

  var after = copy before, tx = saved_state.fake_tx(user_id, Moment.epoch(), role.rank())
  make_edit(edit after)
  saved_state.run_rules(before, after, edit tx)
  tx.broken_rule is none
}

test "only staff can set someone else's name" {
  expect is_allowed("ann", current => current.names.put("ann", "Ann"))
  expect not is_allowed("bo", current => current.names.put("ann", "Ann"))
  expect is_allowed("rita", current => current.names.put("ann", "Ann"))
}

test "only recruiters change the calendar" {
  user_id = each("hana", "rita", "amy")
  expect is_allowed(user_id, current => current.calendars.put(our_calendar, monday_to_friday()))
    == (user_id != "hana")
}

fn may_save(
  user_id: Str,
  shortlist: Shortlist,
  id: Str = "1",
  manager_id: Str = "hana",
  was_closed: Bool = false,
) -> Bool {
  is_allowed(user_id, current => {
    current.shortlists.put(id, Private(manager_id, copy shortlist))
    current.history.insert((id, "b"), entry_by(user_id, id))
  }, was_closed: was_closed)
}

test "a hiring manager changes only their own shortlists, and can't start or hand over one" {
  expect not may_save("omar", Shortlist { ..designer(), title: "Writer" })
  expect not may_save(each("hana", "omar"), designer(), manager_id: "omar")
  expect not may_save("hana", designer(), id: "2")
  expect may_save("rita", designer(), id: each("1", "2"), manager_id: "omar")
}

test "every change to a shortlist goes in its history" {
  expect not is_allowed("rita", current => current.shortlists.put("1", Private("omar", designer())))
}

fn delete_shortlist(edit current: State) {
  current.shortlists.remove("1")
  current.history.remove(("1", "a"))
}

test "an entry names its author, and is fixed until its shortlist is deleted" {
  expect not is_allowed("rita", current => current.history.put(("1", "b"), entry_by("hana")))
  expect not is_allowed("hana", current => current.history.put(("1", "a"), entry_by("hana")))
  expect not is_allowed("rita", current => current.history.remove(("1", "a")))
  expect is_allowed("amy", delete_shortlist, was_closed: true)
}

test "only recruiters add to a long history" {
  (user_id, entries) = (each("hana", "rita"), each(1999, 2000))
  may_add = is_allowed(
    user_id,
    current => current.history.insert(("1", "b"), entry_by(user_id)),
    entries: entries,
  )
  expect may_add == (user_id == "rita" or entries == 1999)
}

test "only an admin deletes a shortlist, and only a closed one" {
  expect not is_allowed(each("hana", "rita"), delete_shortlist, was_closed: true)
  expect not is_allowed("amy", delete_shortlist)
}

test "only its hiring manager ranks a shortlist" {
  var ranked = designer()
  ranked.lineup.move("Ada", none)
  expect may_save("hana", ranked) and not may_save("rita", ranked)

  var longer = designer()
  longer.lineup.add("Dev", Profile { name: "Dev" })
  longer.lineup.remove("Ben")
  expect may_save(each("hana", "rita"), longer)
  longer.lineup.move("Dev", "Ada")
  expect not may_save("rita", longer)
}

test "only recruiters record dates, offers and answers" {
  var changed = designer()
  match each(0..3) {
    0 => changed.lineup.set_timing("Ben", timing(9, 9), march(1))
    1 => changed.lineup.offer("Ada", march(4), march(1))
    else => changed.lineup.log("Ben", :gone)
  }

  expect may_save("rita", changed) and not may_save("hana", changed)
}

test "only recruiters put another name on dates, an offer or an answer" {
  var changed = designer()
  changed.lineup.set_profile("Ada", Profile { name: "Ada", note: "Can start in May" })
  expect may_save("hana", changed)
  changed.lineup.set_profile("Ada", Profile { name: "Zed" })
  expect may_save(each("rita", "amy"), changed) and not may_save("hana", changed)
}

test "only recruiters edit, close or reopen a shortlist" {
  changed = each(
    Shortlist { ..designer(), title: "Writer" },
    Shortlist { ..designer(), lineup: three_in_line(openings: 2) },
    Shortlist { ..designer(), is_closed: true },
  )

  expect may_save("rita", changed) and not may_save("hana", changed)
}

test "a shortlist doesn't close with a live offer" {
  var offering = Shortlist { ..designer(), is_closed: true }
  offering.lineup.offer("Ada", march(4), march(1))
  expect not may_save("rita", offering)
}

test "a closed shortlist can be reopened, but not changed or handed over" {
  expect may_save("rita", designer(), was_closed: true)

  var changed = Shortlist { ..designer(), is_closed: each(true, false) }
  expect not may_save("rita", changed, manager_id: "omar", was_closed: true)
  expect not may_save("rita", Shortlist { ..changed, title: "Writer" }, was_closed: true)
  changed.lineup.remove("Ben")
  expect not may_save("rita", changed, was_closed: true)
}
