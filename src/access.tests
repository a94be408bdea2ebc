import calls { Edit, ExportCall, Seen }
import server/access_test { Customer }
import server/scenarios { TestClient, anonymous }
import server/two_worlds
import ../share/calendars { Calendar, in_force, monday_to_friday }
import ../share/lineup { Profile, timing }
import ./account { joined, signed_in }
import ./calendar { Preview }
import ./finalists
import ./main { play }
import ./other_jobs
import ./people { invited }
import ./shortlists { Job }
import ./team { Team, new_team, team_with_finalists }

// This fails if a user can see or change what's another's, or use what's only for staff. It finds
// each export by itself.
test "each route keeps users apart" with scenarios {
  set_time_limit(5m)
  access_test.run(play_with_a_calendar, set_up_users, [
    :shared("/_calls/account/join"),
    :shared("/_calls/calendar/saved"),
    :shared("/_calls/reset/*"),
  ])
}

// Both users' set-ups have to send the same requests, so neither can be the first to save one.
fn play_with_a_calendar(scene: fn()) {
  play(() => {
    _ = signed_in("admin").send(first_calendar())
    scene()
  })
}

fn first_calendar() -> ExportCall<Calendar> {
  proposed = monday_to_friday([29, 30])
  seen = Seen.of(Preview { replaced: none, proposed, effects: [] })
  Server.calendar.save(seen, Edit.of(in_force(none), proposed))
}

// The first test lets a `:shared` route send anything. This one plays a scene twice, changing only
// a secret, and fails if any route then sends an outsider something different.
test "only staff can tell what a member's email address is" with scenarios {
  set_time_limit(5m)
  two_worlds.run(play, worlds => {
    (admin, (bo, _)) = (signed_in("admin"), invited("bo"))
    _ = worlds.secretly_either(
      owner: admin,
      outsiders: [bo, anonymous()],
      () => admin.post_call(Server.people.invite("Ann", "ann@example.com", :manager)),
      () => admin.post_call(Server.people.invite("Ann", "amy@example.com", :manager)),
    )

    try_to_edit(bo, "none")
  })
}

test "another hiring manager can't tell who is on a shortlist" with scenarios {
  set_time_limit(5m)
  two_worlds.run(play, worlds => {
    (team, (omar, _)) = (new_team(), invited("Omar"))
    _ = worlds.secretly_either(
      owner: team.hana,
      outsiders: [omar, anonymous()],
      () => team.hana.post_call(Server.finalists.add(team.id, Profile { name: "Ada" }, none)),
      () => team.hana.post_call(Server.finalists.add(team.id, Profile { name: "Ben" }, none)),
    )

    try_to_edit(omar, team.id)
  })
}

test "another hiring manager can't tell whether their own finalist is on a shortlist"
    with scenarios {
  set_time_limit(5m)
  two_worlds.run(play, worlds => {
    (team, (omar, manager_id)) = (new_team(), invited("Omar"))
    id = team.rita.send(Server.shortlists.start(Job { title: "Writer", manager_id }))
    omar.send(Server.finalists.add(id, Profile { name: "Ada" }, none))
    _ = worlds.secretly_either(
      owner: team.hana,
      outsiders: [omar],
      () => team.hana.post_call(Server.finalists.add(team.id, Profile { name: "Ada" }, none)),
      () => team.hana.post_call(Server.finalists.add(team.id, Profile { name: "Ben" }, none)),
    )

    _ = omar.post_call(Server.other_jobs.list(id))
    try_to_edit(omar, team.id)
  })
}

test "another hiring manager can't tell whether a shortlist has been closed" with scenarios {
  set_time_limit(5m)
  two_worlds.run(play, worlds => {
    (team, (omar, _)) = (new_team(), invited("Omar"))
    _ = worlds.secretly(
      owner: team.rita,
      outsiders: [omar, anonymous()],
      () => team.rita.post_call(team.closing()),
    )

    try_to_edit(omar, team.id)
  })
}

test "a new calendar doesn't tell a hiring manager whether it cost anyone else a backup"
    with scenarios {
  set_time_limit(5m)
  two_worlds.run(play, worlds => {
    (team, (omar, manager_id)) = (new_team(), invited("Omar"))
    id = team.rita.send(Server.shortlists.start(Job { title: "Writer", manager_id }))
    Team { ..team, id }.add("Wim", hear_by: 1, days: 2)
    ada = Profile { name: "Ada" }
    _ = worlds.secretly_either(
      owner: team.rita,
      outsiders: [omar],
      () => team.rita.post_call(Server.finalists.add(team.id, ada, timing(1, 2))),
      () => team.rita.post_call(Server.finalists.add(team.id, ada, timing(9, 2))),
    )

    team.work_monday_to_friday([1])
    try_to_edit(omar, team.id)
  })
}

// two_worlds can't make up valid arguments for these by itself.
fn try_to_edit(outsider: TestClient, id: Str) {
  job = Job { title: "Designer", manager_id: "someone" }
  _ = outsider.post_call(Server.shortlists.edit_job(id, Edit.of(job, job)))
  _ = outsider.post_call(Server.finalists.add(id, Profile { name: "Ada" }, none))
  dates = Edit.of(none, some(timing(9, 3)))
  _ = outsider.post_call(Server.finalists.record_dates(id, "1", Seen.of(Text("Ada")), dates))
  _ = outsider.post_call(Server.calendar.preview(monday_to_friday()))
  _ = outsider.post_call(first_calendar())
}

// List what a lower role may use after `except`, so that a route that's added later is refused too.
const only_for_admins = """
  /_calls/shortlists/delete /_calls/people/* except /_calls/people/list /_calls/people/invite
  /_calls/people/withdraw /_calls/people/set_disabled
  """

// This is called for each of two users, on one server. If the test can't make an export work, it
// prints a line to add here, and a release waits for that.
fn set_up_users(name: Str) -> Customer {
  ((user, user_id), signed_out, admin) = (invited(name), joined("old-{name}"), signed_in("admin"))
  expect signed_out.post("/_calls/sign_out", "").status() == 204
  ((clerk, _), (leaver, leaver_id)) =
    (invited("clerk-{name}", :recruiter), invited("left-{name}", :recruiter))
  go_through_a_search(name, user_id, manager: user, recruiter: clerk)
  Customer {
    people: [user],
    staff: [copy admin, copy clerk],  // They may see every user's data.
    staff_only: [
      "/_calls/people/*",
      "/_calls/offers/*",
      "/_calls/calendar/preview",
      "/_calls/calendar/save",
      "/_calls/finalists/record_dates",
      "/_calls/shortlists/start",
      "/_calls/shortlists/edit_job",
      "/_calls/shortlists/close",
      "/_calls/shortlists/reopen",
      "/_calls/shortlists/delete",
    ],
    refused: [(signed_out, "/_calls/account/my_name"), (clerk, only_for_admins)],
    leavers: [(leaver, admin.new_call(Server.people.set_disabled(leaver_id, true)))],
  }
}

// Sends each mutation once, so that the test has a working request to try as the wrong person. It
// skips closing and deleting unless they come last.
fn go_through_a_search(name: Str, manager_id: Str, manager: TestClient, recruiter: TestClient) {
  (job, admin) = (Job { title: "Job for {name}", manager_id }, signed_in("admin"))
  id = recruiter.send(Server.shortlists.start(job))
  team = Team { rita: recruiter, raj: recruiter, hana: manager, id }
  spare = Team { ..team, id: recruiter.send(Server.shortlists.start(job)) }
  _ = recruiter.send(Server.shortlists.edit_job(id, Edit.of(job, Job { ..job, openings: 2 })))

  team.work_monday_to_friday([29, 30])
  for first_name in ["Ada", "Ben"] { team.add("{first_name} {name}", hear_by: 9, days: 3) }
  manager.send(Server.finalists.add(id, Profile { name: "Cleo {name}" }, none))
  team.another("Other job for {name}").add("Ben {name}", hear_by: 9, days: 3)
  ben = team.finalist("Ben {name}")
  noted = Edit.of(ben.profile, Profile { ..ben.profile, note: "Known to {name}" })
  _ = manager.send(Server.finalists.describe(id, ben.id, noted))
  manager.send(Server.finalists.move(id, ben.id, none))
  manager.send(Server.finalists.remove(id, Seen.of(team.finalist("Cleo {name}"))))

  _ = recruiter.send(team.dating("Ben {name}", timing(8, 2)))
  recruiter.send(team.offer("Ada {name}", until: 4))
  recruiter.send(team.answer("Ada {name}", :declined))
  recruiter.send(team.undoing("Ada {name}"))
  recruiter.send(team.answer("Ada {name}", :accepted))

  // The second of these changes nothing, so it works however often the test repeats it.
  for _ in 0..2 { recruiter.send(team.offer("Ben {name}", until: 4)) }

  recruiter.send(spare.closing())
  recruiter.send(Server.shortlists.reopen(spare.id))
  recruiter.send(spare.closing())
  admin.send(spare.deleting())
}

// The first test can't try every one of these as a stranger, since some work only once.
test "a manager is refused each of a recruiter's calls, and a stranger finds nothing"
    with scenarios {
  play(() => {
    (team, omar) = (team_with_finalists(), joined("omar"))
    job = team.shortlist().job
    editing = Server.shortlists.edit_job(team.id, Edit.of(job, Job { ..job, openings: 2 }))
    dating = team.dating("Ada", timing(9, 9))
    for (person, status) in [(copy team.hana, 403), (omar, 404), (anonymous(), 401)] {
      expect person.post_call(editing).status() == status
      expect person.post_call(dating).status() == status
      expect person.post_call(team.offer("Ada", until: 5)).status() == status
      expect person.post_call(team.answer("Ada", :gone)).status() == status
      expect person.post_call(team.undoing("Ada")).status() == status
      expect person.post_call(team.closing()).status() == status
      expect person.post_call(Server.shortlists.reopen(team.id)).status() == status
      expect person.post_call(team.deleting()).status() == status
    }
  })
}
