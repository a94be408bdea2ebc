import tasks
import server/scenarios { anonymous, kill, start, wait }
import ../share/calendars { holiday, long_named, monday_to_friday }
import ../share/lineup { march, offered_until, timing }
import ./account { signed_in }
import ./main { play }
import ./shortlists
import ./team { Team, new_team, team_with_an_offer, team_with_finalists }

test "today is the date in the server's zone, for the page and for offers alike" with scenarios {
  play(() => {
    team = new_team()

    // At 09:00 UTC on March 1, it's still February 28 in Hawaii.
    kill()
    start(["TZ=HST10"])
    expect team.rita.send(Server.calendar.today()) == march(0)
    team.add("Ada", hear_by: 0, days: 1)
    team.rita.send(team.offer("Ada", until: 0))
  })
}

// Newest first.
fn recorded(team: Team) -> List<Losses> {
  team.hana.send(Server.history.list(team.id)).filter_map(entry => {
    :calendar_changed(losses) = entry.event else return none
    losses
  })
}

test "only the open shortlists whose losses change get an entry, which names their own backups"
    with scenarios {
  play(() => {
    team = team_with_an_offer()
    (writer, nurse, closed) =
      (team.another("Writer"), team.another("Nurse"), team.another("Closed"))
    writer.add("Wim", hear_by: 1, days: 2)
    nurse.add("Nia", hear_by: 2, days: 2)
    closed.add("Cy", hear_by: 1, days: 2)
    team.rita.send(closed.closing())
    listed = team.rita.send(Server.shortlists.list())

    team.work_monday_to_friday([1])
    _ = signed_in("admin").send(team.setting(monday_to_friday()))
    kill()
    start([])
    expect team.calendar() == monday_to_friday()
    expect team.rita.send(Server.shortlists.list()) == listed
    expect recorded(team) == [Losses { newly_lost: ["Cleo"], no_longer_lost: [] }]
    expect recorded(writer) == [
      Losses { newly_lost: [], no_longer_lost: ["Wim"] },
      Losses { newly_lost: ["Wim"], no_longer_lost: [] },
    ]
    expect recorded(nurse).is_empty() and recorded(closed).is_empty()
  })
}

test "a calendar isn't saved if its list of losses, or the saved calendar, has changed since its preview"
    with scenarios {
  play(() => {
    team = team_with_an_offer()
    previewed = team.setting(monday_to_friday())
    match each(0..4) {
      0 => team.raj.send(team.answer("Cleo", :gone))
      1 => team.add("Dev", hear_by: 14, days: 1)
      2 => _ = team.raj.send(team.setting(Calendar { ..in_force(none), holidays: [holiday(30)] }))
      else => wait(168h)
    }

    before = team.rita.send(Server.calendar.saved())
    expect team.rita.send(previewed) fails e and e.code == "changed_elsewhere"
    expect team.rita.send(Server.calendar.saved()) == before and recorded(team).is_empty()
  })
}

test "a change that leaves the list as it was doesn't stop a calendar" with scenarios {
  play(() => {
    team = team_with_an_offer()
    previewed = team.setting(monday_to_friday())
    team.add("Dev", hear_by: 30, days: 1)
    expect team.rita.send(previewed) == monday_to_friday()
  })
}

test "an offer or a reply date that was planned without a new holiday is refused" with scenarios {
  play(() => {
    team = if each(false, true) { team_with_an_offer() } else { team_with_finalists() }
    team.work_monday_to_friday()
    (planned, before) = (team.offer("Ada", until: 4), team.shortlist())
    team.work_monday_to_friday([30])
    expect team.raj.send(planned) fails e and e.message.contains("the calendar")
    expect team.shortlist() == before
  })
}

test "of two recruiters who save a calendar at once, just one succeeds" with scenarios {
  play(() => {
    team = team_with_an_offer()
    recruiters = [copy team.rita, copy team.raj]
    sent = [29, 30].map(day => team.setting(monday_to_friday([day])))
    simulate(only: [], () => {
      is_saved = tasks.map_index(2, i => recruiters[i].post_call(sent[i]).status() == 200)
      expect is_saved[0] != is_saved[1] and recorded(team).size == 1
      expect team.calendar() == monday_to_friday([if is_saved[0] { 29 } else { 30 }])
    })
  })
}

test "if an offer and a calendar would only lose someone together, just one is saved"
    with scenarios {
  play(() => {
    team = team_with_finalists()
    _ = team.rita.send(team.dating("Ada", timing(3, 2)))
    (offering, setting) = (team.offer("Ada", until: 5), team.setting(monday_to_friday()))
    simulate(only: [], () => {
      replies = tasks.map_index(2, i => if i == 0 {
        team.rita.post_call(offering)
      } else {
        team.raj.post_call(setting)
      })

      expect replies.count(reply => reply.status() == 200) == 1
      expect (team.finalist("Ada").stage == offered_until(5))
        != (team.calendar() == monday_to_friday())
    })
  })
}

test "the server refuses a bad holiday, but one that has since passed stops nothing"
    with scenarios {
  play(() => {
    team = new_team()
    team.work_monday_to_friday([1, 8])
    wait(48h)
    for (day, reason) in [(2, "already passed"), (734, "730 days"), (8, "already listed")] {
      proposed = monday_to_friday([1, 8, day])
      seen = Seen.of(Preview { replaced: team.calendar(), proposed, effects: [] })
      change = Edit.of(team.calendar(), proposed)
      expect team.rita.send(Server.calendar.save(seen, change)) fails e
        and e.message.contains(reason)
    }

    team.work_monday_to_friday([1, 733, 3])
    expect team.calendar() == monday_to_friday([1, 3, 733])
  })
}

test "the server refuses a new holiday whose name has 81 characters" with scenarios {
  play(() => {
    team = new_team()
    proposed = Calendar { ..monday_to_friday(), holidays: [long_named(8, 81)] }
    seen = Seen.of(Preview { replaced: none, proposed, effects: [] })
    expect team.rita.send(Server.calendar.save(seen, Edit.of(team.calendar(), proposed))) fails e
      and e.message.contains("80 characters")
  })
}

test "a hiring manager can read the calendar, but can't save it or ask whom it would lose"
    with scenarios {
  play(() => {
    team = team_with_an_offer()
    team.work_monday_to_friday()
    expect team.hana.send(Server.calendar.saved()) == monday_to_friday()
    expect team.hana.send(team.setting(in_force(none))) fails e and e.kind is :forbidden
    expect team.hana.send(Server.calendar.preview(in_force(none))) fails e and e.kind is :forbidden
    expect anonymous().send(Server.calendar.saved()) fails e and e.kind is :signed_out
  })
}
