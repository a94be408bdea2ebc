import server/scenarios { anonymous }
import ./account { signed_in }
import ./main { play }
import ./people { invited }
import ./team { new_team }

with scenarios

test "a shortlist is listed for recruiters and its own hiring manager, and nobody else" {
  play(() => {
    ((rita, _), (raj, _)) = (invited("Rita", :recruiter), invited("Raj", :recruiter))
    ((hana, hana_id), (omar, _)) = (invited("Hana"), invited("Omar"))
    _ = rita.send(Server.shortlists.start(Job { title: "Designer", manager_id: hana_id }))
    for person in [rita, raj, hana] {
      expect person.send(Server.shortlists.list()).map(it => it.manager_name) == ["Hana"]
    }

    expect omar.send(Server.shortlists.list()).is_empty()
    expect anonymous().send(Server.shortlists.list()) fails e and e.kind is :signed_out
  })
}

test "only a recruiter starts a shortlist, and only for a manager who can sign in" {
  play(() => {
    ((rita, _), (hana, hana_id)) = (invited("Rita", :recruiter), invited("Hana"))
    expect hana.send(Server.shortlists.start(Job {
      title: "Designer",
      manager_id: hana_id,
    })) fails e and e.message == "Only a recruiter can start a shortlist."

    rita.send(Server.people.set_disabled(hana_id, true))
    for manager_id in [hana_id, "nobody"] {
      expect rita.send(Server.shortlists.start(Job { title: "Designer", manager_id })) fails e
        and e.message == "Choose a hiring manager who can sign in."
    }
  })
}

test "a shortlist and its history go with it when it's handed over" {
  play(() => {
    (team, (omar, omar_id)) = (new_team(), invited("Omar"))
    expect omar.send(Server.shortlists.one(team.id)) fails e and e.kind is :not_found

    job = team.shortlist().job
    handover = Edit.of(job, Job { ..job, manager_id: omar_id })
    _ = team.rita.send(Server.shortlists.edit_job(team.id, handover))
    expect omar.send(Server.history.list(team.id)).map(it => it.author) == ["Rita", "Rita"]
    expect team.hana.send(Server.shortlists.one(team.id)) fails e and e.kind is :not_found
    expect team.hana.send(Server.history.list(team.id)) fails e and e.kind is :not_found
  })
}

test "an edit from a screen that's behind doesn't undo someone else's" {
  play(() => {
    team = new_team()
    job = team.shortlist().job
    _ = team.rita.send(Server.shortlists.edit_job(team.id, Edit.of(job, Job {
      ..job,
      openings: 2,
    })))

    late = Server.shortlists.edit_job(team.id, Edit.of(job, Job { ..job, title: "Writer" }))
    expect team.raj.send(late) fails e and e.code == "changed_elsewhere"
  })
}

test "a closed shortlist is listed apart, and only an admin can then delete it" {
  play(() => {
    (team, admin) = (new_team(), signed_in("admin"))
    deleting = team.deleting()
    expect admin.send(deleting) fails e and e.message == "This shortlist is open."
    expect team.hana.send(team.closing()) fails e and e.kind is :forbidden

    team.rita.send(team.closing())
    expect team.hana.send(Server.shortlists.list()).is_empty()
    expect team.hana.send(Server.shortlists.list(is_closed: true)).size == 1
    expect team.hana.send(Server.shortlists.reopen(team.id)) fails e and e.kind is :forbidden
    expect team.rita.send(deleting) fails e and e.message == "Only an admin can delete a shortlist."

    admin.send(deleting)
    expect team.rita.send(Server.shortlists.list(is_closed: true)).is_empty()
  })
}
