import server/scenarios { anonymous }
import ./main { play }
import ./people { invited }

with scenarios

test "a shortlist is listed for recruiters and its own hiring manager, and nobody else" {
  play(() => {
    ((rita, _), (raj, _)) = (invited("Rita", :recruiter), invited("Raj", :recruiter))
    ((hana, hana_id), (omar, _)) = (invited("Hana"), invited("Omar"))
    _ = rita.send(Server.shortlists.start(Job { title: "Designer", manager_id: hana_id }))
    for person in [rita, raj, hana] {
      expect person.send(Server.shortlists.list()).map(it => it.manager_name) == ["Hana"]
    }

    expect omar.send(Server.shortlists.list()).is_empty()
    expect anonymous().send(Server.shortlists.list()) fails e and e.kind is :signed_out
  })
}

test "only a recruiter starts a shortlist, and only for a manager who can sign in" {
  play(() => {
    ((rita, _), (hana, hana_id)) = (invited("Rita", :recruiter), invited("Hana"))
    expect hana.send(Server.shortlists.start(Job {
      title: "Designer",
      manager_id: hana_id,
    })) fails e and e.message == "Only a recruiter can start a shortlist."

    rita.send(Server.people.set_disabled(hana_id, true))
    for manager_id in [hana_id, "nobody"] {
      expect rita.send(Server.shortlists.start(Job { title: "Designer", manager_id })) fails e
        and e.message == "Choose a hiring manager who can sign in."
    }
  })
}
