// The people and the shortlist that most scenes start from.
import server/scenarios { TestClient }
import ./people { invited }
import ./shortlists { Job, Shortlist }

// Rita and Raj are recruiters. Hana is the hiring manager of the shortlist that has this id.
pub data Team { rita: TestClient, raj: TestClient, hana: TestClient, id: Text }

pub fn new_team(openings: Int = 1) -> Team {
  ((rita, _), (raj, _)) = (invited("Rita", :recruiter), invited("Raj", :recruiter))
  (hana, manager_id) = invited("Hana")
  id = rita.send(Server.shortlists.start(Job { title: "Designer", openings, manager_id }))
  Team { rita, raj, hana, id }
}

pub fn Team.shortlist(self) -> Shortlist { @rita.send(Server.shortlists.one(@id)) }
