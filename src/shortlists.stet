// Starting shortlists, and reading them.
import calls
import server/backend { Tx, User }
import server/private_rows { Private }
import ../share/lineup { Lineup, Openings }
import ./access { Opened }
import ./account
import ./state { JobTitle, State }

// What a recruiter fills in about the job.
pub data Job { title: JobTitle, openings: Openings = 1, manager_id: Text }

// A shortlist as the page gets it.
pub data Shortlist { key id: Text, job: Job, manager_name: Text, lineup: Lineup, is_closed: Bool }

fn job_of(opened: Opened) -> Job {
  Job {
    title: opened.shortlist.title,
    openings: opened.shortlist.lineup.openings,
    manager_id: opened.manager_id,
  }
}

fn shown(db: State, opened: Opened) -> Shortlist {
  Shortlist {
    id: opened.id,
    job: job_of(opened),
    manager_name: account.name_of(db, opened.manager_id),
    lineup: opened.shortlist.lineup,
    is_closed: opened.shortlist.is_closed,
  }
}

export query list(user: User, db: State) -> List<Shortlist> {
  access.all_visible(db, user).map(opened => shown(db, opened))
}

// Returns the new shortlist's id.
export mutation start(user: User, edit db: State, edit tx: Tx, job: Job) -> Text {
  access.check_may_start(user)
  check_manager(tx, job.manager_id)
  id = tx.new_id()
  shortlist = state.Shortlist { title: job.title, lineup: Lineup(job.openings) }
  db.shortlists.insert(id, Private(job.manager_id, shortlist))
  id
}

fn check_manager(tx: Tx, manager_id: Str) {
  if tx.members.get(manager_id)?.disabled != false {
    fail calls.invalid("Choose a hiring manager who can sign in.", field: "manager_id")
  }
}
