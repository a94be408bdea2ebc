// Reading shortlists, and starting, editing, closing and deleting them.
import calls { Edit, Seen }
import server/backend { Tx, User }
import ../share/lineup { Lineup, Openings }
import ./access { Action, Opened }
import ./account
import ./events { JobSummary }
import ./history
import ./roles { Role }
import ./state { JobTitle, State }

// What a recruiter fills in about the job.
pub data Job { title: JobTitle, openings: Openings = 1, manager_id: Text }

// A shortlist as the page gets it.
pub data Shortlist {
  key id: Text,
  job: Job,
  manager_name: Text,
  lineup: Lineup,
  is_closed: Bool,
  allowed: List<Action>,
}

fn job_of(opened: Opened) -> Job {
  Job {
    title: opened.shortlist.title,
    openings: opened.shortlist.lineup.openings,
    manager_id: opened.manager_id,
  }
}

fn shown(db: State, user: User, opened: Opened) -> Shortlist {
  Shortlist {
    id: opened.id,
    job: job_of(opened),
    manager_name: account.name_of(db, opened.manager_id),
    lineup: opened.shortlist.lineup,
    is_closed: opened.shortlist.is_closed,
    allowed: access.allowed(user, opened),
  }
}

export query list(user: User, db: State, is_closed: Bool = false) -> List<Shortlist> {
  // A hiring manager is sent only their own.
  claim if succeeds {
    every listed in result {
      db.saved(listed.id)?.lineup == listed.lineup
        and (user.role >= Role.recruiter.rank() or db.shortlists.row(listed.id)?.owner == user.id)
    }
  }

  access.all_visible(db, user)
    .filter(opened => opened.shortlist.is_closed == is_closed)
    .map(opened => shown(db, user, opened))
}

export query one(user: User, db: State, id: Text) -> Shortlist {
  shown(db, user, access.shortlist(db, user, id, :see))
}

// Returns the new shortlist's id.
export mutation start(user: User, edit db: State, edit tx: Tx, job: Job) -> Text {
  access.check_may_start(user)
  check_manager(tx, job.manager_id)
  shortlist = state.Shortlist { title: job.title, lineup: Lineup(job.openings) }
  opened = Opened { id: tx.new_id(), manager_id: job.manager_id, shortlist }
  if db.shortlists.has(opened.id) { panic("a new id is never in use") }
  history.save(edit db, edit tx, opened, :started(summary(db, job)))
  opened.id
}

export mutation edit_job(
  user: User,
  edit db: State,
  edit tx: Tx,
  id: Text,
  change: Edit<Job>,
) -> Job {
  // A lineup's own claims wouldn't stop it from being replaced by an empty one.
  claim if succeeds {
    db.saved(id)?.lineup.finalists == (old db).saved(id)?.lineup.finalists
  }

  var opened = access.shortlist(db, user, id, :edit_job)
  job = change.over(job_of(opened))
  if job == job_of(opened) { return job }
  if job.manager_id != opened.manager_id { check_manager(tx, job.manager_id) }

  opened.manager_id = job.manager_id
  opened.shortlist.title = job.title
  opened.shortlist.lineup.set_openings(job.openings)
  history.save(edit db, edit tx, opened, :job_edited(summary(db, job)))
  job
}

fn summary(db: State, job: Job) -> JobSummary {
  manager_name = account.name_of(db, job.manager_id)
  JobSummary { title: job.title, openings: job.openings, manager_name }
}

fn check_manager(tx: Tx, manager_id: Str) {
  if tx.members.get(manager_id)?.disabled != false {
    fail calls.invalid("Choose a hiring manager who can sign in.", field: "manager_id")
  }
}

// What someone goes by when they close or delete a shortlist.
pub data Contents { job: Job, lineup: Lineup }

fn contents_of(opened: Opened) -> Contents {
  Contents { job: job_of(opened), lineup: opened.shortlist.lineup }
}

export mutation close(user: User, edit db: State, edit tx: Tx, id: Text, seen: Seen<Contents>) {
  claim if succeeds { (old db).saved(id)?.lineup == seen.value.lineup }
  claim if succeeds { db.saved(id)?.lineup == (old db).saved(id)?.lineup }

  var opened = access.shortlist(db, user, id, :close)
  seen.check_unchanged(contents_of(opened))
  if opened.shortlist.lineup.finalists.first_where(it => it.stage is :offered(_)) is some(holder) {
    fail calls.invalid(
      "{holder.profile.name} has a live offer. Log their answer or withdraw it first."
    )
  }

  opened.shortlist.is_closed = true
  history.save(edit db, edit tx, opened, :closed)
}

export mutation reopen(user: User, edit db: State, edit tx: Tx, id: Text) {
  claim if succeeds { db.saved(id)?.lineup == (old db).saved(id)?.lineup }

  var opened = access.shortlist(db, user, id, :reopen)
  opened.shortlist.is_closed = false
  history.save(edit db, edit tx, opened, :reopened)
}

export mutation delete(user: User, edit db: State, id: Text, seen: Seen<Contents>) {
  claim if succeeds { (old db).saved(id)?.lineup == seen.value.lineup }

  // No query could show an entry that was left behind, but the finalists' names would stay saved.
  claim if succeeds {
    db.shortlists.row(id) is none and db.history.count_in(:under(id)) == 0
  }

  seen.check_unchanged(contents_of(access.shortlist(db, user, id, :delete)))
  db.shortlists.remove(id)
  _ = db.history.remove_range(:under(id))
}
