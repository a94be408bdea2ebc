// Who may do what. Queries and mutations get their rows from these functions, and don't test the
// user themselves.
import calls
import server/backend { User }
import server/private_rows { Private }
import ./roles { Role }
import ./state { Entry, Shortlist, State, long_history }

// What someone may want to do with a shortlist that they can see.
pub type Action =
  | see
  | edit_finalists
  | rename_anyone
  | rank
  | record_dates
  | log_offers
  | edit_job
  | close
  | reopen
  | delete

// The first row that matches wins. `is_manager` is for this shortlist's own hiring manager.
table role_refusal(action: Action, role: Role, is_manager: Bool) -> Str? {
  :see or :edit_finalists | _                    | _     => none
  :rank                   | _                    | true  => none
  :rank                   | _                    | false => "Only this shortlist's hiring manager can rank its finalists."
  :delete                 | :admin               | _     => none
  :delete                 | _                    | _     => "Only an admin can delete a shortlist."
  _                       | :recruiter or :admin | _     => none
  :rename_anyone          | _                    | _     => "Only a recruiter can rename a finalist who has dates, or who isn't in line."
  :record_dates           | _                    | _     => "Only a recruiter can record a finalist's dates."
  :log_offers             | _                    | _     => "Only a recruiter can log offers and answers."
  _                       | _                    | _     => "Only a recruiter can edit, close or reopen a shortlist."
}

table closure_refusal(action: Action, is_closed: Bool) -> Str? {
  :see               | _     => none
  :reopen or :delete | true  => none
  :reopen or :delete | false => "This shortlist is open."
  _                  | true  => "This shortlist has been closed. A recruiter can reopen it."
  _                  | false => none
}

// A shortlist that the caller has been allowed to have.
pub data Opened { id: Text, manager_id: Text, shortlist: Shortlist }

fn refusal(user: User, opened: Opened, action: Action) -> Str? {
  role_refusal(action, roles.with_rank(user.role), is_manager: opened.manager_id == user.id)
    else closure_refusal(action, opened.shortlist.is_closed)
}

pub fn check(user: User, opened: Opened, action: Action) {
  if refusal(user, opened, action) is some(reason) { fail calls.forbidden(reason) }
}

// The page is sent this, so that it offers only what the server would allow.
pub fn allowed(user: User, opened: Opened) -> List<Action> {
  Action.all.filter(action => refusal(user, opened, action) is none)
}

fn is_recruiter(user: User) -> Bool { user.role >= Role.recruiter.rank() }

pub fn check_may_start(user: User) {
  if not is_recruiter(user) {
    fail calls.forbidden("Only a recruiter can start a shortlist.")
  }
}

// This covers asking whom a change would lose, too.
pub fn check_may_change_calendar(user: User) {
  if not is_recruiter(user) {
    fail calls.forbidden("Only a recruiter can change the working days.")
  }
}

// Returns none if the user may not see this shortlist.
pub fn visible(user: User, stored: Private<Shortlist>) -> Shortlist? {
  claim (result is not none) == (user.role >= Role.recruiter.rank() or stored.owner == user.id)

  if not is_recruiter(user) and stored.owner != user.id { return none }
  stored.read(private_rows.read_as(stored.owner))
}

pub fn all_visible(db: State, user: User) -> List<Opened> {
  db.shortlists.all().to_list().filter_map(((id, stored)) => {
    Opened { id, manager_id: stored.owner, shortlist: try visible(user, stored) }
  })
}

// A stranger gets the same answer whether or not the shortlist exists.
const not_there = "That shortlist doesn't exist, or you aren't its hiring manager."

// Returns the shortlist if `user` may do `action` to it. Otherwise the page shows why they may not.
pub fn shortlist(db: State, user: User, id: Str, action: Action) -> Opened {
  claim if succeeds {
    result.id == id
      and db.saved(id) == result.shortlist
      and db.shortlists.row(id)?.owner == result.manager_id
  }

  stored = db.shortlists.get(id) else fail calls.not_found(not_there)
  contents = visible(user, stored) else fail calls.not_found(not_there)
  opened = Opened { id, manager_id: stored.owner, shortlist: contents }
  check(user, opened, action)
  if action is not :see { check_room(db, user, id) }
  opened
}

// This keeps one account from filling the server. `allowed` leaves it out, so that a manager is
// told why, and doesn't just find their buttons gone.
fn check_room(db: State, user: User, id: Str) {
  if is_recruiter(user) or db.history.count_under(id) < long_history { return }
  fail calls.forbidden(
    "After {long_history.with_commas()} changes, only a recruiter can change a shortlist. Ask for a new one."
  )
}

const entries_per_page = 100

// Returns a page of a shortlist's entries with their ids, newest first. `older_than` is the last id
// on the page before.
pub fn history(db: State, user: User, id: Str, older_than: Text?) -> List<(Text, Entry)> {
  claim if succeeds {
    user.role >= Role.recruiter.rank() or db.shortlists.row(id)?.owner == user.id
  }

  claim if succeeds {
    every (entry_id, entry) in result {
      db.history.row((id, entry_id))?.read(private_rows.read_as(id)) == entry
    }
  }

  // However long a history grows, a call reads no more than a page of it.
  claim if succeeds { result.size <= 100 }

  reader = private_rows.read_as(shortlist(db, user, id, :see).id)
  db.history.all()
    .under(id)
    .before(older_than.map(entry_id => (Text(id), entry_id)))
    .reversed()
    .limit(entries_per_page)
    .to_list()
    .map(((key, stored)) => {
      (key.1, copy (stored.read(reader) else panic("an entry's owner is its shortlist")))
    })
}
