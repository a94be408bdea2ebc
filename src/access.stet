// Who may do what. Queries and mutations get their rows from these functions, and don't test the
// user themselves.
import calls
import server/backend { User }
import server/private_rows { Private }
import ./roles { Role }
import ./state { Shortlist, State }

fn is_recruiter(user: User) -> Bool { user.role >= Role.recruiter.rank() }

pub fn check_may_start(user: User) {
  if not is_recruiter(user) {
    fail calls.forbidden("Only a recruiter can start a shortlist.")
  }
}

// Returns none if the user may not see this shortlist.
pub fn visible(user: User, stored: Private<Shortlist>) -> Shortlist? {
  claim (result is not none) == (user.role >= Role.recruiter.rank() or stored.owner == user.id)

  if not is_recruiter(user) and stored.owner != user.id { return none }
  stored.read(private_rows.read_as(stored.owner))
}

// A shortlist that the caller has been allowed to have.
pub data Opened { id: Text, manager_id: Text, shortlist: Shortlist }

pub fn all_visible(db: State, user: User) -> List<Opened> {
  db.shortlists.all().to_list().filter_map(((id, stored)) => {
    Opened { id, manager_id: stored.owner, shortlist: try visible(user, stored) }
  })
}
