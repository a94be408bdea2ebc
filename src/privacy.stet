// Proves that a hiring manager who asks for someone else's shortlist learns nothing about it, not
// even whether it exists. Nor do they from the calendar. Nothing calls this code.
import calls { CallError }
import error
import server/backend { Now, ServerZone, User }
import ../share/calendars { Calendar }
import ./calendar
import ./history
import ./other_jobs { Hint }
import ./roles { Role }
import ./shortlists
import ./state { Shortlist, State }

type Reply =
  | shortlist(shortlists.Shortlist)
  | entries(List<history.Entry>)
  | hints(List<Hint>)
  | saved_calendar(Calendar?)
  | preview(calendar.Preview)
  | refused(CallError)
  | failed(error.Error)

// Every query that takes a shortlist's id. Add a case for each new one.
pub type Query = shortlist | history(older_than: Text?) | other_jobs

fn reply_to(query: Query, user: User, db: State, id: Str) -> Reply {
  match query {
    :shortlist => Reply.shortlist(shortlists.one(user, db, id))
    :history(older_than) => Reply.entries(history.list(user, db, id, older_than))
    :other_jobs => Reply.hints(other_jobs.list(user, db, id))
  } catch refusal {
    match refusal {
      CallError(reason) => :refused(reason)
      error.Error(reason) => :failed(reason)
    }
  }
}

// The two States may differ in any way, so long as the user doesn't manage this shortlist in
// either.
pub fn stranger_learns_nothing(
  query: Query,
  user: User,
  one: State,
  other: State,
  id: Str,
) -> ProofOnly<Bool> fails nothing {
  claim result

  if user.role >= Role.recruiter.rank() { return proof_only(true) }
  if one.shortlists.get(id)?.owner == user.id or other.shortlists.get(id)?.owner == user.id {
    return proof_only(true)
  }

  (first, second) = (reply_to(query, user, one, id), reply_to(query, user, other, id))
  proof_only(identical(first, second))
}

pub type CalendarQuery = saved | preview(proposed: Calendar)

fn calendar_reply(
  query: CalendarQuery,
  user: User,
  db: State,
  now: Now,
  zone: ServerZone,
) -> Reply {
  match query {
    :saved => Reply.saved_calendar(calendar.saved(user, db))
    :preview(proposed) => Reply.preview(calendar.preview(user, db, now, zone, proposed))
  } catch refusal {
    match refusal {
      CallError(reason) => :refused(reason)
      error.Error(reason) => :failed(reason)
    }
  }
}

// The two States may differ in any way, so long as they have the same calendar.
pub fn calendar_tells_a_manager_nothing(
  query: CalendarQuery,
  user: User,
  one: State,
  other: State,
  now: Now,
  zone: ServerZone,
) -> ProofOnly<Bool> fails nothing {
  claim result

  if user.role >= Role.recruiter.rank() { return proof_only(true) }
  if one.saved_calendar() != other.saved_calendar() { return proof_only(true) }

  first = calendar_reply(query, user, one, now, zone)
  second = calendar_reply(query, user, other, now, zone)
  proof_only(identical(first, second))
}
