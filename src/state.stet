// What the server saves, and the rules that it follows. Rows are held in memory, and each change is
// synced to a log on disk before the reply is sent.
part state_rules

import server/members
import server/private_rows { Private }
import server/saved_state
import server/store
import ../share/calendars { Calendar }
import ../share/lineup { Lineup }
import ./events { Event }
import ./roles { Role }

// A form shows the message that follows each `where`.
pub type UserName = Text
  where not it.is_blank() and it.char_count() <= 100, "Enter a name of up to 100 characters."

pub type JobTitle = Text
  where not it.is_blank() and it.char_count() <= 80, "Enter a job title of up to 80 characters."

pub data Shortlist { title: JobTitle, lineup: Lineup, is_closed: Bool = false }

pub data Entry { at: Moment, author_id: Text, event: Event }

// A history never shrinks, so past this size only recruiters can add to it.
pub const long_history = 2_000

pub type State {
  // By user id. Show these to others, and not email addresses.
  pub names: store.Table<Text, UserName> = store.Table(),

  // By id. A shortlist's owner is its hiring manager.
  pub shortlists: store.Table<Text, Private<Shortlist>> = store.Table(),

  // By shortlist and id. An entry's owner is its shortlist.
  pub history: store.Table<(Text, Text), Private<Entry>> = store.Table(),

  // This has just one row, under `our_calendar`. As a plain field, every change would copy it.
  pub calendars: store.Table<Int, Calendar> = store.Table(),
}

pub State is store.Tables

pub const our_calendar = 0

pub fn State.saved_calendar(self) -> Calendar? { @calendars.get(our_calendar) }

// What's saved under this id, for claims to speak of. No code that runs can call this.
pub spec fn State.saved(self, id: Str) -> Shortlist? {
  stored = try @shortlists.row(id)
  stored.read(private_rows.read_as(stored.owner))
}

// Whether the shortlists are as they were, apart from the lineup of this one.
pub spec fn State.differs_only_in_lineup(self, before: State, id: Str) -> Bool {
  @shortlists.differs_only_at(before.shortlists, id)
    and @shortlists.row(id)?.owner == before.shortlists.row(id)?.owner
    and before.saved(id) is some(was)
    and @saved(id) is some(now)
    and now == Shortlist { ..was, lineup: now.lineup }
}

pub const database = saved_state.Database<State>.new()

// Users sign in with an email address that they've shown is theirs. Their session is in a cookie.
pub const store_options: saved_state.Options = saved_state.Options {
  members: members.Options {
    token_transport: :cookie,
    names: :confirmed_emails,
    // So that an admin who leaves can be removed by another. Any admin can then demote or disable
    // the rest.
    top_role: Role.admin.rank(),
  },
}

pub State is saved_state.Stored {
  keeps_members = true
  keeps_jobs = true
  staff_role = Role.recruiter.rank()  // The lowest rank for an export that takes `Staff`.

  // This runs after every change, whichever mutation or job made it. If a rule is broken, nothing
  // is saved. Each rule's test is a function in state_rules.stet.
  fn rules(before: State, after: State, edit tx: saved_state.Tx) {
    // A new table won't compile until it's listed here. Give it a rule below.
    State { names: _, shortlists: _, history: _, calendars: _ } = after
    is_recruiter = tx.role >= Role.recruiter.rank()

    tx.guard_rule(
      "only staff can set someone else's name",
      is_recruiter or sets_only_own_name(before, after, tx.user_id),
    )

    kept_own_shortlists = tx.keeps_rule(
      "a hiring manager changes only their own shortlists, and can't start or hand over one",
      is_recruiter or edits_only_own_shortlists(before, after, tx.user_id),
    )
    proved require kept_own_shortlists

    kept_ranking = tx.keeps_rule(
      "only its hiring manager ranks a shortlist",
      ranks_only_own_shortlists(before, after, tx.user_id),
    )
    proved require kept_ranking

    kept_offers = tx.keeps_rule(
      "only recruiters record dates, offers and answers",
      is_recruiter or leaves_offers_alone(before, after, tx.user_id),
    )
    proved require kept_offers

    kept_names = tx.keeps_rule(
      "only recruiters put another name on dates, an offer or an answer",
      is_recruiter or leaves_names_alone(before, after, tx.user_id),
    )
    proved require kept_names

    kept_job = tx.keeps_rule(
      "only recruiters edit, close or reopen a shortlist",
      is_recruiter or leaves_job_alone(before, after, tx.user_id),
    )
    proved require kept_job

    kept_closing = tx.keeps_rule(
      "a shortlist closes with no live offer, and can then only be reopened, or deleted by an admin",
      respects_closing(before, after, is_admin: tx.role >= Role.admin.rank()),
    )
    proved require kept_closing

    kept_history = tx.keeps_rule(
      "every change to a shortlist goes in its history",
      records_each_change(before, after),
    )
    proved require kept_history

    kept_entries = tx.keeps_rule(
      "an entry names its author, and is fixed until its shortlist is deleted",
      keeps_entries_honest(before, after, tx.user_id),
    )
    proved require kept_entries

    kept_room = tx.keeps_rule(
      "only recruiters add to a long history",
      is_recruiter or leaves_long_histories_alone(before, after),
    )
    proved require kept_room

    kept_calendar = tx.keeps_rule(
      "only recruiters change the calendar",
      is_recruiter or leaves_calendar_alone(before, after),
    )
    proved require kept_calendar
  }
}
