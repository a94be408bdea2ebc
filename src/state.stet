// What the server saves, and the rules that it follows. Rows are held in memory, and each change is
// synced to a log on disk before the reply is sent.
import server/members
import server/private_rows { Private }
import server/saved_state
import server/store
import ../share/calendars { Calendar }
import ../share/lineup { Lineup }
import ./changes
import ./events { Event }
import ./roles { Role }

// A form shows the message that follows each `where`.
pub type UserName = Text
  where not it.is_blank() and it.char_count() <= 100, "Enter a name of up to 100 characters."

pub type JobTitle = Text
  where not it.is_blank() and it.char_count() <= 80, "Enter a job title of up to 80 characters."

pub data Shortlist { title: JobTitle, lineup: Lineup, is_closed: Bool = false }

pub data Entry { at: Moment, author_id: Text, event: Event }

// A history never shrinks, so past this size only recruiters can add to it.
pub const long_history = 2_000

pub type State {
  // By user id. Show these to others, and not email addresses.
  pub names: store.Table<Text, UserName> = store.Table(),

  // By id. A shortlist's owner is its hiring manager.
  pub shortlists: store.Table<Text, Private<Shortlist>> = store.Table(),

  // By shortlist and id. An entry's owner is its shortlist.
  pub history: store.Table<(Text, Text), Private<Entry>> = store.Table(),

  // This has just one row, under `our_calendar`. As a plain field, every change would copy it.
  pub calendars: store.Table<Int, Calendar> = store.Table(),
}

pub State is store.Tables

pub const our_calendar = 0

pub fn State.saved_calendar(self) -> Calendar? { @calendars.get(our_calendar) }

// What's saved under this id, for claims to speak of. No code that runs can call this.
pub spec fn State.saved(self, id: Str) -> Shortlist? {
  stored = try @shortlists.row(id)
  stored.read(private_rows.read_as(stored.owner))
}

// Whether the shortlists are as they were, apart from the lineup of this one.
pub spec fn State.differs_only_in_lineup(self, before: State, id: Str) -> Bool {
  @shortlists.differs_only_at(before.shortlists, id)
    and @shortlists.row(id)?.owner == before.shortlists.row(id)?.owner
    and before.saved(id) is some(was)
    and @saved(id) is some(now)
    and now == Shortlist { ..was, lineup: now.lineup }
}

pub const database = saved_state.Database<State>.new()

// Users sign in with an email address that they've shown is theirs. Their session is in a cookie.
pub const store_options: saved_state.Options = saved_state.Options {
  members: members.Options {
    token_transport: :cookie,
    names: :confirmed_emails,
    // So that an admin who leaves can be removed by another. Any admin can then demote or disable
    // the rest.
    top_role: Role.admin.rank(),
  },
}

pub State is saved_state.Stored {
  keeps_members = true
  keeps_jobs = true
  staff_role = Role.recruiter.rank()  // The lowest rank for an export that takes `Staff`.

  // This runs after every change, whichever mutation, job or sign-up made it. If a rule is broken,
  // nothing is saved.
  fn rules(before: State, after: State, edit tx: saved_state.Tx) {
    // A new table won't compile until it's listed here. Give it a rule, or write `name: _`.
    State { names, shortlists, history, calendars } = after
    is_recruiter = tx.role >= Role.recruiter.rank()

    only_own_name = names.all_changes(before.names, (member_id, _, _) => member_id == tx.user_id)
    tx.guard_rule("only staff can set someone else's name", only_own_name or is_recruiter)

    stays_with_caller = shortlists.all_changes(before.shortlists, (_, old_row, new_row) => {
      old_row?.owner == tx.user_id and new_row?.owner == tx.user_id
    })

    kept_own_shortlists = tx.keeps_rule(
      "a hiring manager changes only their own shortlists, and can't start or hand over one",
      stays_with_caller or is_recruiter,
    )
    proved require kept_own_shortlists

    is_managers_ranking = shortlists.all_changes(before.shortlists, (_, old_row, new_row) => {
      (some(was), some(now)) = (old_row, new_row) else return true
      was.owner == tx.user_id
        or (was.read(private_rows.read_as(was.owner)) is some(earlier)
          and now.read(private_rows.read_as(now.owner)) is some(later)
          and changes.keeps_ranking(earlier.lineup, later.lineup))
    })

    kept_ranking = tx.keeps_rule("only its hiring manager ranks a shortlist", is_managers_ranking)
    proved require kept_ranking

    leaves_offers_alone = shortlists.all_changes(before.shortlists, (_, old_row, new_row) => {
      reader = private_rows.read_as(tx.user_id)
      old_row?.read(reader) is some(earlier)
        and new_row?.read(reader) is some(later)
        and changes.keeps_dates_and_offers(earlier.lineup, later.lineup)
    })

    kept_offers = tx.keeps_rule(
      "only recruiters record dates, offers and answers",
      leaves_offers_alone or is_recruiter,
    )
    proved require kept_offers

    leaves_names_alone = shortlists.all_changes(before.shortlists, (_, old_row, new_row) => {
      reader = private_rows.read_as(tx.user_id)
      old_row?.read(reader) is some(earlier)
        and new_row?.read(reader) is some(later)
        and changes.keeps_recorded_names(earlier.lineup, later.lineup)
    })

    kept_names = tx.keeps_rule(
      "only recruiters put another name on dates, an offer or an answer",
      leaves_names_alone or is_recruiter,
    )
    proved require kept_names

    leaves_job_alone = shortlists.all_changes(before.shortlists, (_, old_row, new_row) => {
      reader = private_rows.read_as(tx.user_id)
      old_row?.read(reader) is some(earlier)
        and new_row?.read(reader) is some(later)
        and later.title == earlier.title
        and later.lineup.openings == earlier.lineup.openings
        and later.is_closed == earlier.is_closed
    })

    kept_job = tx.keeps_rule(
      "only recruiters edit, close or reopen a shortlist",
      leaves_job_alone or is_recruiter,
    )
    proved require kept_job

    respects_closing = shortlists.all_changes(before.shortlists, (_, old_row, new_row) => {
      was = old_row else return true
      earlier = was.read(private_rows.read_as(was.owner)) else return false
      now = new_row else return earlier.is_closed and tx.role >= Role.admin.rank()
      later = now.read(private_rows.read_as(now.owner)) else return false
      if earlier.is_closed {
        now.owner == was.owner and later.title == earlier.title and later.lineup == earlier.lineup
      } else {
        not later.is_closed or later.lineup.finalists.all(it => it.stage is not :offered(_))
      }
    })

    kept_closing = tx.keeps_rule(
      "a shortlist closes with no live offer, and can then only be reopened, or deleted by an admin",
      respects_closing,
    )
    proved require kept_closing

    is_recorded = shortlists.all_changes(before.shortlists, (id, _, new_row) => {
      new_row is none or history.count_under(id) > before.history.count_under(id)
    })

    kept_history = tx.keeps_rule("every change to a shortlist goes in its history", is_recorded)
    proved require kept_history

    is_honest = history.all_changes(before.history, (key, old_row, new_row) => {
      added = new_row else return not shortlists.has(key.0)
      old_row is none and added.read(private_rows.read_as(key.0))?.author_id == tx.user_id
    })

    kept_entries = tx.keeps_rule(
      "an entry names its author, and is fixed until its shortlist is deleted",
      is_honest,
    )
    proved require kept_entries

    has_room = history.all_changes(before.history, (key, _, _) => {
      before.history.count_under(key.0) < long_history
    })

    kept_room = tx.keeps_rule("only recruiters add to a long history", has_room or is_recruiter)
    proved require kept_room

    leaves_calendar_alone = calendars.all_changes(before.calendars, (_, _, _) => false)
    kept_calendar =
      tx.keeps_rule("only recruiters change the calendar", leaves_calendar_alone or is_recruiter)
    proved require kept_calendar
  }
}
