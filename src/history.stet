// Saving a change to a shortlist, and reading back who did what.
import server/backend { Tx, User }
import server/private_rows { Private }
import ./access { Opened }
import ./account
import ./events { Event }
import ./state { State }

// Saves the shortlist together with the entry that explains the change.
pub fn save(edit db: State, edit tx: Tx, opened: Opened, event: Event) {
  claim db.saved(opened.id) == opened.shortlist
  claim db.shortlists.row(opened.id)?.owner == opened.manager_id
  claim db.shortlists.differs_only_at((old db).shortlists, opened.id)

  // All that changes in the history is a new entry for this shortlist, in the caller's name.
  claim every key: (Text, Text) {
    db.history.row(key) == (old db).history.row(key)
      or (key.0 == opened.id
        and (old db).history.row(key) is none
        and db.history.row(key)?.read(private_rows.read_as(key.0)) is some(added)
        and added.author_id == tx.user_id
        and added.event == event)
  }

  db.shortlists.put(opened.id, Private(opened.manager_id, opened.shortlist))
  entry_id = tx.new_id()
  record(edit db, tx, opened.id, entry_id, event)
}

// Adds an entry to the history of the shortlist that has this id.
pub fn record(edit db: State, tx: Tx, id: Str, entry_id: Str, event: Event) {
  entry = state.Entry { at: tx.now, author_id: tx.user_id, event }
  db.history.insert((id, entry_id), Private(id, entry))
}

pub data Entry { key id: Text, at: Moment, author: Text, event: Event }

// Gives a page, newest first. For the next, pass the id of its last entry.
export query list(user: User, db: State, id: Text, older_than: Text? = none) -> List<Entry> {
  access.history(db, user, id, older_than).map(((entry_id, entry)) => Entry {
    id: entry_id,
    at: entry.at,
    author: account.name_of(db, entry.author_id),
    event: entry.event,
  })
}
