// Saving a change to a shortlist, and reading back who did what.
import server/backend { Tx, User }
import server/private_rows { Private }
import ./access { Opened }
import ./account
import ./events { Event }
import ./state { State }

// Saves the shortlist together with the entry that explains the change.
pub fn save(edit db: State, edit tx: Tx, opened: Opened, event: Event) {
  claim db.saved(opened.id) == opened.shortlist
  claim db.shortlists.row(opened.id)?.owner == opened.manager_id
  claim db.shortlists.differs_only_at((old db).shortlists, opened.id)
  claim db.history.count_in(:under(opened.id)) > (old db).history.count_in(:under(opened.id))

  // All that changes in the history is a new entry for this shortlist, in the caller's name.
  claim every key: (Text, Text) {
    db.history.row(key) == (old db).history.row(key)
      or (key.0 == opened.id
        and (old db).history.row(key) is none
        and db.history.row(key)?.read(private_rows.read_as(key.0)) is some(added)
        and added.author_id == tx.user_id
        and added.event == event)
  }

  db.shortlists.put(opened.id, Private(opened.manager_id, opened.shortlist))
  entry = state.Entry { at: tx.now, author_id: tx.user_id, event }
  db.history.insert((opened.id, tx.new_id()), Private(opened.id, entry))
}

pub spec fn has_entry(db: State, key: (Text, Text), author_id: Str, event: Event) -> Bool {
  db.history.row(key)?.read(private_rows.read_as(key.0)) is some(entry)
    and entry.author_id == author_id
    and entry.event == event
}

// Records a change that bears on several shortlists, but edits none. Each event comes with the id
// of the shortlist whose history gets it.
pub fn record_each(edit db: State, edit tx: Tx, events: [(Text, Event)]) {
  claim any entry_id: Text {
    every (id, event) in events { has_entry(db, (id, entry_id), tx.user_id, event) }
  }

  claim every key: (Text, Text) {
    db.history.row(key) == (old db).history.row(key)
      or ((old db).history.row(key) is none
        and any (id, event) in events { id == key.0 and has_entry(db, key, tx.user_id, event) })
  }

  // Ids count upward, so if each entry had its own, the gaps would tell a hiring manager how many
  // other shortlists got one.
  shared_id = tx.new_id()
  for done, (shortlist_id, happened) in events {
    invariant every (id, event) in events[..done] {
      has_entry(db, (id, shared_id), tx.user_id, event)
    }

    invariant every key: (Text, Text) {
      db.history.row(key) == (old db).history.row(key)
        or ((old db).history.row(key) is none
          and key.1 == shared_id
          and any (id, _) in events { id == key.0 })
    }

    entry = state.Entry { at: tx.now, author_id: tx.user_id, event: happened }
    db.history.insert((shortlist_id, shared_id), Private(shortlist_id, entry))
  }
}

pub data Entry { key id: Text, at: Moment, author: Text, event: Event }

// Gives a page, newest first. For the next, pass the id of its last entry.
export query list(user: User, db: State, id: Text, older_than: Text? = none) -> List<Entry> {
  access.history(db, user, id, older_than).map(((entry_id, entry)) => Entry {
    id: entry_id,
    at: entry.at,
    author: account.name_of(db, entry.author_id),
    event: entry.event,
  })
}
