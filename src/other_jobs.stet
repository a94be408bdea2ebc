// Which of our other jobs a shortlist's finalists are up for. People are matched by name, so it's
// only a hint, and nothing else goes by it.
import time { Date }
import extra/text_order
import server/backend { User }
import ../share/lineup { Finalist, Stage, as_read }
import ./access { Opened }
import ./roles { Role }
import ./state { Shortlist, State }

pub type Progress = accepted | offered(reply_by: Date) | in_line

// A hint under this finalist's name, about the shortlist that has this id and title.
pub data Hint { finalist_id: Text, shortlist_id: Text, title: Text, progress: Progress }

// Whether the hint is for someone who is in line or has a live offer on an open shortlist, and is
// true of their name on the other.
spec fn is_true(hint: Hint, here: Shortlist, there: Shortlist) -> Bool {
  not here.is_closed and any person in here.lineup.finalists {
    person.id == hint.finalist_id
      and person.stage is :waiting | :offered(_)
      and is_true_of_name(hint, as_read(person.profile.name), there)
  }
}

spec fn is_true_of_name(hint: Hint, name: Str, there: Shortlist) -> Bool {
  hint.title == there.title and any namesake in there.lineup.finalists {
    as_read(namesake.profile.name) == name
      and describes(hint.progress, namesake.stage, there.is_closed)
  }
}

spec fn describes(progress: Progress, stage: Stage, is_closed: Bool) -> Bool {
  match progress {
    :accepted => stage is :accepted
    :offered(reply_by) => stage is :offered(offer) and offer.reply_by == reply_by
    :in_line => stage is :waiting and not is_closed
  }
}

// Gives the hints for all of a shortlist's finalists, in the order that they're shown. A hiring
// manager is told only of their own shortlists. Otherwise they could add any name, and learn
// whether that person is a finalist elsewhere.
export query list(user: User, db: State, id: Text) -> List<Hint> {
  // Each hint is true of the other shortlist that it names, and a closed shortlist has none.
  claim if succeeds {
    every hint in result {
      hint.shortlist_id != id
        and db.saved(id) is some(here)
        and db.saved(hint.shortlist_id) is some(there)
        and is_true(hint, here, there)
    }
  }

  // Nobody is told of a shortlist that they couldn't open.
  claim if succeeds {
    every hint in result {
      user.role >= Role.recruiter.rank() or db.shortlists.row(hint.shortlist_id)?.owner == user.id
    }
  }

  hints_for(access.shortlist(db, user, id, :see), access.all_visible(db, user))
}

spec fn has_acceptance(hints: [Hint], finalist_id: Str, shortlist_id: Str) -> Bool {
  any hint in hints {
    hint.finalist_id == finalist_id
      and hint.shortlist_id == shortlist_id
      and hint.progress is :accepted
  }
}

spec fn has_hired(there: Shortlist, name: Str) -> Bool {
  any namesake in there.lineup.finalists {
    namesake.stage is :accepted and as_read(namesake.profile.name) == name
  }
}

fn hints_for(here: Opened, shortlists: [Opened]) -> List<Hint> {
  claim every hint in result {
    any other in shortlists {
      hint.shortlist_id == other.id
        and other.id != here.id
        and is_true(hint, here.shortlist, other.shortlist)
    }
  }

  // Nobody is counted on with no word that they've accepted another of these jobs.
  claim every other in shortlists {
    every person in here.shortlist.lineup.finalists {
      if not here.shortlist.is_closed
          and other.id != here.id
          and person.stage is :waiting | :offered(_)
          and has_hired(other.shortlist, as_read(person.profile.name)) {
        has_acceptance(result, person.id, other.id)
      }
    }
  }

  if here.shortlist.is_closed { return [] }
  names = here.shortlist.lineup.finalists
    .filter(it => it.stage is :waiting | :offered(_))
    .map(it => (it.id, as_read(it.profile.name)))

  prove every (id, name) in names {
    any person in here.shortlist.lineup.finalists {
      person.id == id
        and person.stage is :waiting | :offered(_)
        and as_read(person.profile.name) == name
    }
  }

  prove every person in here.shortlist.lineup.finalists {
    if person.stage is :waiting | :offered(_) {
      any (id, name) in names { id == person.id and name == as_read(person.profile.name) }
    }
  }

  var hints = List<Hint>()
  for done, job in shortlists {
    invariant every other in shortlists[..done] {
      every (id, name) in names {
        if other.id != here.id and has_hired(other.shortlist, name) {
          has_acceptance(hints, id, other.id)
        }
      }
    }

    if job.id != here.id { hints.append(hints_about(job, names)) }
  }

  hints.sorted_by(hint => (position(hint.progress), text_order.sort_key(hint.title.trim())))
}

// `names` has each finalist's id, and their name as it's read.
fn hints_about(other: Opened, names: [(Text, Text)]) -> List<Hint> {
  claim every hint in result {
    hint.shortlist_id == other.id and any (id, name) in names {
      id == hint.finalist_id and is_true_of_name(hint, name, other.shortlist)
    }
  }

  claim every (id, name) in names {
    if has_hired(other.shortlist, name) { has_acceptance(result, id, other.id) }
  }

  there = other.shortlist.lineup.finalists.filter_map(finalist => {
    progress = try progress_at(finalist.stage, other.shortlist.is_closed)
    (as_read(finalist.profile.name), progress)
  })

  names.filter_map(((finalist_id, name)) => {
    progress = try furthest(there, name)
    Hint { finalist_id, shortlist_id: other.id, title: other.shortlist.title, progress }
  })
}

// Picks the one hint that a shortlist gives for this name. An old one may have two finalists whose
// names now read the same.
fn furthest(there: [(Text, Progress)], name: Str) -> Progress? {
  claim if result is some(progress) {
    any it in there { it.0 == name and it.1 == progress }
  }

  claim every it in there {
    if it.0 == name and it.1 is :accepted { result == :accepted }
  }

  there.filter(it => it.0 == name).map(it => it.1).min_by(position)
}

fn progress_at(stage: Stage, is_closed: Bool) -> Progress? {
  match stage {
    :accepted => :accepted
    :offered(offer) => :offered(offer.reply_by)
    :waiting => if is_closed { none } else { :in_line }
    :declined | :withdrawn | :gone => none
  }
}

table position(progress: Progress) -> Int {
  :accepted   => 0
  :offered(_) => 1
  :in_line    => 2
}
