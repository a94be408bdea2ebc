// Which of our other jobs a shortlist's finalists are up for. People are matched by name, so it's
// only a hint, and nothing else goes by it.
import time { Date }
import extra/text_order
import server/backend { User }
import ../share/lineup { Finalist, Stage, as_read }
import ./access { Opened }
import ./state { State }

pub type Progress = accepted | offered(reply_by: Date) | in_line

// A line under this finalist's name, about the shortlist that has this id and title.
pub data OtherJob { finalist_id: Text, shortlist_id: Text, title: Text, progress: Progress }

// Gives the lines for all of a shortlist's finalists, in the order that they're shown. A hiring
// manager is told only of their own shortlists (NOTES.md, question 20).
export query list(user: User, db: State, id: Text) -> List<OtherJob> {
  lines_for(access.shortlist(db, user, id, :see), access.all_visible(db, user))
}

fn lines_for(here: Opened, shortlists: [Opened]) -> List<OtherJob> {
  if here.shortlist.is_closed { return [] }
  names = here.shortlist.lineup.finalists
    .filter(it => it.stage is :waiting | :offered(_))
    .map(it => (it.id, as_read(it.profile.name)))

  shortlists
    .filter(other => other.id != here.id)
    .flat_map(other => lines_about(other, names))
    .sorted_by(line => (position(line.progress), text_order.sort_key(line.title.trim())))
}

// `names` has each finalist's id, and their name as it's read.
fn lines_about(other: Opened, names: [(Text, Text)]) -> List<OtherJob> {
  there = other.shortlist.lineup.finalists.filter_map(finalist => {
    progress = try progress_at(finalist.stage, other.shortlist.is_closed)
    (as_read(finalist.profile.name), progress)
  })

  names.filter_map(((finalist_id, name)) => {
    // An old shortlist may have two finalists whose names now read the same.
    namesakes = there.filter(it => it.0 == name).map(it => it.1)
    progress = try namesakes.min_by(position)
    OtherJob { finalist_id, shortlist_id: other.id, title: other.shortlist.title, progress }
  })
}

fn progress_at(stage: Stage, is_closed: Bool) -> Progress? {
  match stage {
    :accepted => :accepted
    :offered(offer) => :offered(offer.reply_by)
    :waiting => if is_closed { none } else { :in_line }
    :declined | :withdrawn | :gone => none
  }
}

table position(progress: Progress) -> Int {
  :accepted   => 0
  :offered(_) => 1
  :in_line    => 2
}
