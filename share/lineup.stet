// The finalists for one job, and the openings that they're in line for.
part lineup_offers

import bytes { Bytes }
import calls
import json { Json }
import time { Date }
import unicode
import ./calendars { DayKind }

pub const max_finalists = 30

// A form shows the message that follows each `where`.
pub type Openings = Int where 1 <= it <= 20, "Enter from 1 to 20 openings."
pub type Days = Int where 1 <= it <= 60, "Enter from 1 to 60 days."
pub type Note = Text where it.char_count() <= 300, "Keep the note to 300 characters."

pub type FinalistName = Text
  where not it.is_blank() and it.char_count() <= 80, "Enter a name of up to 80 characters."

pub data Profile { name: FinalistName, note: Note = "" }

// A finalist has to have an offer by the end of `hear_by`. They then need `days` of that `kind` to
// decide, counting from the day of the offer.
pub data Timing { hear_by: Date, days: Days, kind: DayKind = :calendar }

// The finalist may answer until the end of `reply_by`.
pub data Offer { made_on: Date, reply_by: Date }

// `withdrawn` is an offer that was taken back, and `gone` is someone who is no longer available.
pub type Stage = waiting | offered(Offer) | accepted | declined | withdrawn | gone

pub data Finalist {
  key id: Text,
  profile: Profile,
  timing: Timing? = none,
  stage: Stage = :waiting,

  // The stages that their answers replaced, oldest first. An undo brings back the last.
  replaced: List<Stage> = [],
}

pub fn Finalist.holds_opening(self) -> Bool { @stage is :offered(_) | :accepted }

// Whether a recruiter has recorded dates, an offer or an answer under this finalist's name.
pub fn Finalist.has_record(self) -> Bool { @timing is not none or @stage is not :waiting }

// The finalists are in the hiring manager's order, with the first choice first.
pub type Lineup { pub readonly openings: Openings, pub readonly finalists: List<Finalist> = [] }
  // Live and accepted offers never outnumber the openings.
  claim @finalists.count(it => it.stage is :offered(_) | :accepted) <= @openings
  claim @finalists.size <= max_finalists
  // An id picks out one finalist.
  // allow(slow-guard): a long list has been refused by the claim above.
  claim every i, one in @finalists {
    every j, other in @finalists { i == j or one.id != other.id }
  }
  // Only an answer can be undone.
  claim every finalist in @finalists {
    if finalist.stage is :waiting | :offered(_) { finalist.replaced.is_empty() }
  }
  // An acceptance is the only answer that another can replace.
  claim every finalist in @finalists {
    every i, stage in finalist.replaced { i == 0 or stage is :accepted }
  }
  // Whatever else happens between an answer and its undo, the same thing will come back.
  claim every method except [log, undo] {
    every was in old @finalists {
      if was.stage is :accepted | :declined | :withdrawn | :gone {
        any now in @finalists {
          now.id == was.id and now.stage == was.stage and now.replaced == was.replaced
        }
      }
    }
  }
  // An offer holds its opening until what became of it is logged, even after its reply date.
  claim every method except [log] {
    every was in old @finalists {
      if was.stage is :offered(_) {
        any now in @finalists { now.id == was.id and now.stage is :offered(_) }
      }
    }
  }
  // Whoever isn't in line keeps their numbered place, unless someone ahead is removed.
  claim every method except [remove] {
    every place, was in old @finalists {
      if was.stage is not :waiting { @finalists.get(place)?.id == was.id }
    }
  }

pub Lineup is Json, Bytes

pub fn Lineup.new(openings: Openings) -> Lineup { Lineup { openings } }

pub fn Lineup.waiting(self) -> List<Finalist> { @finalists.filter(it => it.stage is :waiting) }
pub fn Lineup.accepted(self) -> List<Finalist> { @finalists.filter(it => it.stage is :accepted) }
pub fn Lineup.taken_openings(self) -> Int { @finalists.count(it => it.holds_opening()) }
pub fn Lineup.free_openings(self) -> Int { @openings - @taken_openings() }
pub fn Lineup.unfilled_openings(self) -> Int { @openings - @accepted().size }
pub fn Lineup.find(self, id: Str) -> Finalist? { @finalists.first_where(it => it.id == id) }

// This is `find` for a mutation, which is refused if the finalist has been removed.
pub fn Lineup.get(self, id: Str) -> Finalist { @finalists[@position_of(id)] }

fn Lineup.position_of(self, id: Str) -> Int {
  @finalists.find_where(it => it.id == id)
    else fail calls.not_found("That finalist is no longer on this shortlist.")
}

pub fn Lineup.set_openings(edit self, openings: Openings) {
  claim succeeds == (old @taken_openings() <= openings)
  claim @finalists == old @finalists and if succeeds { @openings == openings }

  taken = @taken_openings()
  if openings < taken {
    message = "{taken} offers are live or accepted, so there must be at least {taken} openings."
    fail calls.invalid(message, field: "openings")
  }

  @openings = openings
}

pub fn Lineup.add(edit self, id: Str, profile: Profile) {
  require @finalists.all(it => it.id != id)
  claim if succeeds { @finalists == old @finalists + [Finalist { id, profile }] }

  if @finalists.size >= max_finalists {
    fail calls.invalid("A shortlist can't have more than {max_finalists} finalists.")
  }

  @check_name_is_free(id, profile.name)
  @finalists.push(Finalist { id, profile })
}

// Whether the finalist who has this one's id is now just like them, and nothing else has changed.
pub spec fn is_only_change(before: Lineup, after: Lineup, finalist: Finalist) -> Bool {
  at = before.finalists.find_where(it => it.id == finalist.id) else return false
  after.openings == before.openings
    and after.finalists.size == before.finalists.size
    and every i, was in before.finalists {
      after.finalists[i] == if i == at { finalist } else { was }
    }
}

pub fn Lineup.set_profile(edit self, id: Str, profile: Profile) {
  at = @position_of(id)
  if profile.name != @finalists[at].profile.name { @check_name_is_free(id, profile.name) }
  @finalists[at].profile = profile
}

// If two people added the same finalist, that finalist's days would be counted twice.
fn Lineup.check_name_is_free(self, id: Str, name: Str) {
  wanted = as_read(name)
  if @finalists.any(it => it.id != id and as_read(it.profile.name) == wanted) {
    fail calls.invalid("Someone with that name is already on this shortlist.", field: "name")
  }
}

// A pasted name may have odd spaces or invisible marks, and a phone curls its apostrophes.
pub fn as_read(name: Str) -> Text {
  visible = unicode.split_where(name, unicode.is_default_ignorable).join("")
  unicode.name_key(unicode.words(visible).join(" ").replace("’", "'"))
}

pub fn Lineup.set_timing(edit self, id: Str, timing: Timing, today: Date) {
  // The dates go to this finalist alone, as they were entered.
  claim if fails { identical(self, old self) }
  claim if succeeds {
    (old self).find(id) is some(was) and is_only_change(old self, self, Finalist { ..was, timing })
  }

  at = @position_of(id)
  if @finalists[at].timing?.hear_by != timing.hear_by { check_deadline(timing.hear_by, today) }
  @finalists[at].timing = timing
}

// A mistyped year would make a backup look safe for good, or lost already.
fn check_deadline(hear_by: Date, today: Date) {
  if hear_by < today {
    fail calls.invalid("That date has already passed.", field: "hear_by")
  }

  if hear_by.day_number() - today.day_number() > 365 {
    fail calls.invalid("Choose a date within the next year.", field: "hear_by")
  }
}

// Whether just those in line have changed places, so that this finalist is now just ahead of the
// other in the line, or else last, and the rest kept their order. If the other isn't in line, the
// next who is stands in for them.
pub spec fn is_moved(before: Lineup, after: Lineup, id: Str, ahead_of: Text?) -> Bool {
  moved = before.find(id) else return false
  if ahead_of == id or moved.stage is not :waiting { return after == before }
  to = before.finalists.find_where(it => it.id == ahead_of) else before.finalists.size
  after.openings == before.openings
    and has_same_places(before.finalists, after.finalists)
    and after.finalists.filter(it => it.stage is :waiting)
      == before.finalists[..to].filter(it => it.stage is :waiting and it.id != id)
        + [moved]
        + before.finalists[to..].filter(it => it.stage is :waiting and it.id != id)
}

// Whether everyone who isn't in line is where they were, and the other places are still the line's.
pub spec fn has_same_places(before: [Finalist], after: [Finalist]) -> Bool {
  after.size == before.size and every place, was in before {
    if was.stage is :waiting { after[place].stage is :waiting } else { after[place] == was }
  }
}

pub spec fn all_but(finalists: [Finalist], at: Int) -> [Finalist] {
  finalists[..at] + finalists[at + 1..]
}

// Ranks a finalist just ahead of another in the line, or else last. Whoever isn't in line keeps
// their place, even if they're the one who was dragged.
pub fn Lineup.move(edit self, id: Str, ahead_of: Text?) {
  claim is_permutation(@finalists, old @finalists)
  claim if fails { identical(self, old self) } else { is_moved(old self, self, id, ahead_of) }
  claim succeeds
    == ((old self).find(id) is not none
      and if ahead_of is some(other_id) { (old self).find(other_id) is not none })

  from = @position_of(id)
  to = if ahead_of is some(other_id) { @position_of(other_id) } else { @finalists.size }
  moved = copy @finalists[from]
  if to == from or moved.stage is not :waiting { return }

  ahead = @finalists[..to].filter(it => it.stage is :waiting and it.id != id)
  behind = @finalists[to..].filter(it => it.stage is :waiting and it.id != id)
  prove ahead + behind == all_but(@finalists, from).filter(it => it.stage is :waiting)
  @finalists = with_line(@finalists, ahead + [moved] + behind)
}

// Puts `line`, in order, into the places of those who are in line.
fn with_line(finalists: [Finalist], line: [Finalist]) -> List<Finalist> {
  proved require is_permutation(line, finalists.filter(it => it.stage is :waiting))
  claim is_permutation(result, finalists) and has_same_places(finalists, result)
  claim result.filter(it => it.stage is :waiting) == line

  var placed = List<Finalist>(), next = 0
  for done, finalist in finalists {
    invariant next == finalists[..done].count(it => it.stage is :waiting)
    invariant has_same_places(finalists[..done], placed)
    invariant placed.filter(it => it.stage is :waiting) == line[..next]
    invariant is_permutation(
      placed + finalists[..done].filter(it => it.stage is :waiting),
      finalists[..done] + line[..next],
    )

    if finalist.stage is :waiting {
      placed.push(line[next])
      next += 1
    } else {
      placed.push(finalist)
    }
  }

  placed
}

pub fn Lineup.remove(edit self, id: Str) {
  claim if succeeds {
    any at, was in old @finalists {
      was.id == id and was.stage is :waiting and @finalists == all_but(old @finalists, at)
    }
  }

  at = @position_of(id)
  if @finalists[at].stage is not :waiting {
    fail calls.invalid("Only a finalist who is still in line can be removed.")
  }

  _ = @finalists.remove(at)
}
