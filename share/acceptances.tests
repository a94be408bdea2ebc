// src/scenes/openings.tests draws shortlists, and has the others really accept. These are the cases
// that it doesn't draw.
import ./lineup { finalist, lineup_of, march, offered_until }
import ./workdays { every_day, five_day_week }

// Gives who would accept, and who would be lost, for Ben's offer.
fn risk_for_ben(
  finalists: List<Finalist>,
  openings: Int = 2,
  today: Int = 1,
  workdays: Workdays = every_day(),
) -> (Text, Text)? {
  found = try risk(lineup_of(finalists, openings), "Ben", march(today), workdays)
  (found.accepting.map(it => it.id).join(" "), found.newly_lost.map(it => it.id).join(" "))
}

fn ben_until(day: Int) -> Finalist { finalist("Ben", stage: offered_until(day)) }

test "an overdue offer may still be accepted" {
  line: List<Finalist> = [
    finalist("Ada", stage: offered_until(2)),
    ben_until(9),
    finalist("Cleo", hear_by: 5),
  ]
  expect risk_for_ben(line, today: 4) == ("Ada", "Cleo")
}

test "those who accept are in ranked order, and leave out anyone who already has" {
  line: List<Finalist> = [
    finalist("Ada"),
    finalist("Bob", stage: :accepted),
    ben_until(9),
    finalist("Cy", stage: offered_until(2)),
    finalist("Dan", hear_by: 5),
  ]

  expect risk_for_ben(line, openings: 4) == ("Ada Cy", "Dan")
}

test "nobody is at risk if there's an opening for everyone in line" {
  expect risk_for_ben([ben_until(9), finalist("Cleo", hear_by: 5)], openings: each(2, 20)) is none
}

test "someone behind missing dates is named if a yes would be sure to lose them" {
  undated = Finalist { ..finalist("Cleo"), timing: none }
  expect risk_for_ben([ben_until(9), undated, finalist("Dan", hear_by: 5)]) == ("Cleo", "Dan")
}

test "the backups wait for a working day" {
  line: List<Finalist> = [
    finalist("Ada", stage: offered_until(2)),
    ben_until(5),
    finalist("Cleo", hear_by: 7),
  ]
  expect risk_for_ben(line) is none
  expect risk_for_ben(line, workdays: five_day_week()) == ("Ada", "Cleo")
}
