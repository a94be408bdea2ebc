// Examples of the changes that the comparisons have to notice.
import ../share/lineup { Finalist, Profile, finalist, lineup_of, offered_until }

fn line(ids: Str) -> Lineup { lineup_of(ids.split(' ').list().map(id => finalist(id))) }

test "any other order is a new ranking, even along with an addition or a removal" {
  reordered = each("A C B", "B A C", "B C A", "C A B", "C B A", "C A", "A B D C", "B A C D")
  expect not keeps_ranking(line("A B C"), line(reordered))
}

test "adding someone with dates, or removing someone who has had an offer, changes the record" {
  expect not keeps_dates_and_offers(line("A"), line("A B"))

  stage = each(offered_until(4), :accepted, :declined, :withdrawn, :gone)
  expect not keeps_dates_and_offers(
    lineup_of([finalist("A", stage: stage), finalist("B")]),
    line("B"),
  )
}

test "changing what an undo would bring back changes the record" {
  ada = Finalist { ..finalist("Ada", stage: :gone), replaced: [:waiting] }
  forged = Finalist { ..ada, replaced: [:accepted] }
  expect not keeps_dates_and_offers(lineup_of([ada]), lineup_of([forged]))
}

test "any new name changes the record, unless it's for someone in line with no dates" {
  stage = each(:waiting, offered_until(4), :accepted, :declined, :withdrawn, :gone)
  dated = finalist("Ada", stage: stage)
  ada = each(dated, Finalist { ..dated, timing: none })
  renamed = Finalist { ..ada, profile: Profile { name: each("Zed", "ada") } }
  expect keeps_recorded_names(lineup_of([ada]), lineup_of([renamed]))
    == (ada.timing is none and stage is :waiting)
}
