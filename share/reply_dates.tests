import ./forecast { Sketch, Small, lineup_from }
import ./lineup { Finalist, finalist, lineup_of, march, offered_until }

fn adas_limit(behind: List<Finalist>, openings: Int = 1) -> Limit? {
  limit(lineup_of([finalist("Ada")] + behind, openings), "Ada", march(1))
}

fn until(day: Int, first_lost: List<Text>) -> Limit { Limit { last_safe: march(day), first_lost } }

expect adas_limit([]) is none
expect adas_limit([finalist("Ben", hear_by: 8)]) == until(7, ["Ben"])
expect adas_limit([finalist("Ben", hear_by: 2)]) == until(1, ["Ben"])

test "the tightest deadline may be further down the line, or shared" {
  ben = finalist("Ben", hear_by: 8, days: 4)
  expect adas_limit([ben, finalist("Cleo", hear_by: 9)]) == until(4, ["Cleo"])
  expect adas_limit([ben, finalist("Cleo", hear_by: 12)]) == until(7, ["Ben", "Cleo"])
}

test "a backup who is lost whatever the date doesn't set the limit" {
  expect adas_limit([finalist("Ben", hear_by: 1), finalist("Cleo", hear_by: 9)])
    == until(5, ["Cleo"])
}

test "there's no limit if another opening can take the backups, or they can wait past any date" {
  expect adas_limit([finalist("Ben", hear_by: 1), finalist("Cleo", hear_by: 4)], openings: 2)
    is none
  expect adas_limit([finalist("Ben", hear_by: 92)]) is none
  expect adas_limit([finalist("Ben", hear_by: 91)]) == until(90, ["Ben"])
}

test "a live offer's limit doesn't depend on its present reply date" {
  ada = finalist("Ada", stage: offered_until(each(1, 4, 30)))
  expect limit(lineup_of([ada, finalist("Ben", hear_by: 8)]), "Ada", march(3)) == until(7, ["Ben"])
}

test "every date up to the limit loses nobody more, and every later one does" (
  sketches: List<Sketch>,
  today: Small,
  days_given: Small,
) {
  drawn = lineup_from(sketches, each(1, 2))
  id = drawn.next_in_line()?.id else return
  reply_by = march(today + days_given)
  soonest = backups_if(drawn, id, march(today), march(today)) else panic("there's an opening")
  later = backups_if(drawn, id, reply_by, march(today)) else panic("there's an opening")
  is_within = reply_by <= (limit(drawn, id, march(today))?.last_safe else reply_by)
  expect is_within == (forecast.names_lost(later) == forecast.names_lost(soonest))
}
