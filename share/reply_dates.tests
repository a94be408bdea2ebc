import ./forecast { Sketch, Small, lineup_from, live_through }
import ./lineup { Finalist, finalist, lineup_of, march, offered_until }
import ./workdays { CalendarSketch, every_day }

fn adas_limit(behind: List<Finalist>, openings: Int = 1) -> Limit? {
  limit(lineup_of([finalist("Ada")] + behind, openings), "Ada", march(1), every_day())
}

fn until(day: Int, first_lost: List<Text>) -> Limit { Limit { last_safe: march(day), first_lost } }

expect adas_limit([]) is none
expect adas_limit([finalist("Ben", hear_by: 8)]) == until(7, ["Ben"])
expect adas_limit([finalist("Ben", hear_by: 2)]) == until(1, ["Ben"])

test "the tightest deadline may be further down the line, or shared" {
  ben = finalist("Ben", hear_by: 8, days: 4)
  expect adas_limit([ben, finalist("Cleo", hear_by: 9)]) == until(4, ["Cleo"])
  expect adas_limit([ben, finalist("Cleo", hear_by: 12)]) == until(7, ["Ben", "Cleo"])
}

test "a backup who is lost whatever the date doesn't set the limit" {
  expect adas_limit([finalist("Ben", hear_by: 1), finalist("Cleo", hear_by: 9)])
    == until(5, ["Cleo"])
}

test "there's no limit if another opening can take the backups, or they can wait past any date" {
  expect adas_limit([finalist("Ben", hear_by: 1), finalist("Cleo", hear_by: 4)], openings: 2)
    is none
  expect adas_limit([finalist("Ben", hear_by: 92)]) is none
  expect adas_limit([finalist("Ben", hear_by: 91)]) == until(90, ["Ben"])
}

test "a live offer's limit doesn't depend on its present reply date" {
  ada = finalist("Ada", stage: offered_until(each(1, 4, 30)))
  expect limit(lineup_of([ada, finalist("Ben", hear_by: 8)]), "Ada", march(3), every_day())
    == until(7, ["Ben"])
}

test "every date up to the limit loses nobody more, and every later one does" (
  sketches: List<Sketch>,
  today: Small,
  days_given: Small,
  calendar: CalendarSketch,
) {
  (drawn, workdays) = (lineup_from(sketches, each(1, 2)), each(every_day(), calendar.workdays()))
  id = drawn.next_in_line()?.id else return
  reply_by = march(today + days_given)
  soonest =
    backups_if(drawn, id, march(today), march(today), workdays) else panic("there's an opening")
  later = backups_if(drawn, id, reply_by, march(today), workdays) else panic("there's an opening")
  is_within = reply_by <= (limit(drawn, id, march(today), workdays)?.last_safe else reply_by)
  expect is_within == (forecast.names_lost(later) == forecast.names_lost(soonest))
}

test "each live offer has its own limit, which depends on the other's reply date" {
  ada = finalist("Ada", stage: offered_until(3))
  ben = finalist("Ben", stage: offered_until(9))
  both = lineup_of([ada, ben, finalist("Cleo", hear_by: 6)], openings: 2)
  expect limit(both, "Ada", march(2), every_day()) == until(5, ["Cleo"])
  expect limit(both, "Ben", march(2), every_day()) is none
}

test "someone who can't be given an offer has no limit" {
  line = lineup_of([finalist("Ada", stage: :declined), finalist("Ben"), finalist("Cleo")])
  expect limit(line, each("Ada", "Cleo", "Zed"), march(1), every_day()) is none
}

// ## Against a plain model

fn lost_if(lineup: Lineup, id: Str, reply_by: Int, today: Int, workdays: Workdays) -> List<Text> {
  finalists = lineup.finalists.map(it => {
    if it.id == id { Finalist { ..it, stage: offered_until(reply_by) } } else { it }
  })

  supposed = lineup_of(finalists, lineup.openings)
  line = supposed.waiting()
  var names = List<Text>()
  for place, (_, verdict) in live_through(supposed, today, workdays) {
    if verdict is :lost(_) { names.push(line[place].profile.name) }
  }

  names
}

test "the limit of each live offer, and of the next, is what living through the days shows" (
  sketches: List<Sketch>,
  today: Small,
  calendar: CalendarSketch,
) {
  (drawn, workdays) = (lineup_from(sketches, each(0..3)), each(every_day(), calendar.workdays()))
  for person in drawn.finalists {
    is_next = drawn.free_openings() > 0 and drawn.next_in_line() == person
    if person.stage is not :offered(_) and not is_next { continue }

    lost_anyway = lost_if(drawn, person.id, today, today, workdays)
    found = limit(drawn, person.id, march(today), workdays) else {
      expect lost_if(drawn, person.id, today + 90, today, workdays) == lost_anyway
      continue
    }

    last_safe = found.last_safe.day_number() - march(0).day_number()
    expect lost_if(drawn, person.id, last_safe, today, workdays) == lost_anyway
    lost_next = lost_if(drawn, person.id, last_safe + 1, today, workdays)
      .filter(it => not lost_anyway.has(it))
    expect found.first_lost == lost_next and not lost_next.is_empty()
  }
}
