import ./forecast { Sketch, Small, lineup_from, live_through }
import ./lineup { Finalist, finalist, lineup_of, march, offered_until }
import ./workdays { CalendarSketch, every_day, five_day_week, is_day_off }

fn due(finalists: List<Finalist>, openings: Int = 1, workdays: Workdays = every_day()) -> Date? {
  last_day_to_offer(lineup_of(finalists, openings), march(1), workdays)
}

expect due([]) is none
expect due([finalist("Ada", hear_by: 1)]) == march(1)
expect due([finalist("Ada", hear_by: 366)]) == march(366)

test "the tightest deadline sets the day, unless it's missed already" {
  expect due([finalist("Ada"), finalist("Ben", hear_by: 6)]) == march(3)
  expect due([finalist("Ada"), finalist("Ben", hear_by: 3)]) == march(20)
}

test "a turn that follows a live offer isn't delayed until that offer has run out" {
  line: List<Finalist> = [
    finalist("Ada", stage: offered_until(91)),
    finalist("Ben", hear_by: 366, days: 60),
    finalist("Cleo", hear_by: 366, days: 60),
    finalist("Dev", hear_by: 92),
  ]

  // If Ben's turn began any later, Cleo would be the one to follow Ada.
  expect due(line, openings: 2) == march(32)
}

test "waiting over a weekend can use up several working days at once" {
  // From Friday, Ada's days end on Sunday, and Ben has two to spare. From Monday, he's lost.
  expect due([finalist("Ada"), finalist("Ben", hear_by: 10)], workdays: five_day_week()) == march(5)
}

fn lost_on(lineup: Lineup, day: Int, workdays: Workdays) -> List<Bool> {
  live_through(lineup, day, workdays).map(((_, verdict)) => verdict is :lost(_))
}

test "the due date is what living through the days shows" (
  sketches: List<Sketch>,
  today: Small,
  calendar: CalendarSketch,
) {
  (drawn, workdays) = (lineup_from(sketches, each(1, 2)), each(every_day(), calendar.workdays()))
  lost_anyway = lost_on(drawn, today, workdays)
  if last_day_to_offer(drawn, march(today), workdays) is some(found) {
    expect not is_day_off(workdays, found)
    last = found.day_number() - march(0).day_number()
    expect lost_on(drawn, last, workdays) == lost_anyway
      and lost_on(drawn, last + 1, workdays) != lost_anyway
  } else {
    expect lost_on(drawn, 400, workdays) == lost_anyway
  }
}
