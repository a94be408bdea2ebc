import ./calendars { DayKind }
import ./lineup { Stage, Timing, finalist, lineup_of, march, offered_until }
import ./workdays { CalendarSketch, every_day, five_day_week, is_day_off }

// Gives the day in March on which each turn begins, and its verdict.
fn outlook(
  finalists: List<Finalist>,
  openings: Int = 1,
  today: Int = 1,
  workdays: Workdays = every_day(),
) -> List<(Int, Verdict)> {
  backups(lineup_of(finalists, openings), march(today), workdays)
    .map(it => (it.turn.first - march(0).day_number(), it.verdict))
}

expect outlook([]) == []

test "a turn that begins on the deadline is safe, and one a day later is lost" {
  ben = finalist("Ben", hear_by: 5)
  expect outlook([finalist("Ada", stage: offered_until(4)), ben]) == [(5, :safe(0))]
  expect outlook([finalist("Ada", stage: offered_until(5)), ben]) == [(6, :lost(1))]
}

test "everyone ahead uses all their days, even someone who would be lost" {
  line: List<Finalist> = [
    finalist("Ada", days: 5),
    finalist("Ben", hear_by: 2, days: 4),
    finalist("Cleo", hear_by: 8),
  ]
  expect outlook(line) == [(1, :safe(19)), (6, :lost(4)), (10, :lost(2))]
}

test "someone who is out takes no days" {
  ada = finalist("Ada", stage: each(:declined, :withdrawn, :gone))
  expect outlook([ada, finalist("Ben", hear_by: 1)]) == [(1, :safe(0))]
}

test "an overdue reply pushes the next turn to today" {
  line: List<Finalist> = [finalist("Ada", stage: offered_until(3)), finalist("Ben", hear_by: 5)]
  expect outlook(line, today: 7) == [(7, :lost(2))]
}

test "an accepted offer keeps its opening for good" {
  line: List<Finalist> = [finalist("Ada", stage: :accepted), finalist("Ben"), finalist("Cleo")]
  expect outlook(line) == []
  expect outlook(line, openings: 2) == [(1, :safe(19)), (4, :safe(16))]
  expect outlook(line, openings: 3) == [(1, :safe(19)), (1, :safe(19))]
}

test "nobody behind a finalist with no dates is safe, though they may be lost" {
  undated = Finalist { ..finalist("Ben"), timing: none }
  expect outlook([finalist("Ada"), undated, finalist("Cleo", hear_by: 4), finalist("Dev")])
    == [(1, :safe(19)), (4, :unknown), (5, :lost(1)), (8, :unknown)]
}

test "a turn waits for a working day, and only the days to spare skip days off" {
  line: List<Finalist> = [
    finalist("Ada", stage: offered_until(5)),
    finalist("Ben", hear_by: 15, days: 4),
    finalist("Cleo", hear_by: 12),
  ]

  expect outlook(line, workdays: five_day_week()) == [(8, :safe(5)), (12, :safe(0))]
  expect outlook(line, workdays: five_day_week([8])) == [(9, :safe(4)), (15, :lost(3))]
}

test "two openings that come free over a weekend are both offered on Monday" {
  line: List<Finalist> = [
    finalist("Ada", stage: offered_until(5)),
    finalist("Ben", stage: offered_until(6)),
    finalist("Cleo", hear_by: 8, days: 2, kind: :working),
    finalist("Dan", hear_by: 8, days: 5),
    finalist("Eve", hear_by: 9, days: 1),
  ]

  expect outlook(line, openings: 2, workdays: five_day_week())
    == [(8, :safe(0)), (8, :safe(0)), (10, :lost(1))]
}

// ## Against a plain model

pub type Small = Int where 1 <= it <= 9
pub type Kind = waiting | also_waiting | undated | offered | accepted | declined
pub data Sketch { kind: Kind, hear_by: Small, days: Small, day_kind: DayKind, reply_by: Small }

pub fn lineup_from(sketches: [Sketch], spare_openings: Int) -> Lineup {
  var finalists = List<Finalist>()
  for i, sketch in sketches[..min(sketches.size, 15)] {
    stage: Stage = match sketch.kind {
      :waiting | :also_waiting | :undated => :waiting
      :offered => offered_until(sketch.reply_by)
      :accepted => :accepted
      :declined => :declined
    }

    dated = finalist(
      "{i}",
      hear_by: sketch.hear_by + 2 * i,
      days: sketch.days,
      stage: stage,
      kind: sketch.day_kind,
    )
    finalists.push(if sketch.kind is :undated { Finalist { ..dated, timing: none } } else { dated })
  }

  lineup_of(finalists, max(1, finalists.count(it => it.holds_opening()) + spare_openings))
}

// `first` is a working day in March.
pub fn runs_out(timing: Timing, first: Int, workdays: Workdays) -> Date {
  var last = first
  for _ in 1..timing.days {
    last += 1
    while timing.kind is :working and is_day_off(workdays, march(last)) { last += 1 }
  }

  march(last)
}

// Lives through the days one at a time, and makes an offer whenever there's room for one.
pub fn live_through(lineup: Lineup, today: Int, workdays: Workdays) -> List<(Int, Verdict)> {
  unfilled = lineup.openings - lineup.finalists.count(it => it.stage is :accepted)
  var reply_dates = List<Date>(), seen = List<(Int, Verdict)>(), day = today
  var is_certain = true
  for person in lineup.finalists {
    if person.stage is :offered(offer) { reply_dates.push(offer.reply_by) }
  }

  for person in lineup.finalists.filter(it => it.stage is :waiting and unfilled > 0) {
    while reply_dates.count(it => it >= march(day)) >= unfilled
        or is_day_off(workdays, march(day)) {
      day += 1
    }

    timing = person.timing else {
      reply_dates.push(march(day))
      seen.push((day, :unknown))
      is_certain = false
      continue
    }

    reply_dates.push(runs_out(timing, day, workdays))
    late = march(day).day_number() - timing.hear_by.day_number()
    spare = march(day + 1).through(timing.hear_by).count(it => not is_day_off(workdays, it))
    seen.push(
      (day, if late > 0 { :lost(late) } else if is_certain { :safe(spare) } else { :unknown })
    )
  }

  seen
}

test "the forecast is what happens if everyone takes all their days and declines" (
  sketches: List<Sketch>,
  today: Small,
  calendar: CalendarSketch,
) {
  (drawn, workdays) = (lineup_from(sketches, each(0..3)), each(every_day(), calendar.workdays()))
  expect outlook(drawn.finalists, drawn.openings, today, workdays)
    == live_through(drawn, today, workdays)
}
