// site/src/advice.tests compares what's said of drawn lines with a model.
import ./forecast { Sketch, Small, lineup_from, live_through }
import ./lineup { march }
import ./workdays { every_day }

test "the stakes are in doubt just when some backup's fate is unknown" (
  sketches: List<Sketch>,
  day: Small,
) {
  (drawn, today) = (lineup_from(sketches, each(0, 1)), march(day))
  for holder in drawn.finalists {
    supposed = reply_dates.with_offer(drawn, holder.id, today, today) else continue
    fates = live_through(supposed, day, every_day())
    stakes = Stakes.of(drawn, holder, today, every_day())
    expect stakes.has_backups == not fates.is_empty()
    expect stakes.is_in_doubt() == fates.any(((_, verdict)) => verdict is :unknown)
  }
}
