import messages
import ../../share/forecast { Sketch, Small, lineup_from, live_through }
import ../../share/lineup { march }

with Intl = messages.English {}

// All that the page says about how long this finalist can have.
fn everything_said(lineup: Lineup, finalist: Finalist, today: Date) -> List<Text> {
  advice = advice_for(lineup, finalist, today)
  var said: List<Text> = [advice.headline, advice.detail]
  if finalist.stage is :offered(offer) { said.push(leeway(lineup, finalist.id, offer, today)) }
  said
}

test "the last safe date is given as \"at most\" just when someone's fate is unknown" (
  sketches: List<Sketch>,
  day: Small,
) {
  (drawn, today) = (lineup_from(sketches, each(0, 1)), march(day))
  for finalist in drawn.finalists {
    limit = reply_dates.limit(drawn, finalist.id, today) else continue
    supposed = reply_dates.with_offer(drawn, finalist.id, limit.last_safe, today)
      else panic("a limit can be chosen")

    is_in_doubt = live_through(supposed, day).any(((_, verdict)) => verdict is :unknown)
    date = full_date(limit.last_safe)
    for text in everything_said(drawn, finalist, today).filter(it => it.contains(date)) {
      expect text.contains("{date} at most") == is_in_doubt
    }
  }
}
