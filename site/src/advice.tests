import messages
import sim { Sim }
import ../../share/forecast { Sketch, Small, lineup_from, live_through, runs_out }
import ../../share/lineup { finalist, lineup_of, march, offered_until }
import ../../share/workdays { CalendarSketch, every_day, five_day_week, is_day_off }

with Intl = messages.English {}

// All that the page says about how long this finalist can have. That leaves out the sentence about
// a chance, whose date has its own rule for "at most", and is tested below.
fn everything_said(
  lineup: Lineup,
  finalist: Finalist,
  today: Date,
  workdays: Workdays,
) -> List<Text> {
  advice = advice_for(lineup, finalist, today, workdays)
  var said: List<Text> = [advice.headline, advice.detail]
  if finalist.stage is :offered(offer) {
    said.push(live_offer_paragraph(lineup, finalist, offer, today, workdays))
  }

  said.map(it => Text(it.cut_text("Without ").0))
}

test "the last safe date is given as \"at most\" just when someone's fate is unknown" (
  sketches: List<Sketch>,
  day: Small,
  calendar: CalendarSketch,
) {
  workdays = each(every_day(), calendar.workdays())
  (drawn, today) = (lineup_from(sketches, each(0, 1)), march(day))
  for finalist in drawn.finalists {
    limit = reply_dates.limit(drawn, finalist.id, today, workdays) else continue
    supposed = reply_dates.with_offer(drawn, finalist.id, limit.last_safe, today)
      else panic("a limit can be chosen")

    is_in_doubt = live_through(supposed, day, workdays).any(((_, verdict)) => verdict is :unknown)
    date = full_date(limit.last_safe)
    for text in everything_said(drawn, finalist, today, workdays).filter(it => it.contains(date)) {
      expect text.contains("{date} at most") == is_in_doubt
    }
  }
}

test "the advice and the warnings count a finalist's own kind of day" {
  (ada, workdays) = (finalist("Ada", hear_by: 3, days: 6, kind: :working), five_day_week())
  advice =
    advice_for(lineup_of([ada, finalist("Ben", hear_by: 8, days: 2)]), ada, march(1), workdays)
  expect advice.headline == "Ada can have until Sun, Mar 7"
  expect advice.detail == "That's 5 working days, but they need 6. Any later, and you'd lose Ben."
  expect cautions(ada, march(7), march(1), workdays)
    == ["This gives Ada 5 working days, but they need 6."]
  expect cautions(ada, march(8), march(1), workdays).is_empty()
  expect cautions(finalist("Ada", days: 6), march(6), march(1), workdays).is_empty()
}

// ## Against what would really happen

// Lives through the days as if `holder` had until `reply_by`, and names those in line who would get
// an offer in time. The others have left by their turn, so they take no days.
fn reached_if(
  lineup: Lineup,
  holder: Finalist,
  reply_by: Date,
  today: Int,
  workdays: Workdays,
) -> List<Text> {
  unfilled = lineup.openings - lineup.finalists.count(it => it.stage is :accepted)
  others = lineup.finalists.filter(it => it != holder)
  var held_until: List<Date> = [reply_by], reached = List<Text>(), day = today
  for person in others {
    if person.stage is :offered(offer) { held_until.push(offer.reply_by) }
  }

  for person in others.filter(it => it.stage is :waiting) {
    while held_until.count(it => it >= march(day)) >= unfilled or is_day_off(workdays, march(day)) {
      day += 1
    }

    if person.timing is some(timing) and timing.hear_by < march(day) { continue }
    held_until.push(person.timing.map(it => runs_out(it, day, workdays)) else march(day))
    reached.push(person.profile.name)
  }

  reached
}

fn called_lost_if(
  lineup: Lineup,
  holder: Finalist,
  reply_by: Date,
  today: Int,
  workdays: Workdays,
) -> List<Text> {
  backups = reply_dates.backups_if(lineup, holder.id, reply_by, march(today), workdays)
  forecast.names_lost(backups else panic("that offer can be made"))
}

fn hopefuls_if(
  lineup: Lineup,
  holder: Finalist,
  reply_by: Date,
  today: Int,
  workdays: Workdays,
) -> List<Text> {
  reached = reached_if(lineup, holder, reply_by, today, workdays)
  called_lost_if(lineup, holder, reply_by, today, workdays).filter(it => reached.has(it))
}

// Each finalist who is advised on, with the reply date that their advice starts from.
fn advised(lineup: Lineup, today: Int, workdays: Workdays) -> List<(Finalist, Date)> {
  lineup.finalists.filter(it => lineup.offer_refusal(it) is none).map(it => {
    if it.stage is :offered(offer)
        and offer.reply_by >= march(today)
        and not hopefuls_if(lineup, it, offer.reply_by, today, workdays).is_empty() {
      return (it, offer.reply_by)
    }

    (it, march(today))
  })
}

// The offer screen's paragraph, and that of the card if there's a live offer that isn't overdue.
fn paragraphs(lineup: Lineup, holder: Finalist, today: Date, workdays: Workdays) -> List<Text> {
  var said: List<Text> = [advice_for(lineup, holder, today, workdays).detail]
  if holder.stage is :offered(offer) and offer.reply_by >= today {
    said.push(live_offer_paragraph(lineup, holder, offer, today, workdays))
  }

  said
}

// The names in each sentence that begins and ends in this way.
fn named_in(text: Str, start: Str, end: Str) -> List<Text> {
  text.split('.').list().filter_map(sentence => {
    Text(try (try sentence.trim().strip_prefix(start)).strip_suffix(end))
  })
}

// Puts two live offers ahead of the rest, since a drawn line seldom has several.
fn behind_two_offers(offers: [Sketch; 2], sketches: [Sketch]) -> List<Sketch> {
  offers.map(it => Sketch { ..it, kind: :offered }) + sketches
}

test "nobody is called lost whatever the date if other reply dates alone would keep them" (
  offers: [Sketch; 2],
  sketches: List<Sketch>,
  day: Small,
  calendar: CalendarSketch,
) {
  workdays = each(every_day(), calendar.workdays())
  (drawn, today) = (lineup_from(behind_two_offers(offers, sketches), each(0, 1)), march(day))
  for (holder, _) in advised(drawn, day, workdays) {
    var tried = copy drawn
    for person in drawn.finalists {
      if person == holder or (person.stage is :offered(_) and Sim.below(4) > 0) {
        tried.offer(person.id, march(day + Sim.below(3)), today)
      }
    }

    lost = forecast.names_lost(forecast.backups(tried, today, workdays))
    for text in paragraphs(drawn, holder, today, workdays) {
      for names in named_in(text, "", " would be lost whatever the date") {
        expect names.replace(",", "").words().list().all(it => it == "and" or lost.has(it))
      }
    }
  }
}

fn brought_forward(lineup: Lineup, day: Int) -> Lineup {
  finalists = lineup.finalists.map(it => {
    is_later = it.stage is :offered(offer) and offer.reply_by > march(day)
    if is_later { Finalist { ..it, stage: offered_until(day) } } else { it }
  })

  lineup_of(finalists, lineup.openings)
}

fn as_sentences(names: [Text]) -> List<Text> {
  if names.is_empty() { [] } else { [locale.list(names)] }
}

test "the advice never gives up on someone who would be reached in time" (
  offers: [Sketch; 2]?,
  sketches: List<Sketch>,
  day: Small,
  calendar: CalendarSketch,
) {
  workdays = each(every_day(), calendar.workdays())
  everyone = if offers is some(two) { behind_two_offers(two, sketches) } else { sketches }
  (drawn, today) = (lineup_from(everyone, each(0, 1)), march(day))
  for (holder, start) in advised(drawn, day, workdays) {
    reached = reached_if(drawn, holder, start, day, workdays)
    headline = advice_for(drawn, holder, today, workdays).headline
    if headline.cut_text("won't change who is kept").1 is some(ending) {
      unfilled = drawn.openings - drawn.finalists.count(it => it.stage is :accepted)
      expect ending == if unfilled > 1 { " if everyone says no" } else { "" }
      reached_at_worst = reached_if(drawn, holder, march(day + 90), day, workdays)
      expect reached.all(it => reached_at_worst.has(it))
    }

    lost = called_lost_if(drawn, holder, today, day, workdays).filter(it => not reached.has(it))
    still_lost = called_lost_if(brought_forward(drawn, day), holder, today, day, workdays)
    for text in paragraphs(drawn, holder, today, workdays) {
      expect named_in(text, "", " would be lost whatever the date")
        == as_sentences(lost.filter(it => still_lost.has(it)))
      expect named_in(text, "To keep ", ", you'd need an earlier reply to another offer")
        == as_sentences(lost.filter(it => not still_lost.has(it)))
    }
  }
}

test "those whom another offer holds up are named next after those who are lost anyway" {
  ann = finalist("Ann", stage: offered_until(10))
  lineup = lineup_of(
    [
      ann,
      finalist("Bob", stage: offered_until(10)),
      finalist("Cy", hear_by: 12, days: 10),
      finalist("Dan", hear_by: 5, days: 2),
      finalist("Eve", hear_by: 1),
      Finalist { ..finalist("Flo"), timing: none },
    ],
    openings: 2,
  )

  expect advice_for(lineup, ann, march(1), every_day()).detail
    == "Eve would be lost whatever the date. To keep Dan, you'd need an earlier reply to another offer. Dates are missing for Flo."
}

// Works out the sentence about those who have a chance by trying every reply date.
fn expected_ending(
  lineup: Lineup,
  holder: Finalist,
  reached: [Text],
  hopefuls: [Text],
  today: Int,
  workdays: Workdays,
) -> Text {
  line = lineup.waiting().filter(it => it != holder)
  last = line.find_last_where(it => hopefuls.has(it.profile.name)) else panic("they're in line")
  passed_over = line[..last].filter(it => not reached.has(it.profile.name))
  var thinned = copy lineup
  for person in passed_over { thinned.log(person.id, :gone) }

  date = List.filled_by(91, i => march(today + i)).last_where(reply_by => {
    called_lost_if(thinned, holder, reply_by, today, workdays).all(it => not hopefuls.has(it))
  }) else panic("some date keeps them")

  without = locale.list(passed_over.map(it => Text(it.profile.name)))
  doubt = if line[..last].any(it => it.timing is none) { " at most" } else { "" }
  condition: Text = "if {holder.profile.name} replies by {full_date(date)}{doubt}"
  "Without {without}, {locale.list(hopefuls)} would have a chance {condition}."
}

test "whoever is called lost but would be reached has a chance, until the last date that keeps them" (
  sketches: List<Sketch>,
  day: Small,
  calendar: CalendarSketch,
) {
  workdays = each(every_day(), calendar.workdays())
  (drawn, today) = (lineup_from(sketches, each(0, 1)), march(day))
  for (holder, start) in advised(drawn, day, workdays) {
    reached = reached_if(drawn, holder, start, day, workdays)
    hopefuls = hopefuls_if(drawn, holder, start, day, workdays)
    headline = advice_for(drawn, holder, today, workdays).headline
    if headline.cut_text("could still cost you ").1 is some(names) {
      expect not hopefuls.is_empty() and names == locale.list(hopefuls)
    }

    for text in paragraphs(drawn, holder, today, workdays) {
      if hopefuls.is_empty() {
        expect not text.contains("chance")
      } else {
        expect not headline.contains("won't change")
        expect text.ends_with(expected_ending(drawn, holder, reached, hopefuls, day, workdays))
      }
    }
  }
}
