// Puts into words how long someone can have to consider an offer. share/stakes.stet works that out.
import locale
import time { Date }
import ../../share/acceptances { Risk }
import ../../share/chances { Chance }
import ../../share/lineup { Finalist, Lineup, Offer }
import ../../share/reply_dates { Limit }
import ../../share/stakes { Stakes }
import ../../share/workdays { Workdays }
import ./dates { day_count, days_from, full_date }

// ## The next offer's card, and the top of the offer screen

pub data Advice { headline: Text, detail: Text }

pub fn advice_for(lineup: Lineup, holder: Finalist, today: Date, workdays: Workdays) -> Advice {
  (name, stakes) = (holder.profile.name, Stakes.of(lineup, holder, today, workdays))
  lead: List<Text> = match stakes.limit {
    some(limit) => about_limit(limit, holder, today, workdays)
    none => []
  }

  Advice {
    headline: headline(lineup, name, stakes),
    detail: (lead + about_backups(name, stakes)).join(" "),
  }
}

fn headline(lineup: Lineup, name: Str, stakes: Stakes) -> Text {
  if stakes.limit is some(limit) {
    "{name} can have until {last_date_text(limit.last_safe, stakes.is_in_doubt())}"
  } else if stakes.is_in_doubt() {
    "It's too soon to say how long {name} can have"
  } else if not stakes.has_backups {
    "{name} has no backup"
  } else if stakes.chance is some(chance) {
    "{name}'s reply date could still cost you {list_names(chance.hopefuls)}"
  } else {
    "{name}'s reply date won't change who is kept{proviso(lineup)}"
  }
}

fn about_limit(limit: Limit, holder: Finalist, today: Date, workdays: Workdays) -> List<Text> {
  cost: Text = "Any later, and you'd lose {locale.list(limit.first_lost)}."
  (some(timing), :waiting) = (holder.timing, holder.stage) else return [cost]
  days = days_from(today, limit.last_safe, timing.kind, workdays)
  joiner = if days < timing.days { "but" } else { "and" }
  ["That's {day_count(days, timing.kind)}, {joiner} they need {timing.days}.", cost]
}

// ## A live offer's card

pub fn live_offer_paragraph(
  lineup: Lineup,
  holder: Finalist,
  offer: Offer,
  today: Date,
  workdays: Workdays,
) -> Text {
  stakes = Stakes.of(lineup, holder, today, workdays)
  lead: List<Text> = match stakes.limit {
    some(limit) => [compare_with_limit(offer.reply_by, limit, stakes.is_in_doubt())]
    none => if stakes.has_backups { [] } else { ["Nobody else is in line."] }
  }

  (lead + about_backups(holder.profile.name, stakes)).join(" ")
}

fn compare_with_limit(reply_by: Date, limit: Limit, is_in_doubt: Bool) -> Text {
  (last_safe, names) = (last_date_text(limit.last_safe, is_in_doubt), locale.list(limit.first_lost))
  if reply_by < limit.last_safe {
    "It could run until {last_safe} before you'd lose {names}."
  } else if reply_by == limit.last_safe {
    "Any later, and you'd lose {names}."
  } else {
    "To keep {names}, you'd need a reply by {last_safe}."
  }
}

// ## The offer screen's warnings

pub fn about_risk(risk: Risk) -> Text {
  verb = if risk.accepting.size == 1 { "accepts" } else { "accept" }
  "If {list_names(risk.accepting)} {verb}, you'd lose {list_names(risk.newly_lost)}."
}

// What a reply date would cost the finalist who is given it.
pub fn cautions(finalist: Finalist, reply_by: Date, today: Date, workdays: Workdays) -> List<Text> {
  (name, timing) = (finalist.profile.name, finalist.timing else return [])
  var sentences = List<Text>()
  made_on = if finalist.stage is :offered(offer) { offer.made_on } else { today }
  days = days_from(made_on, reply_by, timing.kind, workdays)
  if days < timing.days {
    sentences.push("This gives {name} {day_count(days, timing.kind)}, but they need {timing.days}.")
  }

  if finalist.stage is :waiting and timing.hear_by < today {
    sentences.push(
      "{name} had to hear back by {full_date(timing.hear_by)}, and may have gone elsewhere."
    )
  }

  sentences
}

// ## Words that they share

// `name` is that of the finalist whom the offer is for.
fn about_backups(name: Str, stakes: Stakes) -> List<Text> {
  var sentences = List<Text>()
  if not stakes.lost_anyway.is_empty() {
    sentences.push("{list_names(stakes.lost_anyway)} would be lost whatever the date.")
  }

  if not stakes.held_up.is_empty() {
    sentences.push(
      "To keep {list_names(stakes.held_up)}, you'd need an earlier reply to another offer."
    )
  }

  if not stakes.undated.is_empty() {
    sentences.push("Dates are missing for {list_names(stakes.undated)}.")
  }

  if stakes.chance is some(chance) { sentences.push(about_chance(name, chance)) }
  sentences
}

fn about_chance(name: Str, chance: Chance) -> Text {
  (passed_over, hopefuls) = (list_names(chance.passed_over), list_names(chance.hopefuls))
  date = last_date_text(chance.reply_by, chance.is_in_doubt)
  "Without {passed_over}, {hopefuls} would have a chance if {name} replies by {date}."
}

// While several openings are unfilled, a yes takes one away from the backups of the rest.
pub fn proviso(lineup: Lineup) -> Str {
  if lineup.unfilled_openings() >= 2 { " if everyone says no" } else { "" }
}

// Someone with no dates is taken to need one day, so the real date may be sooner.
fn last_date_text(date: Date, is_in_doubt: Bool) -> Text {
  "{full_date(date)}{if is_in_doubt { " at most" } else { "" }}"
}

fn list_names(finalists: [Finalist]) -> Text {
  locale.list(finalists.map(it => Text(it.profile.name)))
}
