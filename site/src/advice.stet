// Puts into words how long someone can have to consider an offer.
import locale
import time { Date }
import ../../share/acceptances { Risk }
import ../../share/chances { Chance }
import ../../share/forecast { Backup }
import ../../share/lineup { Finalist, Lineup, Offer }
import ../../share/reply_dates { Limit }
import ../../share/workdays { Workdays }
import ./dates { day_count, days_from, full_date }

pub data Advice { headline: Text, detail: Text }

pub fn advice_for(lineup: Lineup, finalist: Finalist, today: Date, workdays: Workdays) -> Advice {
  at_best = backups_at_best(lineup, finalist.id, today, workdays)
  limit = reply_dates.limit(lineup, finalist.id, today, workdays)
  chance = chances.find(lineup, finalist, today, workdays)
  sentences = if limit is some(found) {
    about_limit(found, finalist, today, workdays)
  } else {
    List<Text>()
  }

  Advice {
    headline: headline(lineup, finalist.profile.name, limit, at_best, chance),
    detail: (sentences + about_backups(lineup, finalist, chance, today, workdays)).join(" "),
  }
}

fn with_reply_today(lineup: Lineup, id: Str, today: Date) -> Lineup {
  reply_dates.with_offer(lineup, id, today, today)
    else panic("advice is only asked for someone who has an offer, or can be given one")
}

fn backups_at_best(lineup: Lineup, id: Str, today: Date, workdays: Workdays) -> List<Backup> {
  forecast.backups(with_reply_today(lineup, id, today), today, workdays)
}

fn headline(lineup: Lineup, name: Str, limit: Limit?, at_best: [Backup], chance: Chance?) -> Text {
  if limit is some(found) {
    "{name} can have until {last_safe_text(found, at_best)}"
  } else if is_in_doubt(at_best) {
    "It's too soon to say how long {name} can have"
  } else if at_best.is_empty() {
    "{name} has no backup"
  } else if chance is some(found) {
    "{name}'s reply date could still cost you {list_names(found.hopefuls)}"
  } else {
    "{name}'s reply date won't change who is kept{proviso(lineup)}"
  }
}

// While several openings are unfilled, a yes takes one away from the backups of the rest.
pub fn proviso(lineup: Lineup) -> Str {
  if lineup.openings - lineup.accepted().size >= 2 { " if everyone says no" } else { "" }
}

pub fn about_risk(risk: Risk) -> Text {
  verb = if risk.accepting.size == 1 { "accepts" } else { "accept" }
  "If {list_names(risk.accepting)} {verb}, you'd lose {list_names(risk.newly_lost)}."
}

fn list_names(finalists: [Finalist]) -> Text {
  locale.list(finalists.map(it => Text(it.profile.name)))
}

fn is_in_doubt(backups: [Backup]) -> Bool { backups.any(it => it.verdict is :unknown) }

fn last_safe_text(limit: Limit, at_best: [Backup]) -> Text {
  last_date_text(limit.last_safe, is_in_doubt(at_best))
}

// Someone with no dates is taken to need one day, so the real date may be sooner.
fn last_date_text(date: Date, may_be_sooner: Bool) -> Text {
  "{full_date(date)}{if may_be_sooner { " at most" } else { "" }}"
}

fn about_limit(limit: Limit, finalist: Finalist, today: Date, workdays: Workdays) -> List<Text> {
  cost: Text = "Any later, and you'd lose {locale.list(limit.first_lost)}."
  (some(timing), :waiting) = (finalist.timing, finalist.stage) else return [cost]
  days = days_from(today, limit.last_safe, timing.kind, workdays)
  joiner = if days < timing.days { "but" } else { "and" }
  ["That's {day_count(days, timing.kind)}, {joiner} they need {timing.days}.", cost]
}

fn about_backups(
  lineup: Lineup,
  holder: Finalist,
  chance: Chance?,
  today: Date,
  workdays: Workdays,
) -> List<Text> {
  supposed = with_reply_today(lineup, holder.id, today)
  at_best = forecast.backups(supposed, today, workdays)
  hopefuls = chance?.hopefuls else []
  lost_anyway = reply_dates.lost_whatever_the_dates(supposed, today, workdays)
    .filter(it => not hopefuls.has(it))
  held_up = forecast.lost(at_best).filter(it => not hopefuls.has(it) and not lost_anyway.has(it))

  var sentences = List<Text>()
  if not lost_anyway.is_empty() {
    sentences.push("{list_names(lost_anyway)} would be lost whatever the date.")
  }

  if not held_up.is_empty() {
    sentences.push("To keep {list_names(held_up)}, you'd need an earlier reply to another offer.")
  }

  undated =
    at_best.filter(it => it.finalist.timing is none).map(it => Text(it.finalist.profile.name))
  if not undated.is_empty() {
    sentences.push("Dates are missing for {locale.list(undated)}.")
  }

  if chance is some(found) { sentences.push(about_chance(holder.profile.name, found)) }
  sentences
}

fn about_chance(name: Str, chance: Chance) -> Text {
  (passed_over, hopefuls) = (list_names(chance.passed_over), list_names(chance.hopefuls))
  date = last_date_text(chance.reply_by, chance.is_in_doubt)
  "Without {passed_over}, {hopefuls} would have a chance if {name} replies by {date}."
}

// Compares a live offer's reply date with its limit.
pub fn leeway(
  lineup: Lineup,
  finalist: Finalist,
  offer: Offer,
  today: Date,
  workdays: Workdays,
) -> Text {
  at_best = backups_at_best(lineup, finalist.id, today, workdays)
  comparison: List<Text> = match reply_dates.limit(lineup, finalist.id, today, workdays) {
    some(limit) => [compare_with_limit(offer.reply_by, limit, at_best)]
    none => if at_best.is_empty() { ["Nobody else is in line."] } else { [] }
  }

  chance = chances.find(lineup, finalist, today, workdays)
  (comparison + about_backups(lineup, finalist, chance, today, workdays)).join(" ")
}

fn compare_with_limit(reply_by: Date, limit: Limit, at_best: [Backup]) -> Text {
  (last_safe, names) = (last_safe_text(limit, at_best), locale.list(limit.first_lost))
  if reply_by < limit.last_safe {
    "It could run until {last_safe} before you'd lose {names}."
  } else if reply_by == limit.last_safe {
    "Any later, and you'd lose {names}."
  } else {
    "To keep {names}, you'd need a reply by {last_safe}."
  }
}

// What a reply date would cost the finalist who is given it.
pub fn cautions(finalist: Finalist, reply_by: Date, today: Date, workdays: Workdays) -> List<Text> {
  (name, timing) = (finalist.profile.name, finalist.timing else return [])
  var sentences = List<Text>()
  made_on = if finalist.stage is :offered(offer) { offer.made_on } else { today }
  days = days_from(made_on, reply_by, timing.kind, workdays)
  if days < timing.days {
    sentences.push("This gives {name} {day_count(days, timing.kind)}, but they need {timing.days}.")
  }

  if finalist.stage is :waiting and timing.hear_by < today {
    sentences.push(
      "{name} had to hear back by {full_date(timing.hear_by)}, and may have gone elsewhere."
    )
  }

  sentences
}
