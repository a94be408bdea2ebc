// Works out which backups would be kept, if everyone ahead used all their days and then said no.
part proofs/delays

import time { Date }
import ./calendars { Calendar }
import ./lineup { Days, Finalist, Lineup, Timing }
import ./turns { Length, Turn }
import ./workdays { Workdays, worked, worked_adds_up }

// `unknown` means that their dates are missing, or those of someone ahead of them.
pub type Verdict = safe(spare_days: Int) | lost(late_days: Int) | unknown

pub data Backup { finalist: Finalist, turn: Turn, verdict: Verdict }

// How many openings are held on `day` by someone who has accepted, or who may still reply.
pub spec fn held_on(day: Int, finalists: [Finalist]) -> Int {
  finalists.count(it => it.stage is :accepted)
    + finalists.count(it => it.stage is :offered(offer) and offer.reply_by.day_number() >= day)
}

// Returns everyone who is in line, in order, or nobody if every opening has been filled.
pub fn backups(lineup: Lineup, today: Date, workdays: Workdays) -> List<Backup> {
  claim if lineup.finalists.count(it => it.stage is :accepted) < lineup.openings {
    result.map(it => it.finalist) == lineup.finalists.filter(it => it.stage is :waiting)
  } else {
    result.is_empty()
  }

  // A backup is safe just when their turn begins by their deadline, and nobody ahead lacks dates.
  claim every i, backup in result {
    (backup.verdict is :safe(_))
      == (backup.finalist.timing is some(timing)
        and backup.turn.first <= timing.hear_by.day_number()
        and every ahead in result[..i] { ahead.finalist.timing is not none })
  }

  // Everyone gets all their days, and is called lost just when their turn begins too late.
  claim every backup in result {
    if backup.finalist.timing is some(timing) {
      backup.turn.lasts(timing.days, timing.kind, workdays.calendar)
        and (backup.verdict is :lost(_)) == (backup.turn.first > timing.hear_by.day_number())
    }
  }

  // The days to spare are the working days after their turn's first day, up to their deadline. The
  // days late are all those between the two.
  claim every backup in result {
    deadline = backup.finalist.timing?.hear_by.day_number()
    match backup.verdict {
      :safe(spare_days) => deadline is some(last)
        and spare_days == worked(workdays.calendar, backup.turn.first + 1, last)
      :lost(late_days) => late_days >= 1 and deadline == backup.turn.first - late_days
      :unknown => true
    }
  }

  // Someone with no dates is given one day, which is the least that they could need.
  claim every backup in result {
    if backup.finalist.timing is none { backup.turn.last == backup.turn.first }
  }

  // Nobody is promised a turn in the past, on a day off, or when there'd be no opening for them.
  claim every backup in result { backup.turn.first >= today.day_number() }
  claim every backup in result { workdays.calendar.is_working(backup.turn.first) }
  claim every i, backup in result {
    held_on(backup.turn.first, lineup.finalists)
        + result[..i].count(ahead => ahead.turn.last >= backup.turn.first)
      < lineup.openings
  }

  // Nor is anyone kept waiting through a working day on which there'd be an opening for them.
  claim every i, backup in result {
    every day in today.day_number()..backup.turn.first {
      if workdays.calendar.is_working(day) {
        held_on(day, lineup.finalists) + result[..i].count(ahead => ahead.turn.last >= day)
          >= lineup.openings
      }
    }
  }

  free_from = days_openings_come_free(lineup, today.day_number())
  if free_from.is_empty() { return [] }

  // Someone with no dates needs at least a day, so whoever is lost even then is certainly lost.
  line = lineup.waiting()
  laid_out = turns.lay_out(free_from, line.map(it => days_needed(it, if_undated: 1)), workdays)
  first_undated = line.find_where(it => it.timing is none) else line.size
  List.filled_by(line.size, i => Backup {
    finalist: line[i],
    turn: laid_out[i],
    verdict: judge(line[i], laid_out[i], workdays, is_certain: i < first_undated),
  })
}

pub fn days_needed(finalist: Finalist, if_undated: Days) -> Length {
  timing = finalist.timing else return Length { days: if_undated, kind: :calendar }
  Length { days: timing.days, kind: timing.kind }
}

// An opening that has been accepted never comes free, so it's left out.
fn days_openings_come_free(lineup: Lineup, today: Int) -> List<Int> {
  spec filled = lineup.finalists.count(it => it.stage is :accepted)
  claim result.size == lineup.openings - filled
  claim every day in result { day >= today }
  claim every day: Int {
    if day >= today {
      result.count(it => it > day) + filled == held_on(day, lineup.finalists)
    }
  }

  var days = List.filled(lineup.free_openings(), today)
  for done, finalist in lineup.finalists {
    invariant days.size
      == lineup.free_openings()
        + lineup.finalists[..done].count(it => it.holds_opening())
        - lineup.finalists[..done].count(it => it.stage is :accepted)

    if finalist.stage is :offered(offer) { days.push(max(offer.reply_by.day_number() + 1, today)) }
  }

  days
}

fn judge(finalist: Finalist, turn: Turn, workdays: Workdays, is_certain: Bool) -> Verdict {
  timing = finalist.timing else return :unknown
  deadline = timing.hear_by.day_number()
  if turn.first > deadline {
    :lost(turn.first - deadline)
  } else if is_certain {
    :safe(workdays.count(turn.first + 1, deadline))
  } else {
    :unknown
  }
}

pub spec fn is_lost_in(forecast: [Backup], finalist: Finalist) -> Bool {
  any backup in forecast { backup.finalist == finalist and backup.verdict is :lost(_) }
}

pub fn lost(forecast: [Backup]) -> List<Finalist> {
  claim every finalist: Finalist { result.has(finalist) == is_lost_in(forecast, finalist) }

  forecast.filter(it => it.verdict is :lost(_)).map(it => it.finalist)
}

pub fn names_lost(forecast: [Backup]) -> List<Text> {
  claim every name: Text {
    result.has(name) == any backup in forecast {
      backup.finalist.profile.name == name and backup.verdict is :lost(_)
    }
  }

  forecast.filter(it => it.verdict is :lost(_)).map(it => it.finalist.profile.name)
}

// Whether `later` loses the backup at this place in the line, and `sooner` doesn't.
pub spec fn is_newly_lost(place: Int, sooner: [Backup], later: [Backup]) -> Bool {
  later.get(place)?.verdict is some(:lost(_)) and sooner.get(place)?.verdict is not some(:lost(_))
}

pub spec fn loses_more(sooner: [Backup], later: [Backup]) -> Bool {
  any place in 0..later.size { is_newly_lost(place, sooner, later) }
}

// Compares two forecasts for the same line.
pub fn names_newly_lost(sooner: [Backup], later: [Backup]) -> List<Text> {
  claim result.is_empty() == not loses_more(sooner, later)
  claim every name: Text {
    result.has(name) == any place, backup in later {
      backup.finalist.profile.name == name and is_newly_lost(place, sooner, later)
    }
  }

  var names = List<Text>()
  for place, backup in later {
    if backup.verdict is :lost(_) and sooner[place].verdict is not :lost(_) {
      names.push(backup.finalist.profile.name)
    }
  }

  names
}
