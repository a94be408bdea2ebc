// What a timeline shows, and the days that it has to cover.
import time { Date }
import ../../share/forecast { Verdict }
import ../../share/lineup { Finalist, Lineup }
import ../../share/turns { Turn }
import ../../share/workdays { Workdays }

// `idle` is for someone in line who has no opening to wait for.
pub type Standing = deciding | overdue | backup(Verdict) | idle

// `place` counts from 1 along the line, and is none for someone who has an offer.
pub data Row { finalist: Finalist, standing: Standing, place: Int? = none, turn: Turn? = none }

pub fn offer_rows(lineup: Lineup, today: Date) -> List<Row> {
  lineup.finalists.filter_map(finalist => {
    :offered(offer) = finalist.stage else return none
    if offer.reply_by < today { return Row { finalist, standing: :overdue } }
    turn = Turn { first: today.day_number(), last: offer.reply_by.day_number() }
    Row { finalist, standing: :deciding, turn }
  })
}

pub fn line_rows(
  lineup: Lineup,
  today: Date,
  workdays: Workdays,
  is_closed: Bool = false,
) -> List<Row> {
  (line, backups) = (lineup.waiting(), forecast.backups(lineup, today, workdays))
  List.filled_by(line.size, i => {
    row = Row { finalist: line[i], standing: :idle, place: i + 1 }
    if is_closed or backups.is_empty() { return row }
    Row { ..row, standing: :backup(backups[i].verdict), turn: backups[i].turn }
  })
}

// A timeline has a column for each of `days` days, of which `first` is today's day number.
pub data Scale { first: Int, days: Int, workdays: Workdays }

// Columns count from 1, as a CSS grid's do.
pub fn Scale.column(self, day: Int) -> Int { day - @first + 1 }

pub fn Scale.dates(self) -> List<Date> {
  List.filled_by(@days, i => Date.from_day_number(@first + i))
}

// The scale grows by whole weeks, so that it seldom jumps while someone tries out reply dates. A
// distant deadline is left off the end, since it would squeeze the turns.
pub fn scale_for(rows: [Row], today: Date, workdays: Workdays) -> Scale {
  first = today.day_number()
  last_turn = rows.filter_map(row => row.turn?.last).max() else first
  deadlines = rows.filter_map(row => row.finalist.timing.map(it => Int(it.hear_by.day_number())))
  last = max(last_turn, deadlines.filter(day => day <= last_turn + 14).max() else first)
  Scale { first, days: 7 * (last - first + 2).ceil_div(7).clamp(2, 18), workdays }
}
