// Draws the finalists' turns end to end, each with a flag at its finalist's deadline.
import icons { Icon }
import time { Date }
import ../../share/turns { Turn }
import ../../src/other_jobs { Hint }
import ./dates { day_count, short_date, turn_dates }
import ./holiday_names { HolidayNames }
import ./timeline_rows { Row, Scale, Standing }

pub view Axis(scale: Scale) {
  // There's room for about five dates, and for five weeks of single days.
  live step = 7 * scale.days.ceil_div(35)

  <div class="turn-row axis" aria-hidden="true">
    <div class="track" style.grid-template-columns="repeat({scale.days}, minmax(0, 1fr))">
      for i, date in scale.dates() key i {
        if i % @step == 0 {
          <b style.grid-column="{i + 1} / {min(i + @step, scale.days) + 1}">
            if i == 0 { "Today" } else { {short_date(date)} }
          </b>
        }
        if @step == 7 {
          <span class="day wide-only" style.grid-column="{i + 1}">"{date.day}"</span>
        }
      }
    </div>
  </div>
}

// `hints` are those of the whole shortlist. `children` is drawn at the end of the row, and
// `if_undated` after the words "No dates yet".
pub view TurnRow(row: Row, scale: Scale, hints: List<Hint>, if_undated: view(), children: view()) {
  <div class="turn-row {tone(row.standing)}">
    <span class="place" aria-hidden="true">
      if row.place is some(place) { "{place}" } else { <Icon name={icons.hourglass}/> }
    </span>
    <div class="who">
      <strong>{row.finalist.profile.name}</strong>
      for hint in hints if hint.finalist_id == row.finalist.id key hint.shortlist_id {
        <OtherJobHint hint={hint}/>
      }
      <small class="timing">
        if row.finalist.timing is some(timing) {
          if row.place is not none { "Hear by {short_date(timing.hear_by)} · " }
          "Needs {day_count(timing.days, timing.kind)}"
        } else {
          "No dates yet"
          if_undated()
        }
      </small>
      if not row.finalist.profile.note.is_blank() {
        <small class="note">{row.finalist.profile.note}</small>
      }
    </div>
    if row.standing is not :idle { <Track row={row} scale={scale}/> }
    <div class="verdict">
      <strong>{verdict_text(row)}</strong>
      if row.turn is some(turn) and row.standing != :backup(:unknown) {
        <small>{turn_dates(turn)}</small>
      }
    </div>
    <div class="actions">children()</div>
  </div>
}

view OtherJobHint(hint: Hint) {
  <small class="other-job">
    match hint.progress {
      :accepted => "Has accepted "
      :offered(_) => "Has an offer for "
      :in_line => "Also in line for "
    }
    <a href="/shortlists/{hint.shortlist_id}">{hint.title}</a>
    if hint.progress is :offered(reply_by) { " until {short_date(reply_by)}" }
  </small>
}

// The row's text says all that this shows, so screen readers skip it.
view Track(row: Row, scale: Scale) {
  <div
    class="track"
    aria-hidden="true"
    style.grid-template-columns="repeat({scale.days}, minmax(0, 1fr))"
  >
    for i, date in scale.dates() if not scale.workdays.has(date.day_number()) key i {
      <span class="day-off" style.grid-column="{i + 1}"></span>
    }
    if row.turn is some(turn) and scale.column(turn.first) <= scale.days {
      (first, last) = (scale.column(turn.first), scale.column(turn.last))
      <span
        class="bar"
        class.runs-on={last > scale.days}
        style.grid-column="{first} / {min(last, scale.days) + 1}"
      >
        if row.standing == :backup(:unknown) { "?" } else { {bar_label(turn, row, scale)} }
      </span>
    }
    if row.finalist.timing is some(timing) and row.place is not none {
      <Deadline hear_by={timing.hear_by} scale={scale}/>
    }
  </div>
}

fn bar_label(turn: Turn, row: Row, scale: Scale) -> Text {
  kind = row.finalist.timing?.kind else :calendar
  "{turn.days(kind, scale.workdays)}{if kind is :working { "wd" } else { "d" }}"
}

// The flag stands at the end of its day, so a turn is in time if it begins anywhere before it.
view Deadline(hear_by: Date, scale: Scale) {
  column = scale.column(hear_by.day_number())

  if column < 1 {
    <span class="deadline passed"></span>
  } else if column > scale.days {
    <span class="deadline distant">"Deadline {short_date(hear_by)} →"</span>
  } else {
    <span class="deadline" style.grid-column="{column}"></span>
  }
}

pub view Legend(scale: Scale) {
  <p class="legend muted">
    "A bar is the days that someone has to decide, and a flag is their deadline. A backup is safe if their bar begins before their flag."
    if scale.workdays.count(scale.first, scale.first + scale.days - 1) < scale.days {
      " Our days off are shaded."
    }
  </p>
  <HolidayNames
    workdays={scale.workdays}
    first={Date.from_day_number(scale.first)}
    days={scale.days}
  />
}

table tone(standing: Standing) -> Literal {
  :deciding                     => "is-offered"
  :backup(:safe(_))             => "is-safe"
  :backup(:lost(_)) or :overdue => "is-lost"
  :backup(:unknown) or :idle    => "is-unknown"
}

fn verdict_text(row: Row) -> Text {
  match row.standing {
    :deciding => "Deciding"
    :overdue => "Reply overdue"
    :backup(:safe(0)) => "Safe, just in time"
    :backup(:safe(spare)) => "Safe by {day_count(spare, if spare == days_to_deadline(row) { :calendar } else { :working })}"
    :backup(:lost(late)) => "Lost by {day_count(late)}"
    :backup(:unknown) => "Can't tell yet"
    :idle => "Not needed"
  }
}

fn days_to_deadline(row: Row) -> Int? {
  (try row.finalist.timing).hear_by.day_number() - (try row.turn).first
}
