// A calendar on which each day says how many backups it would lose as the reply date.
import locale
import time { Date }
import ../../share/forecast { Backup }
import ../../share/lineup { Lineup }
import ../../share/reply_dates
import ../../share/workdays { Workdays }
import ./dates { full_date, short_date }
import ./holiday_names { HolidayNames }

const days_shown = 28

pub view ReplyCalendar(
  lineup: Lineup,
  finalist_id: Text,
  today: Date,
  workdays: Workdays,
  shown_date: Date?,
  on.choose: Date,
) {
  live first = today.monday().day_number()

  <div class="stack reply-dates">
    <div class="calendar" role="group" aria-label="Reply dates">
      for weekday in 1..=7 {
        <small aria-hidden="true">{locale.weekday_name(weekday, short: true)}</small>
      }
      for offset in 0..days_shown {
        date = today.monday().plus_days(offset) else continue
        backups = reply_dates.backups_if(lineup, finalist_id, date, today, workdays)
        <Day
          date={date}
          backups={backups}
          is_off={not workdays.has(date.day_number())}
          is_selected={date == shown_date}
          on.choose={on.choose(date)}
        />
      }
    </div>
    if workdays.count(@first, @first + days_shown - 1) < days_shown {
      <small>"Our days off are striped."</small>
    }
    <HolidayNames workdays={workdays} first={today.monday()} days={days_shown}/>
  </div>
}

// `backups` is none for a day that has passed.
view Day(date: Date, backups: List<Backup>?, is_off: Bool, is_selected: Bool, on.choose) {
  live lost = (backups else []).count(it => it.verdict is :lost(_))
  live safe = (backups else []).count(it => it.verdict is :safe(_))
  live is_all_safe = @safe > 0 and @safe == backups?.size
  live cost: Text = if @lost > 0 { "{@lost} lost" } else if @is_all_safe { "all safe" } else { "" }
  live name: Text = if is_off { "{full_date(date)}, day off" } else { full_date(date) }

  <button
    type="button"
    class="plain"
    class.day-off={is_off}
    class.all-safe={@is_all_safe}
    class.some-lost={@lost > 0}
    class.all-lost={@lost > 0 and @lost == backups?.size}
    disabled={backups is none}
    aria-pressed={is_selected}
    aria-label={if @cost.is_empty() { @name } else { "{@name}: {@cost}" }}
    on.click={on.choose()}
  >
    <b>
      if date.day == 1 { {short_date(date)} } else { "{date.day}" }
    </b>
    <span>{@cost}</span>
  </button>
}
