// The organization's working days. Everyone can read them, and recruiters can change them.
import calls { Seen }
import editing { Draft }
import icons { Icon }
import locale
import time { Date }
import widgets/dialog { Dialog }
import widgets/toasts
import ../../share/calendars { Calendar, Holiday, in_force }
import ../../src/account
import ../../src/calendar { Effect, Preview }
import ./dates { date_with_year }
import ./history_list { describe_losses }
import ./layout { Field, FormButtons, Shell }

view CalendarScreen() at "/working-days" in Shell {
  live saved = await Server.calendar.saved()
  live today = await Server.calendar.today()
  live is_staff = await Server.account.is_staff()
  live current = in_force(@saved)

  <title>"Working days"</title>
  <hgroup>
    <h1>"Working days"</h1>
    <p>"A backup's turn can only begin on a day that we work."</p>
  </hgroup>
  if @saved is none {
    <p class="alert warning">"These haven't been set yet, so every day counts as a working day."</p>
  }
  if @is_staff {
    <CalendarForm current={@current} today={@today}/>
  } else {
    <p>"We work on {locale.list(@current.weekdays.map(it => locale.weekday_name(it)))}."</p>
    <HolidayList holidays={@current.holidays} may_remove={false}/>
  }
}

view CalendarForm(current: Calendar, today: Date) {
  var draft = Draft.of(current)
  var is_adding = false

  // This doesn't follow other people's changes, so it's just what the recruiter has read.
  var preview: Preview? = none
  live holidays = @draft.holidays.filter_map(it => it.value()).sorted_by(it => it.date)

  fn add(holiday: Holiday) {
    calendars.check_may_add(holiday, @holidays, today)
    @draft.holidays.push(Draft.of(holiday))
  }

  <form
    class="card"
    edits={edit @draft}
    key={1}
    on.submit={
      if @preview is some(shown) {
        @preview = none

        // allow(unchecked-edit): no refresh changes the preview.
        await Server.calendar.save(Seen.of(shown), form)
        toasts.show("The working days have been saved.", kind: :success)
      } else {
        // allow(unchecked-edit): a preview saves nothing.
        @preview = await Server.calendar.preview(form)
      }
    }
  >
    <fieldset class="row">
      <legend>"The weekdays that we work"</legend>
      for weekday in 1..=7 {
        <label>
          <input type="checkbox" value={weekday} checked={edit @draft.weekdays}/>
          {locale.weekday_name(weekday)}
        </label>
      }
    </fieldset>
    <HolidayList
      holidays={@holidays}
      may_remove={true}
      on.remove={@draft.holidays.retain(it => it.date.value() != value)}
    />
    <footer>
      <button class="primary">"Review and save"</button>
      <button type="button" on.click={@is_adding = true}>
        <Icon name={icons.plus}/>"Add holiday"
      </button>
    </footer>
    if @draft.value() != current {
      <small class="warning" role="status">"Your changes haven't been saved yet."</small>
    }
    if @preview is some(shown) {
      <PreviewDialog effects={shown.effects} on.close={@preview = none}/>
    }
  </form>
  if @is_adding {
    <HolidayDialog on.add={add(value)} on.close={@is_adding = false}/>
  }
}

view HolidayList(holidays: List<Holiday>, may_remove: Bool, on.remove: Date) {
  <h2>"Holidays"</h2>
  if holidays.is_empty() { <p class="muted">"There are no holidays."</p> }
  <ul class="list holidays" tabindex="-1">
    for holiday in holidays {
      <li>
        <div>{holiday.name}<small>{date_with_year(holiday.date)}</small></div>
        if may_remove {
          <button
            type="button"
            class="ghost small"
            aria-label="Remove {holiday.name}, {date_with_year(holiday.date)}"
            on.click={on.remove(holiday.date)}
          >
            "Remove"
          </button>
        }
      </li>
    }
  </ul>
}

view HolidayDialog(on.add: Holiday, on.close) {
  <Dialog aria-label="Add a holiday" on.close={on.close()}>
    <h2>"Add a holiday"</h2>
    <form
      on.submit={
        await on.add(form)
        form.reset()
        on.close()
      }
    >
      <Field label="Date" name="date" type="date" required autofocus/>
      <Field label="Name" name="name" required autocomplete="off"/>
      <FormButtons save="Add to the list" on.cancel={on.close()}/>
    </form>
  </Dialog>
}

// This is drawn inside the calendar's form, which its button sends.
view PreviewDialog(effects: List<Effect>, on.close) {
  <Dialog aria-label="Save these working days?" on.close={on.close()}>
    <h2>"Save these working days?"</h2>
    if effects.is_empty() {
      <p>"Nobody would be newly lost on any open shortlist, and nobody would be won back."</p>
    } else {
      <ul class="list effects">
        for effect in effects {
          <li>
            <div><strong>{effect.title}</strong><p>"{describe_losses(effect.losses)}."</p></div>
          </li>
        }
      </ul>
    }
    <FormButtons save="Save" on.cancel={on.close()}/>
  </Dialog>
}
