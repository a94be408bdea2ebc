// Tries out reply dates for an offer, and shows which backups each would lose, before it's saved.
import calls { Seen }
import icons { Icon }
import locale
import router
import time { Date }
import widgets/toasts
import ../../share/acceptances
import ../../share/forecast { Backup }
import ../../share/lineup { Finalist, Lineup, max_reply_days, reply_date_refusal }
import ../../share/reply_dates
import ../../share/turns { Turn }
import ../../share/workdays { Workdays }
import ../../src/calendar
import ../../src/offers { Situation }
import ../../src/other_jobs { Hint }
import ../../src/shortlists { Shortlist }
import ./advice { about_risk, advice_for, cautions, proviso }
import ./dates { full_date }
import ./layout { Field, Shell }
import ./reply_calendar { ReplyCalendar }
import ./stale_saves
import ./timeline { Axis, Legend, TurnRow }
import ./timeline_rows { line_rows, offer_rows, scale_for }

// `reply_by` is none until a date has been picked or typed. It's kept in the address, where it
// outlasts the planner and this screen.
view OfferScreen(
  id: Text,
  finalist_id: Text,
  edit reply_by: Date? = none,
) at "/shortlists/{id}/offer/{finalist_id}" in Shell {
  live shortlist = await Server.shortlists.one(id)
  live hints = await Server.other_jobs.list(id)
  live today = await Server.calendar.today()
  live saved_calendar = await Server.calendar.saved()
  live workdays = Workdays(@saved_calendar)
  live refusal = why_no_offer(@shortlist, finalist_id)
  live situation = Situation {
    lineup: @shortlist.lineup,
    today: @today,
    calendar: @workdays.calendar,
  }

  live save_check = stale_saves.watch(finalist_id, if @refusal is none { @situation } else { none })

  fn save(name: Text, date: Date) {
    @save_check.stop_once_if_stale()

    // allow(unchecked-edit): that check has done what `calls.deciding_on` would.
    await Server.offers.save(id, Seen.of(@situation), finalist_id, date) catch e {
      if e.code == "changed_elsewhere" { @save_check.mark_as_told() }
      fail e
    }

    toasts.show("{name} has until {full_date(date)}.", kind: :success)
    router.replace("/shortlists/{id}")
  }

  <title>"Offer for {@shortlist.job.title}"</title>
  <a class="back" href="/shortlists/{id}"><Icon name={icons.arrow_left}/>{@shortlist.job.title}</a>
  if @refusal is some(reason) {
    <p class="alert warning" role="alert">{reason}</p>
  } else if @shortlist.lineup.find(finalist_id) is some(finalist) {
    <Planner
      key={finalist.id}
      shortlist={@shortlist}
      finalist={finalist}
      hints={@hints}
      today={@today}
      workdays={@workdays}
      reply_by={edit @reply_by}
      on.save={await save(finalist.profile.name, value)}
    />
  }
}

fn why_no_offer(shortlist: Shortlist, finalist_id: Str) -> Text? {
  finalist =
    shortlist.lineup.find(finalist_id) else return "That finalist is no longer on this shortlist."
  if shortlist.lineup.offer_refusal(finalist) is some(reason) { return reason }
  if shortlist.is_closed { "This shortlist has been closed." } else { none }
}

view Planner(
  shortlist: Shortlist,
  finalist: Finalist,
  hints: List<Hint>,
  today: Date,
  workdays: Workdays,
  edit reply_by: Date?,
  on.save: Date,
) {
  // What the field and the calendar show, and what Save sends. It can't just be `reply_by`, since a
  // starting date isn't a choice to keep. Nor can it be derived from that, since it has to hold
  // still when the line changes, and stay blank when the field is cleared.
  var shown_date: Date? = if @reply_by is none {
    starting_date(finalist, today, workdays)
  } else {
    @reply_by
  }

  live advice = advice_for(shortlist.lineup, finalist, today, workdays)
  live supposed = if @shown_date is some(date) {
    reply_dates.with_offer(shortlist.lineup, finalist.id, date, today)
  } else {
    none
  }

  fn choose(date: Date?) {
    @shown_date = date
    @reply_by = date
  }

  <hgroup><h1>{@advice.headline}</h1><p>{@advice.detail}</p></hgroup>
  <div class="columns planner">
    <ReplyCalendar
      lineup={shortlist.lineup}
      finalist_id={finalist.id}
      today={today}
      workdays={workdays}
      shown_date={@shown_date}
      on.choose={choose(value)}
    />
    <form
      class="card"
      data-never-store=""
      on.submit={if @shown_date is some(date) { await on.save(date) }}
    >
      <Field
        label="Reply by"
        type="date"
        value={edit @shown_date}
        on.input={choose(@shown_date)}
        required
      />
      if finalist.stage is :offered(offer) {
        <small class="muted">
          "{finalist.profile.name} already has an offer, until {full_date(offer.reply_by)}."
        </small>
      }
      if @shown_date is some(date) {
        <Consequences
          finalist={finalist}
          supposed={@supposed}
          shown_date={date}
          today={today}
          workdays={workdays}
        />
      }
      if shortlist.allowed.has(:log_offers) {
        <button class="primary" disabled={@supposed is none}>
          if finalist.stage is :waiting { "Save offer" } else { "Save reply date" }
        </button>
      } else {
        <small class="muted">"Try any date you like. Only a recruiter can save one."</small>
      }
    </form>
  </div>
  if @supposed is some(lineup) {
    <Preview lineup={lineup} hints={hints} today={today} workdays={workdays}/>
  }
}

// A new offer starts from the days that its finalist needs, or else from a week.
fn starting_date(finalist: Finalist, today: Date, workdays: Workdays) -> Date? {
  if finalist.stage is :offered(offer) {
    return if offer.reply_by < today { today } else { offer.reply_by }
  }

  turn = Turn.starting(today.day_number(), forecast.days_needed(finalist, if_undated: 7), workdays)
  today.plus_days(min(turn.last - turn.first, max_reply_days))
}

view Consequences(
  finalist: Finalist,
  supposed: Lineup?,
  shown_date: Date,
  today: Date,
  workdays: Workdays,
) {
  <div class="stack consequences" role="status">
    if supposed is some(lineup) {
      <Cost lineup={lineup} backups={forecast.backups(lineup, today, workdays)}/>
      if acceptances.risk(lineup, finalist.id, today, workdays) is some(risk) {
        <p class="alert warning">{about_risk(risk)}</p>
      }
      for caution in cautions(finalist, shown_date, today, workdays) {
        <p class="alert warning">{caution}</p>
      }
    } else if reply_date_refusal(shown_date, today) is some(reason) {
      <p class="alert danger">{reason}</p>
    }
  </div>
}

view Cost(lineup: Lineup, backups: List<Backup>) {
  lost = forecast.names_lost(backups)
  unknown = backups.filter(it => it.verdict is :unknown).map(it => Text(it.finalist.profile.name))

  if not lost.is_empty() {
    <p class="alert danger">"You'd lose {locale.list(lost)}."</p>
  }
  if not unknown.is_empty() {
    <p class="alert warning">
      "With dates missing, you can't count on {locale.list(unknown, :disjunction)}."
    </p>
  }
  if backups.is_empty() {
    <p class="alert">"Nobody else is in line."</p>
  } else if lost.is_empty() and unknown.is_empty() {
    <p class="alert success">"Every backup is safe{proviso(lineup)}."</p>
  }
}

view Preview(lineup: Lineup, hints: List<Hint>, today: Date, workdays: Workdays) {
  live rows = offer_rows(lineup, today) + line_rows(lineup, today, workdays)
  live scale = scale_for(@rows, today, workdays)

  <section>
    <h2>"If everyone takes all their days"</h2>
    <div class="timeline">
      <Axis scale={@scale}/>
      <ul>
        for row in @rows key row.finalist.id {
          <li><TurnRow row={row} scale={@scale} hints={hints}/></li>
        }
      </ul>
    </div>
    <Legend scale={@scale}/>
  </section>
}
