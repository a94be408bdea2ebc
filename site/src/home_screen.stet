// Every shortlist that the user may see, with the most urgent first.
import icons { Icon }
import time { Date }
import extra/data_table { DataTable }
import widgets/tabs
import ../../share/workdays { Workdays }
import ../../src/account
import ../../src/calendar
import ../../src/shortlists
import ./dates { full_date }
import ./job_forms { NewShortlistDialog }
import ./layout { Shell }
import ./overview { Summary, summarize }

view HomeScreen(edit closed: Bool = false) at "/" in Shell {
  live listed = await Server.shortlists.list(@closed)
  live today = await Server.calendar.today()
  live saved_calendar = await Server.calendar.saved()
  live is_staff = await Server.account.is_staff()
  live workdays = Workdays(@saved_calendar)
  live summaries = @listed.map(shortlist => summarize(shortlist, @today, @workdays))
  var is_starting = false

  <title>"Shortlists"</title>
  <header>
    <hgroup><h1>"Shortlists"</h1><p>"Today is {full_date(@today)}"</p></hgroup>
    if @is_staff {
      <button class="primary" on.click={@is_starting = true}>
        <Icon name={icons.plus}/>"New shortlist"
      </button>
    }
  </header>
  if @is_staff and @saved_calendar is none {
    <p class="alert warning">
      <span>
        "These forecasts assume that an offer can go out on any day, even a Sunday. "
        <a href="/working-days">"Set your working days"</a>
      </span>
    </p>
  }
  <tabs.Tabs
    id="status"
    aria-label="Status"
    items={[false, true]}
    selected={@closed}
    on.select={@closed = value}
  >
    view label(is_closed) {
      if is_closed { "Closed" } else { "Open" }
    }
  </tabs.Tabs>
  <tabs.Panel id="status" class="stack">
    if @summaries.is_empty() {
      <p class="empty">{empty_text(@closed, @is_staff)}</p>
    } else {
      if not @closed { <Totals summaries={@summaries}/> }
      <ShortlistTable summaries={@summaries} today={@today}/>
    }
  </tabs.Panel>
  if @is_starting { <NewShortlistDialog on.close={@is_starting = false}/> }
}

table empty_text(is_closed: Bool, is_staff: Bool) -> Str {
  true  | _     => "No shortlist has been closed."
  false | true  => "No shortlist is open. Invite a hiring manager under People, and then start one for their job."
  false | false => "You have no open shortlists. Ask a recruiter to start one for your job."
}

view Totals(summaries: List<Summary>) {
  live overdue = summaries.sum(it => it.overdue)
  live lost = summaries.sum(it => it.lost)

  <dl class="stats">
    <div><dt>"Openings to fill"</dt><dd>"{summaries.sum(it => it.openings - it.filled)}"</dd></div>
    <div><dt>"Live offers"</dt><dd>"{summaries.sum(it => it.live_offers)}"</dd></div>
    <div><dt>"Replies overdue"</dt><dd class.danger={@overdue > 0}>"{@overdue}"</dd></div>
    <div><dt>"Finalists you'd lose"</dt><dd class.danger={@lost > 0}>"{@lost}"</dd></div>
  </dl>
}

view ShortlistTable(summaries: List<Summary>, today: Date) {
  live columns = [
    data_table.column("title", "Job", cell_class: "wrap"),
    data_table.column("manager", "Hiring manager", filter: true),
    data_table.column("next_step", "Next step", cell_class: "wrap"),
    data_table.column("due", "Due"),
    data_table.column("line", "In line", has_data: false),
    data_table.column("filled", "Filled"),
  ]
  live table = data_table.table(summaries, it => it.id, @columns, default_sort: "due")

  <DataTable table={@table} label="Shortlists">
    view cell(summary, field) {
      match field {
        "title" => <a class="row-link" href="/shortlists/{summary.id}">{summary.title}</a>
        "due" => if summary.due is some(due) { <Due due={due} today={today}/> }
        "line" => <LineBadges summary={summary}/>
        "filled" => "{summary.filled} of {summary.openings}"
        else => "{@table.cell_text(summary, field)}"
      }
    }
  </DataTable>
}

view Due(due: Date, today: Date) {
  <span class.danger={due < today} class.warning={due == today}>
    if due == today { "Today" } else { {full_date(due)} }
  </span>
}

view LineBadges(summary: Summary) {
  if summary.safe > 0 { <span class="badge success">"{summary.safe} safe"</span> " " }
  if summary.lost > 0 { <span class="badge danger">"{summary.lost} lost"</span> " " }
  if summary.unknown > 0 { <span class="badge">"{summary.unknown} unknown"</span> }
}
