// One shortlist: what to do next, who is in line, and what has happened so far.
import calls { Seen }
import icons { Icon }
import router
import widgets/dialog
import widgets/menus { Menu, MenuItem }
import ../../share/workdays { Workdays }
import ../../src/calendar
import ../../src/history
import ../../src/other_jobs
import ../../src/shortlists { Contents, Shortlist }
import ./history_list { History }
import ./job_forms { JobDialog }
import ./layout { Shell }
import ./line { Line }
import ./next_steps { NextSteps }
import ./settled { Settled }

view ShortlistScreen(id: Text) at "/shortlists/{id}" in Shell {
  live shortlist = await Server.shortlists.one(id)
  live hints = await Server.other_jobs.list(id)
  live today = await Server.calendar.today()
  live saved_calendar = await Server.calendar.saved()
  live entries = await Server.history.list(id)
  live workdays = Workdays(@saved_calendar)

  <title>{@shortlist.job.title}</title>
  <Heading shortlist={@shortlist}/>
  if not @shortlist.is_closed {
    <NextSteps shortlist={@shortlist} today={@today} workdays={@workdays}/>
  }
  <Line shortlist={@shortlist} hints={@hints} today={@today} workdays={@workdays}/>
  <div class="columns">
    <Settled shortlist={@shortlist}/>
    <History id={id} newest={@entries}/>
  </div>
}

view Heading(shortlist: Shortlist) {
  var is_editing = false

  <header>
    <hgroup>
      <h1>{shortlist.job.title}</h1>
      <p>
        if shortlist.is_closed { <span class="badge">"Closed"</span> " " }
        "{shortlist.job.openings.with_noun("opening", "openings")} · Ranked by {shortlist.manager_name}"
      </p>
    </hgroup>
    if shortlist.allowed.has(:edit_job) or shortlist.allowed.has(:reopen) {
      <ManageMenu shortlist={shortlist} on.edit_job={@is_editing = true}/>
    }
  </header>
  if @is_editing {
    <JobDialog shortlist={shortlist} on.close={@is_editing = false}/>
  }
}

view ManageMenu(shortlist: Shortlist, on.edit_job) {
  live decision = calls.deciding_on(Contents { job: shortlist.job, lineup: shortlist.lineup })

  action ask_to_delete() {
    skip if running

    question: Text = "Delete “{shortlist.job.title}”?"
    detail = "Its finalists and its history go too. This can't be undone."
    if await dialog.confirm(question, detail, accept: "Delete", is_destructive: true) {
      delete(shortlist.id, @decision.seen)
    }
  }

  <Menu>
    view label() { "Manage" <Icon name={icons.chevron_down}/> }
    if shortlist.allowed.has(:edit_job) { <MenuItem on.click={on.edit_job()}>"Edit job"</MenuItem> }
    if shortlist.allowed.has(:close) {
      <MenuItem on.click={Server.shortlists.close(shortlist.id, @decision.seen)}>
        "Close shortlist"
      </MenuItem>
    }
    if shortlist.allowed.has(:reopen) {
      <MenuItem on.click={Server.shortlists.reopen(shortlist.id)}>"Reopen shortlist"</MenuItem>
    }
    if shortlist.allowed.has(:delete) {
      <MenuItem on.click={ask_to_delete()}>"Delete shortlist"</MenuItem>
    }
  </Menu>
}

// This isn't in a view, since the screen goes as soon as its shortlist does.
action delete(id: Text, seen: Seen<Contents>) {
  skip if running

  await Server.shortlists.delete(id, seen)
  router.replace("/")
}
