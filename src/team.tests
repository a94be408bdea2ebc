// The people and the shortlist that most scenes start from.
import calls { Edit, ExportCall, Seen }
import test_tabs { BrowserTab }
import server/scenarios { TestClient }
import ../share/calendars { Calendar, DayKind, monday_to_friday }
import ../share/lineup { Days, Finalist, Outcome, Profile, Timing, march, timing }
import ./calendar
import ./finalists
import ./offers { Situation }
import ./people { invited }
import ./shortlists { Contents, Job, Shortlist }

// Rita and Raj are recruiters. Hana is the hiring manager of the shortlist that has this id.
pub data Team { rita: TestClient, raj: TestClient, hana: TestClient, id: Text }

pub fn new_team(openings: Int = 1) -> Team {
  ((rita, _), (raj, _)) = (invited("Rita", :recruiter), invited("Raj", :recruiter))
  (hana, manager_id) = invited("Hana")
  id = rita.send(Server.shortlists.start(Job { title: "Designer", openings, manager_id }))
  Team { rita, raj, hana, id }
}

// Each finalist has a name, a day in March to hear by, and the days that they need.
pub fn team_of(finalists: [(Str, Int, Days)], openings: Int = 1) -> Team {
  team = new_team(openings)
  for (name, hear_by, days) in finalists { team.add(name, hear_by, days) }
  team
}

// Ada can have until March 6. Ben would then decide from the 7th to the 10th, and Cleo's turn would
// begin on her deadline. Ben himself is only lost if Ada has until the 9th or later.
pub fn team_with_finalists(openings: Int = 1) -> Team {
  team_of([("Ada", 3, 5), ("Ben", 9, 4), ("Cleo", 11, 2)], openings)
}

// Ada has an offer until Friday, March 5. That keeps Ben and Cleo, but a five-day week loses Cleo.
pub fn team_with_an_offer() -> Team {
  team = team_with_finalists()
  team.rita.send(team.offer("Ada", until: 5))
  team
}

// The same people, with a second shortlist.
pub fn Team.another(self, title: Str, openings: Int = 1) -> Team {
  job = Job { ..@shortlist().job, title, openings }
  Team { ..self, id: @rita.send(Server.shortlists.start(job)) }
}

pub fn Team.open(self, person: TestClient) -> BrowserTab { person.open_tab("/shortlists/{@id}") }

// Opens the screen for an offer to this finalist.
pub fn Team.plan_for(self, name: Str, person: TestClient) -> BrowserTab {
  person.open_tab("/shortlists/{@id}/offer/{@finalist(name).id}")
}

pub fn Team.shortlist(self) -> Shortlist { @rita.send(Server.shortlists.one(@id)) }

// `hear_by` is a day in March.
pub fn Team.add(self, name: Str, hear_by: Int, days: Days, kind: DayKind = :calendar) {
  @rita.send(Server.finalists.add(@id, Profile { name }, timing(hear_by, days, kind)))
}

pub fn Team.finalist(self, name: Str) -> Finalist {
  @shortlist().lineup.finalists.first_where(it => it.profile.name == name)
    else panic("no finalist has that name")
}

pub fn Team.order(self) -> Text {
  @shortlist().lineup.finalists.map(it => Text(it.profile.name)).join(" ")
}

pub fn Team.calendar(self) -> Calendar { calendars.in_force(@rita.send(Server.calendar.saved())) }

// The call that a page showing the shortlist as it is now would make. `until` is a day in March.
pub fn Team.offer(self, name: Str, until: Int) -> ExportCall<()> {
  seen = Situation {
    lineup: @shortlist().lineup,
    today: @rita.send(Server.calendar.today()),
    calendar: @calendar(),
  }

  Server.offers.save(@id, Seen.of(seen), @finalist(name).id, march(until))
}

// The call that Rita's page would make, once it had shown her whom this calendar would lose.
pub fn Team.setting(self, proposed: Calendar) -> ExportCall<Calendar> {
  seen = Seen.of(@rita.send(Server.calendar.preview(proposed)))
  Server.calendar.save(seen, Edit.of(@calendar(), proposed))
}

// `holidays` are days in March.
pub fn Team.work_monday_to_friday(self, holidays: [Int] = []) {
  _ = @rita.send(@setting(monday_to_friday(holidays)))
}

pub fn Team.answer(self, name: Str, outcome: Outcome) -> ExportCall<()> {
  Server.offers.log(@id, Seen.of(@finalist(name)), outcome)
}

pub fn Team.undoing(self, name: Str) -> ExportCall<()> {
  Server.offers.undo(@id, Seen.of(@finalist(name)))
}

pub fn Team.describing(self, name: Str, profile: Profile) -> ExportCall<Profile> {
  finalist = @finalist(name)
  Server.finalists.describe(@id, finalist.id, Edit.of(finalist.profile, profile))
}

pub fn Team.dating(self, name: Str, dates: Timing) -> ExportCall<Timing?> {
  finalist = @finalist(name)
  change = Edit.of(finalist.timing, some(dates))
  Server.finalists.record_dates(@id, finalist.id, Seen.of(Text(name)), change)
}

fn Team.contents(self) -> Seen<Contents> {
  shown = @shortlist()
  Seen.of(Contents { job: shown.job, lineup: shown.lineup })
}

pub fn Team.closing(self) -> ExportCall<()> { Server.shortlists.close(@id, @contents()) }
pub fn Team.deleting(self) -> ExportCall<()> { Server.shortlists.delete(@id, @contents()) }
