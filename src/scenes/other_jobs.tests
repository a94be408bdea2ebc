// The hints that say which of our other jobs a finalist is up for, through the page.
import tasks
import test_tabs { BrowserTab, css }
import server/scenarios { wait }
import ../../share/lineup { Profile, offered_until }
import ../account { signed_in }
import ../history
import ../main { play }
import ../people { invited }
import ../shortlists { Job }
import ../team { Team, team_with_an_offer, team_with_finalists }
import ./page { verdicts }

with scenarios, test_tabs

// Each name on the timeline and then its hints, once the page has had time to follow a change.
fn names_and_hints(tab: BrowserTab) -> List<Text> {
  wait(3s)
  tab.texts(css(".who strong, .other-job"))
}

// Starts another shortlist, with one finalist in line.
fn job_for(name: Str, title: Str, beside: Team) -> Team {
  other = beside.another(title)
  other.add(name, hear_by: 9, days: 4)
  other
}

fn hire_ben(team: Team) {
  team.rita.send(team.offer("Ben", until: 4))
  team.rita.send(team.answer("Ben", :accepted))
}

test "someone who is in line twice has a hint on each shortlist, which links to the other" {
  play(() => {
    designer = team_with_an_offer()
    entries = designer.rita.send(Server.history.list(designer.id))
    tab = designer.open(if each(true, false) { designer.rita } else { designer.hana })
    engineer = job_for("Ben", "Engineer", designer)
    expect names_and_hints(tab) == ["Ada", "Ben", "Also in line for Engineer", "Cleo"]
    expect designer.rita.send(Server.history.list(designer.id)) == entries

    tab.click("Engineer")
    expect tab.address() == "/shortlists/{engineer.id}"
    expect names_and_hints(tab) == ["Ben", "Also in line for Designer"]
  })
}

test "an offer elsewhere reaches an open page and an offer screen, and stays when it's overdue" {
  play(() => {
    designer = team_with_an_offer()
    engineer = job_for("Ben", "Engineer", designer)
    (page, planner) = (designer.open(designer.hana), designer.plan_for("Ada", designer.hana))
    designer.rita.send(engineer.offer("Ben", until: 4))
    on_designer: List<Text> = ["Ada", "Ben", "Has an offer for Engineer until Mar 4", "Cleo"]
    expect names_and_hints(page) == on_designer and names_and_hints(planner) == on_designer
    on_engineer: List<Text> = ["Ben", "Also in line for Designer"]
    other_page = engineer.open(designer.hana)
    expect names_and_hints(other_page) == on_engineer

    // Tabs that lack the focus poll, and a simulated browser can't do four days of that.
    for tab in [page, planner, other_page] { tab.close() }
    wait(96h)
    overdue = engineer.open(designer.hana)
    expect verdicts(overdue) == ["Reply overdue"] and names_and_hints(overdue) == on_engineer
    expect names_and_hints(designer.open(designer.hana)) == on_designer
    expect names_and_hints(designer.plan_for("Ada", designer.hana)) == on_designer
  })
}

test "an acceptance changes no verdict, and shows until its shortlist is deleted" {
  play(() => {
    designer = team_with_an_offer()
    (engineer, tab) = (job_for("Ben", "Engineer", designer), designer.open(designer.hana))
    before = designer.shortlist()
    hire_ben(engineer)
    expect names_and_hints(tab) == ["Ada", "Ben", "Has accepted Engineer", "Cleo"]
    expect verdicts(tab) == ["Deciding", "Safe by 3 days", "Safe by 1 day"]
    expect designer.shortlist() == before

    // He's in Engineer's Settled list now.
    expect not engineer.open(designer.rita).screen().contains("Designer")

    designer.rita.send(engineer.closing())
    expect names_and_hints(tab) == ["Ada", "Ben", "Has accepted Engineer", "Cleo"]
    signed_in("admin").send(engineer.deleting())
    expect names_and_hints(tab) == ["Ada", "Ben", "Cleo"]
  })
}

test "a refusal takes the hint away, and undoing it brings the hint back" {
  play(() => {
    designer = team_with_an_offer()
    (engineer, tab) = (job_for("Ben", "Engineer", designer), designer.open(designer.hana))
    designer.rita.send(engineer.offer("Ben", until: 4))
    designer.rita.send(engineer.answer("Ben", :declined))
    expect names_and_hints(tab) == ["Ada", "Ben", "Cleo"]
    designer.rita.send(engineer.undoing("Ben"))
    expect names_and_hints(tab) == ["Ada", "Ben", "Has an offer for Engineer until Mar 4", "Cleo"]
  })
}

test "names match whatever their case or apostrophe, but not without their accents" {
  play(() => {
    designer = team_with_an_offer()
    designer.add("Zoë O’Neil", hear_by: 20, days: 2)
    engineer = job_for("zoë o'neil", "Engineer", designer)
    _ = job_for("Zoe O'Neil", "Analyst", designer)
    tab = designer.open(designer.rita)
    expect names_and_hints(tab) == ["Ada", "Ben", "Cleo", "Zoë O’Neil", "Also in line for Engineer"]
    _ = designer.rita.send(engineer.describing("zoë o'neil", Profile { name: "Zoë Park" }))
    expect names_and_hints(tab) == ["Ada", "Ben", "Cleo", "Zoë O’Neil"]
  })
}

test "several hints come in order on a phone, and a closed shortlist gives and shows none" {
  play(() => {
    designer = team_with_an_offer()
    writer = job_for("Ben", "Writer", designer)
    _ = job_for("Ben", "Analyst", designer)
    hire_ben(job_for("Ben", "Engineer", designer))
    tab = designer.open(designer.hana)
    tab.resize(390, 800)
    expect names_and_hints(tab) == [
      "Ada",
      "Ben",
      "Has accepted Engineer",
      "Also in line for Analyst",
      "Also in line for Writer",
      "Cleo",
    ]

    designer.rita.send(writer.closing())
    expect names_and_hints(tab)
      == ["Ada", "Ben", "Has accepted Engineer", "Also in line for Analyst", "Cleo"]
    expect tab.is_visible("Has accepted Engineer")
    expect names_and_hints(writer.open(designer.hana)) == ["Ben"]
  })
}

test "a hint that appears just before a reply date is saved doesn't stop it" {
  play(() => {
    designer = team_with_an_offer()
    engineer = designer.another("Engineer")
    tab = designer.plan_for("Ada", designer.rita)
    tab.type("Reply by", "2027-03-04")
    Team { ..engineer, rita: designer.raj }.add("Cleo", hear_by: 11, days: 2)
    wait(each(0s, 300ms, 5s))  // The page may or may not have heard.
    tab.click("Save reply date")
    expect designer.finalist("Ada").stage == offered_until(4)
  })
}

test "two recruiters who offer Ben different jobs at once both succeed, and each is told" {
  play(() => {
    team = team_with_finalists()
    jobs = [job_for("Ben", "Engineer", team), job_for("Ben", "Writer", team)]
    recruiters = [copy team.rita, copy team.raj]
    sent = [jobs[0].offer("Ben", until: 4), jobs[1].offer("Ben", until: 6)]
    expect tasks.map_index(2, i => recruiters[i].post_call(sent[i]).status()) == [200, 200]
    expect names_and_hints(jobs[0].open(team.rita))
      == ["Ben", "Has an offer for Writer until Mar 6", "Also in line for Designer"]
    expect names_and_hints(jobs[1].open(team.raj))
      == ["Ben", "Has an offer for Engineer until Mar 4", "Also in line for Designer"]
  })
}

test "a hiring manager sees no hint for a colleague's shortlist, though a recruiter does" {
  play(() => {
    (designer, (_, manager_id)) = (team_with_an_offer(), invited("Omar"))
    id = designer.rita.send(Server.shortlists.start(Job { title: "Engineer", manager_id }))
    (hana, rita) = (designer.open(designer.hana), designer.open(designer.rita))
    Team { ..designer, id }.add("Ada", hear_by: 9, days: 4)
    expect names_and_hints(rita) == ["Ada", "Also in line for Engineer", "Ben", "Cleo"]
    expect names_and_hints(hana) == ["Ada", "Ben", "Cleo"]
  })
}
