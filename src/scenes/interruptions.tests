// A recruiter is interrupted between choosing a reply date and saving it.
import test_tabs { BrowserTab, css }
import server/scenarios { wait }
import ../../share/lineup { Outcome, march, offered_until, timing }
import ../finalists
import ../main { play }
import ../shortlists
import ../team { Team, team_of, team_with_finalists }
import ./page { click_each, consequences }

with scenarios, test_tabs

// Ada's offer screen starts on March 7, which loses Cleo. Ben is also in line for Engineer.
fn team_with_slow_ada() -> Team {
  team = team_of([("Ada", 3, 7), ("Ben", 9, 4), ("Cleo", 11, 2)])
  team.another("Engineer").add("Ben", hear_by: 9, days: 4)
  team
}

// Each of these gives the page time to follow the change.
fn rank(team: Team, name: Str, ahead_of: Str) {
  team.hana.send(Server.finalists.move(team.id, team.finalist(name).id, team.finalist(ahead_of).id))
  wait(3s)
}

fn decline_and_undo(team: Team) {
  team.raj.send(team.answer("Ada", :declined))
  wait(3s)
  team.raj.send(team.undoing("Ada"))
  wait(3s)
}

fn expect_save_to_be_stopped(team: Team, tab: BrowserTab) {
  before = team.shortlist()
  tab.click(css("form button"))
  expect team.shortlist() == before and tab.has_text(css("form"), "has changed")
  wait(1s)
}

test "a picked date stays through a look at another job" {
  play(() => {
    team = team_with_slow_ada()
    tab = team.plan_for("Ada", team.rita)
    expect tab.value("Reply by") == "2027-03-07"
    click_each(tab, ["Fri, Mar 5: all safe", "Engineer"])
    tab.back()
    expect tab.value("Reply by") == "2027-03-05"
    tab.click("Save offer")
    expect team.finalist("Ada").stage == offered_until(5)
  })
}

test "Save is stopped once if the line changed during a look at another job" {
  play(() => {
    team = team_with_slow_ada()
    tab = team.plan_for("Ada", team.rita)
    click_each(tab, ["Fri, Mar 5: all safe", "Engineer"])
    rank(team, "Cleo", ahead_of: "Ben")
    tab.back()
    wait(3s)
    expect_save_to_be_stopped(team, tab)
    tab.click("Save offer")
    expect team.finalist("Ada").stage == offered_until(5)
  })
}

test "a picked date stays while its finalist is briefly outranked" {
  play(() => {
    team = team_with_slow_ada()
    tab = team.plan_for("Ada", team.rita)
    tab.click("Fri, Mar 5: all safe")
    rank(team, "Ben", ahead_of: "Ada")
    rank(team, "Ada", ahead_of: "Ben")
    expect tab.value("Reply by") == "2027-03-05"
    tab.click("Save offer")
    expect team.finalist("Ada").stage == offered_until(5)
  })
}

test "Save is stopped once if its finalist was briefly outranked, and the line is now different" {
  play(() => {
    team = team_with_slow_ada()
    tab = team.plan_for("Ada", team.rita)
    tab.click("Fri, Mar 5: all safe")
    rank(team, "Cleo", ahead_of: "Ada")
    rank(team, "Cleo", ahead_of: "Ben")
    expect_save_to_be_stopped(team, tab)
    expect tab.value("Reply by") == "2027-03-05"
    tab.click("Save offer")
    expect team.finalist("Ada").stage == offered_until(5)
  })
}

test "a live offer's new date stays while an answer is logged and undone" {
  play(() => {
    team = team_with_slow_ada()
    team.rita.send(team.offer("Ada", until: 9))
    tab = team.open(team.rita)
    click_each(tab, ["Change date", "Sat, Mar 6: all safe"])
    decline_and_undo(team)
    expect tab.value("Reply by") == "2027-03-06"
    tab.click("Save reply date")
    expect team.finalist("Ada").stage == offered_until(6)
  })
}

test "Save is stopped once if the line changed and changed back while a date was being chosen" {
  play(() => {
    team = team_with_slow_ada()
    tab = team.plan_for("Ada", team.rita)
    rank(team, "Cleo", ahead_of: "Ben")
    tab.click("Sat, Mar 6: all safe")
    rank(team, "Ben", ahead_of: "Cleo")
    expect_save_to_be_stopped(team, tab)
    tab.click("Save offer")
    expect team.finalist("Ada").stage == offered_until(6)
  })
}

test "a reload keeps the chosen date, but \"Plan the offer\" starts afresh" {
  play(() => {
    team = team_with_slow_ada()
    tab = team.plan_for("Ada", team.rita)
    tab.click("Fri, Mar 5: all safe")
    tab.reload()
    expect tab.value("Reply by") == "2027-03-05"

    tab.click("Designer")
    rank(team, "Cleo", ahead_of: "Ben")
    click_each(tab, ["Plan the offer", "Save offer"])
    expect team.finalist("Ada").stage == offered_until(7)
  })
}

test "a reload keeps a date that has since passed, and only one within 90 days can be saved" {
  play(() => {
    team = team_with_finalists()
    tab = team.plan_for("Ada", team.rita)
    tab.click("Mon, Mar 1: all safe")
    wait(24h)
    tab.reload()
    expect tab.value("Reply by") == "2027-03-01" and tab.is_disabled("Save offer")
    expect consequences(tab) == ["That reply date has already passed."]

    tab.type("Reply by", "2027-06-01")
    expect consequences(tab) == ["Choose a reply date within the next 90 days."]
    expect tab.is_disabled("Save offer")

    tab.type("Reply by", "2027-05-31")
    tab.click("Save offer")
    expect team.finalist("Ada").stage is :offered(offer) and "{offer.reply_by}" == "2027-05-31"
  })
}

test "a starting date holds still while it's shown, but isn't kept as a choice" {
  play(() => {
    team = team_with_finalists()
    tab = team.plan_for("Ada", team.rita)
    _ = team.raj.send(team.dating("Ada", timing(3, 6)))
    wait(3s)
    expect tab.value("Reply by") == "2027-03-05"
    tab.reload()
    expect tab.value("Reply by") == "2027-03-06"

    tab.type("Reply by", "2027-03-04")
    expect tab.address().ends_with("?reply_by=2027-03-04")
    tab.type("Reply by", "")
    expect tab.value("Reply by") == "" and tab.is_disabled("Save offer")
    tab.reload()
    expect tab.value("Reply by") == "2027-03-06"
  })
}

test "a date that's picked for one finalist isn't carried over to the next" {
  play(() => {
    team = team_with_finalists(openings: 2)
    team.rita.send(team.offer("Ada", until: 9))
    tab = team.open(team.rita)
    click_each(tab, ["Change date", "Sat, Mar 6: all safe", "Designer", "Plan the offer"])
    expect tab.value("Reply by") == "2027-03-04"
    tab.click("Save offer")
    expect team.finalist("Ben").stage == offered_until(4)
    expect team.finalist("Ada").stage == offered_until(9)
  })
}

// ## Any run of choices and interruptions

type Day = Int where 2 <= it <= 12

// Each way for the planner to leave the screen, and to come back.
type Absence = other_job | own_shortlist | outranked | answered | put_back | closed

type Step = pick(Day) | type_in(Day) | line_changes | away(Absence) | line_changes_away(Absence)

// Gives Ada a day more than before, which also moves the date that her screen starts on.
fn change_the_line(team: Team) {
  days = team.finalist("Ada").timing?.days else panic("she has dates")
  _ = team.raj.send(team.dating("Ada", timing(3, days + 1)))
}

fn leave_and_return(team: Team, tab: BrowserTab, absence: Absence, meanwhile: fn()) {
  has_offer = team.finalist("Ada").stage is :offered(_)
  answer: Outcome = if has_offer { :declined } else { :gone }

  // Someone with an offer can't be outranked, and their shortlist can't be closed.
  way = if has_offer and absence is :outranked | :closed { Absence.answered } else { absence }
  match way {
    :other_job => tab.click("Engineer")
    :own_shortlist => tab.click("Designer")
    :outranked => rank(team, "Ben", ahead_of: "Ada")
    :answered | :put_back => team.raj.send(team.answer("Ada", answer))
    :closed => team.raj.send(team.closing())
  }

  wait(3s)
  expect not tab.is_visible("Reply by")
  if way is :closed { team.raj.send(Server.shortlists.reopen(team.id)) }
  meanwhile()
  match way {
    :other_job | :own_shortlist => tab.back()
    :outranked => rank(team, "Ada", ahead_of: "Ben")
    :answered => team.raj.send(team.undoing("Ada"))
    :put_back => team.raj.send(team.answer("Ada", :back_in_line))
    :closed => {}
  }
}

test "Save saves the last date that was chosen, and is stopped once just if the line has changed" (
  has_offer: Bool,
  steps: List<Step>,
) {
  set_time_limit(5m)
  play(() => {
    team = team_with_slow_ada()
    if has_offer { team.rita.send(team.offer("Ada", until: 13)) }
    (tab, first_seen) = (team.open(team.rita), team.shortlist().lineup)
    tab.click(if has_offer { "Change date" } else { "Plan the offer" })

    var chosen: Day? = none
    for step in steps[..min(steps.size, 5)] {
      match step {
        :pick(day) => tab.click(css(".calendar button:nth-of-type({day})"))
        :type_in(day) => tab.type("Reply by", "{march(day)}")
        :line_changes => change_the_line(team)
        :away(absence) => leave_and_return(team, tab, absence, () => {})
        :line_changes_away(absence) =>
          leave_and_return(team, tab, absence, () => change_the_line(team))
      }

      wait(3s)
      if step is :pick(day) | :type_in(day) { chosen = day }
      if chosen is some(day) { expect tab.value("Reply by") == "{march(day)}" }
    }

    shown = tab.value("Reply by")
    if team.shortlist().lineup != first_seen { expect_save_to_be_stopped(team, tab) }
    tab.click(css("form button"))
    expect tab.address() == "/shortlists/{team.id}"
    expect team.finalist("Ada").stage is :offered(offer) and "{offer.reply_by}" == shown
  })
}
