// A recruiter is interrupted between choosing a reply date and saving it.
import test_tabs { BrowserTab, css }
import server/scenarios { wait }
import ../../share/lineup { offered_until }
import ../finalists
import ../main { play }
import ../team { Team, new_team }
import ./planning { plan_for_ada }

with scenarios, test_tabs

// Ada's offer screen starts on March 7, which loses Cleo. Ben is also in line for Engineer.
fn team_with_slow_ada() -> Team {
  team = new_team()
  team.add("Ada", hear_by: 3, days: 7)
  team.add("Ben", hear_by: 9, days: 4)
  team.add("Cleo", hear_by: 11, days: 2)
  team.another("Engineer").add("Ben", hear_by: 9, days: 4)
  team
}

// Each of these gives the page time to follow the change.
fn rank(team: Team, name: Str, ahead_of: Str) {
  team.hana.send(Server.finalists.move(team.id, team.finalist(name).id, team.finalist(ahead_of).id))
  wait(3s)
}

fn decline_and_undo(team: Team) {
  team.raj.send(team.answer("Ada", :declined))
  wait(3s)
  team.raj.send(team.undoing("Ada"))
  wait(3s)
}

fn expect_save_to_be_stopped(team: Team, tab: BrowserTab) {
  before = team.shortlist()
  tab.click(css("form button"))
  expect team.shortlist() == before and tab.has_text(css("form"), "has changed")
  wait(1s)
}

test "a picked date stays through a look at another job" {
  play(() => {
    team = team_with_slow_ada()
    tab = plan_for_ada(team, team.rita)
    expect tab.value("Reply by") == "2027-03-07"
    for label in ["Fri, Mar 5: all safe", "Engineer"] { tab.click(label) }
    tab.back()
    expect tab.value("Reply by") == "2027-03-05"
    tab.click("Save offer")
    expect team.finalist("Ada").stage == offered_until(5)
  })
}

test "Save is stopped once if the line changed during a look at another job" {
  play(() => {
    team = team_with_slow_ada()
    tab = plan_for_ada(team, team.rita)
    for label in ["Fri, Mar 5: all safe", "Engineer"] { tab.click(label) }
    rank(team, "Cleo", ahead_of: "Ben")
    tab.back()
    wait(3s)
    expect_save_to_be_stopped(team, tab)
    tab.click("Save offer")
    expect team.finalist("Ada").stage == offered_until(5)
  })
}

test "a picked date stays while its finalist is briefly outranked" {
  play(() => {
    team = team_with_slow_ada()
    tab = plan_for_ada(team, team.rita)
    tab.click("Fri, Mar 5: all safe")
    rank(team, "Ben", ahead_of: "Ada")
    rank(team, "Ada", ahead_of: "Ben")
    expect tab.value("Reply by") == "2027-03-05"
    tab.click("Save offer")
    expect team.finalist("Ada").stage == offered_until(5)
  })
}

test "Save is stopped once if its finalist was briefly outranked, and the line is now different" {
  play(() => {
    team = team_with_slow_ada()
    tab = plan_for_ada(team, team.rita)
    tab.click("Fri, Mar 5: all safe")
    rank(team, "Cleo", ahead_of: "Ada")
    rank(team, "Cleo", ahead_of: "Ben")
    expect_save_to_be_stopped(team, tab)
    expect tab.value("Reply by") == "2027-03-05"
    tab.click("Save offer")
    expect team.finalist("Ada").stage == offered_until(5)
  })
}

test "a live offer's new date stays while an answer is logged and undone" {
  play(() => {
    team = team_with_slow_ada()
    team.rita.send(team.offer("Ada", until: 9))
    tab = team.open(team.rita)
    for label in ["Change date", "Sat, Mar 6: all safe"] { tab.click(label) }
    decline_and_undo(team)
    expect tab.value("Reply by") == "2027-03-06"
    tab.click("Save reply date")
    expect team.finalist("Ada").stage == offered_until(6)
  })
}
